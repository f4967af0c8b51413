pub fn file_of(chunks: [(Str, List<u8>)]) -> List<u8> {
  var file = copy signature[..]
  for (label, contents) in chunks { add(edit file, label, contents) }
  file
}

// Returns what's held of each chunk, and the compressed pixels.
fn split(file: [u8], step: Int = lookahead) -> (List<(Kind, List<u8>)>, List<u8>) {
  var splitter = Splitter.new(), at = 0, held = List<(Kind, List<u8>)>(), pixels = List<u8>()
  while at < file.size or not splitter.has_ended() {
    (event, count) = splitter.read(file[at..].first_items(step))
    if event is :pixels { pixels.extend(file[at..][..count]) }
    if event is :ended(kind, contents) and kind.is_held { held.push((kind, contents)) }
    at += count
  }

  (held, pixels)
}

fn empty_chunks(labels: Str) -> List<u8> {
  file_of(labels.words().map(label => (label, List<u8>())))
}

const sample = file_of([
  ("IHDR", concat(["thirteen long"])),
  ("tEXt", concat(["a comment"])),
  ("PLTE", concat(["rgb"])),
  ("IDAT", concat(["the first part"])),
  ("IDAT", []),
  ("IDAT", concat([" and the last"])),
  ("IEND", []),
])

expect sample.ends_with([0, 0, 0, 0, 'I', 'E', 'N', 'D', 0xae, 0x42, 0x60, 0x82])

test "chunks are read however the file arrives" {
  (held, pixels) = split(sample, each(8, 9, 1000))
  expect held == [(:header, concat(["thirteen long"])), (:palette, concat(["rgb"]))]
  expect pixels == "the first part and the last".bytes
}

test "a file with any bit changed, or a byte missing or added, is refused" {
  for at in 0..sample.size {
    expect split(sample[..at]) fails :cut_short
    for bit in 0..8 {
      var changed = copy sample
      changed[at] ^= u8(1) << bit
      expect split(changed) fails _
    }
  }

  expect split(sample + [0]) fails :runs_on
}

test "chunks have to be in order" {
  _ = split(empty_chunks("IHDR gAMA PLTE abcd tRNS pHYs IDAT IDAT tIME IEND"))
  labels = each(
    "gAMA IHDR IDAT IEND",
    "IDAT IEND",
    "IHDR IEND",
    "IHDR IHDR IDAT IEND",
    "IHDR PLTE PLTE IDAT IEND",
    "IHDR tRNS PLTE IDAT IEND",
    "IHDR tRNS tRNS IDAT IEND",
    "IHDR IDAT PLTE IEND",
    "IHDR IDAT tRNS IEND",
    "IHDR IDAT tIME IDAT IEND",
  )

  expect split(empty_chunks(labels)) fails :out_of_order
}

test "a chunk that's too long, badly named, or needed and unknown is refused" {
  expect split(empty_chunks("IHDR {each("CgBI", "ab1d", "[bcd")} IDAT IEND")) fails :bad_chunk
  expect split(file_of([("IHDR", []), ("IDAT", []), ("IEND", [0])])) fails :bad_chunk
  expect split(concat([empty_chunks("IHDR"), u32(1 << 31).be_bytes(), "IDAT"])) fails :bad_chunk
}
