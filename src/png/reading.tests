import random
import system { FakeDisk }
import ../zlib/adler

// A zlib stream that isn't compressed.
fn stored(bytes: [u8]) -> List<u8> {
  var stream: List<u8> = [0x78, 1]
  for at in 0..max(bytes.size, 1) by 0xffff {
    block = bytes[at..].first_items(0xffff)
    (size, is_last) = (u16(block.size), at + block.size == bytes.size)
    stream.extend(concat([[u8(Int(is_last))], size.le_bytes(), (~size).le_bytes(), block]))
  }

  concat([stream, adler.Sum.of(bytes).checksum().be_bytes()])
}

fn png_of(fields: [u8], stream: [u8], chunk_size: Int = 1 << 20) -> List<u8> {
  var file = chunks.file_of([("IHDR", copy fields)])
  for piece in stream.chunks(chunk_size) { chunks.add(edit file, "IDAT", piece) }
  chunks.add(edit file, "IDAT", [])
  chunks.add(edit file, "tEXt", "a comment")
  chunks.add(edit file, "IEND", [])
  file
}

// A PNG of 8-bit samples, with any filters and chunks of any size.
pub fn any_png(width: Int, channels: Int, samples: [u8], edit rng: random.Rng) -> List<u8> {
  var filtered = List<u8>(), above = List.filled(width * channels, u8(0))
  for row in samples.chunks(width * channels) {
    filter = rng.below(5)
    filtered.push(u8(filter))
    filtered.extend(filters.plainly_filtered(filter, row, above, channels))
    above = copy row
  }

  color_type = [u8(0), 4, 2, 6][channels - 1]
  fields = format.header_fields(width, samples.size / above.size, 8, color_type)
  png_of(fields, stored(filtered), 1 + rng.below(40))
}

// Reads a row at a time.
pub fn pixels_in(file: [u8]) -> (Header, List<u8>) {
  var disk = FakeDisk.new()
  disk.files["picture"] = copy file
  with Fs, Disk, FileInfo, FileControl = take disk { pixels_from(io.reader("picture")) }
}

fn pixels_from(take input: io.Reader) -> (Header, List<u8>) {
  var decoder = open(edit input), pixels = List<u8>()
  header = decoder.header()
  for y in 0..header.height {
    pixels.extend(decoder.read_rows(edit input, 1, is_last: y + 1 == header.height))
  }

  (header, pixels)
}

test "a picture is read whatever its filters and chunks" (seed: u64) {
  var rng = random.new(seed)
  (width, height, layout) =
    (1 + rng.below(40), 1 + rng.below(20), each(raster.Layout.gray_alpha, :rgb, :rgb_alpha))
  samples = List.filled_by(width * height * layout.channels, _ => u8(rng.below(256)))
  expect pixels_in(any_png(width, layout.channels, samples, edit rng))
    == (Header { width, height, layout }, samples)
}

const two_by_two = format.header_fields(2, 2, 8, 0)

test "pixels that are too few, too many or malformed are refused, though the checksums are right" {
  expect pixels_in(png_of(two_by_two, stored("\0ab\0cd"))).1 == "aaabbbcccddd".bytes
  expect pixels_in(png_of(two_by_two, stored(each("", "\0ab", "\0ab\0c")))) fails :too_few_pixels
  expect pixels_in(png_of(two_by_two, stored("\0ab\0cd\0"))) fails :too_many_pixels
  expect pixels_in(png_of(two_by_two, stored("\0ab\u{5}cd"))) fails :bad_pixels
}

test "a stream that's unfinished, runs on or has a wrong checksum is refused" {
  (stream, chunk_size) = (stored("\0ab\0cd"), each(1, 100))
  for size in 0..stream.size {
    expect pixels_in(png_of(two_by_two, stream[..size], chunk_size)) fails Problem.cut_short
  }

  extra = List.filled(each(1, 2000), u8(0))
  expect pixels_in(png_of(two_by_two, stream + extra, chunk_size)) fails :bad_pixels
  expect pixels_in(
    png_of(two_by_two, stream[..stream.size - 1] + [0], chunk_size)
  ) fails :wrong_checksum
}

test "a file with a byte changed, missing or added is refused" {
  file = png_of(two_by_two, stored("\0ab\0cd"))
  for at in 0..file.size {
    var changed = copy file
    changed[at] ^= u8(1) << (at % 8)
    expect pixels_in(changed) fails Problem(_)
    expect pixels_in(file[..at]) fails Problem.cut_short
  }

  expect pixels_in(file + [0]) fails :runs_on
}
