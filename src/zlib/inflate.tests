import codec
import cursor/low_bits { Writer }

// Pushes the stream `step` bytes at a time.
pub fn inflated(stream: [u8], step: Int = 1 << 20) -> List<u8> fails Problem {
  var inflater = Inflater.new(), output = List<u8>()
  for piece in stream.chunks(step) {
    inflater.push(piece)
    drain(edit inflater, edit output)
  }

  inflater.end_input()
  drain(edit inflater, edit output)
  expect inflater.has_ended()
  output
}

fn drain(edit inflater: Inflater, edit output: List<u8>) fails Problem {
  loop {
    inflater.fill(1000)
    if inflater.buffered().is_empty() { return }
    output.extend(inflater.buffered())
    inflater.skip(inflater.buffered().size)
  }
}

fn unhex(digits: Str) -> List<u8> { codec.from_hex(digits) else panic("it's hex") }

// zlib wrote these three streams.
const stored = unhex("7801010300fcff616263024d0127")
const fixed = unhex("78014b4c4a4e84a1ff6000004e610a93")

const dynamic = unhex(
  "78dab58bb10d003008c31ef240a042f0ff6385fe50658962c710874689a3205021a7c8c9ab33c4225fa9c716"
    + "f6e5750149491a77"
)

test "each kind of block is read" {
  step = each(1, 100)
  expect inflated(stored, step) == "abc".bytes
  expect inflated(fixed, step) == concat(["abcabcabcabc", [u8(255); 6]])
  expect inflated(dynamic, step) == List.filled_by(60, i => "{i * i % 23},").join("").bytes
}

test "a stream that's cut short, runs on or has the wrong checksum is refused" {
  stream = each(stored, fixed, dynamic)
  for size in 0..stream.size { expect inflated(stream[..size]) fails :cut_short }
  expect inflated(stream + [0]) fails :runs_on
  var changed = copy stream
  changed[stream.size - each(1..5)] ^= 1
  expect inflated(changed) fails :wrong_checksum
}

test "a header with another method, window or check, or a dictionary, is refused" {
  expect inflated(unhex(each("7918", "881c", "7802", "7820")) + stored[2..]) fails :malformed
}

// A stream of these fields, each a value and its width in bits, that should give `output`.
fn stream_of(fields: [(Int, Int)], output: [u8] = [], header: Str = "7801") -> List<u8> {
  var bits = Writer.append_to(unhex(header))
  for (value, width) in fields { bits.put(value, width) }
  concat([bits.finish(), adler.Sum.of(output).checksum().be_bytes()])
}

fn code(value: u16, width: Int) -> (Int, Int) { (value.reverse_bits() >> (16 - width), width) }

// A stored block of `size` bytes, and then a fixed block with a match of 3 that's this far back.
fn far_match(size: Int, symbol: u16, extra: (Int, Int), header: Str = "7801") -> List<u8> {
  bytes = List.filled_by(size, i => u8(i % 251))
  var fields: List<(Int, Int)> = [(0, 8), (size, 16), (~size, 16)]
  for byte in bytes { fields.push((byte, 8)) }
  fields.extend([(3, 3), code(1, 7), code(symbol, 5), extra, code(0, 7)])
  stream_of(fields, bytes + bytes[..3], header)
}

test "a match may reach the first byte or the edge of the window, and no further" {
  expect inflated(far_match(4, 3, (0, 0))).size == 7
  expect inflated(far_match(3, 3, (0, 0))) fails :malformed
  expect inflated(far_match(32_768, 29, (8191, 13)), each(7, 40_000)).size == 32_771
  expect inflated(far_match(256, 15, (63, 6), "081d")).size == 259
  expect inflated(far_match(257, 16, (0, 7), "081d")) fails :malformed
}

test "blocks and symbols that the format lacks are refused" {
  expect inflated(stream_of([(7, 3)])) fails :malformed
  expect inflated(stream_of([(1, 8), (0, 16), (0, 16)])) fails :malformed
  expect inflated(stream_of([(3, 3), code(each(0xc6, 0xc7), 8)])) fails :malformed
  expect inflated(far_match(4, each(30, 31), (0, 0))) fails :malformed
}

// A block whose header's alphabet has 2-bit codes for the lengths 0 and 1, a repeat and many zeros.
fn block_with(literal_count: Int, distance_count: Int, rest: [(Int, Int)]) -> List<u8> {
  var fields: List<(Int, Int)> = [
    (5, 3),
    (literal_count - 257, 5),
    (distance_count - 1, 5),
    (15, 4),
  ]
  for symbol in alphabet.header_order { fields.push((2 * Int(symbol is 0 | 1 | 16 | 18), 3)) }
  stream_of(fields + rest)
}

test "a block's codes have to be whole, and include its end" {
  (zero, one, again, zeros) = (code(0, 2), code(1, 2), code(2, 2), code(3, 2))
  no_literals: List<(Int, Int)> = [zeros, (127, 7), zeros, (107, 7)]
  expect inflated(block_with(257, 1, no_literals + [one, zero, (0, 1)])) == []
  expect inflated(block_with(257, 1, no_literals + [one, zero, (1, 1)])) fails :malformed
  expect inflated(block_with(258, 1, no_literals + [zero, one, zero])) fails :malformed
  expect inflated(block_with(257, 3, no_literals + [one, again, (0, 2), (0, 1)])) fails :malformed
  expect inflated(block_with(257, 1, no_literals + [one, zeros, (0, 7), (0, 1)])) fails :malformed
  expect inflated(block_with(257, 1, [again, (0, 2)])) fails :malformed
  expect inflated(block_with(287, 1, no_literals + [one, zeros, (20, 7), (0, 1)])) fails :malformed
  expect inflated(block_with(257, 31, no_literals + [one, zeros, (20, 7), (0, 1)])) fails :malformed
}

test "a stream that expands enormously is held a little at a time" {
  var fields: List<(Int, Int)> = [(3, 3), code(0x30, 8)], inflater = Inflater.new()
  for _ in 0..4000 { fields.extend([code(0xc5, 8), code(0, 5)]) }
  inflater.push(stream_of(fields))
  inflater.end_input()
  for _ in 0..1000 {
    inflater.fill(1000)
    inflater.skip(1000)
    expect inflater.output.size < max_history + 1000 + alphabet.max_match
  }
}
