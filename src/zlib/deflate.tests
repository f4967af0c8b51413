import random
import ./inflate

fn stream_of(parts: [List<u8>]) -> List<u8> {
  concat([head, parts.flat_map(bytes => part(bytes)), tail(adler.Sum.of(parts.flatten()))])
}

test "parts that are compressed separately read back as one stream" (parts: List<List<u8>>) {
  expect inflate.inflated(stream_of(parts)) == parts.flatten()
}

// Noise, and copies of every length from near and far.
fn repetitive(size: Int, seed: u64) -> List<u8> {
  var rng = random.new(seed), bytes: List<u8> = [0]
  while bytes.size < size {
    distance = 1 + rng.below(min(bytes.size, 2 << rng.below(16)))
    for _ in 0..rng.below(2 << rng.below(9)) { bytes.push(bytes[bytes.size - distance]) }
    for _ in 0..rng.below(20) { bytes.push(u8(rng.below(2 << rng.below(8)))) }
  }

  bytes
}

test "a short stream with repeats reads back" (seed: u64, size: u8) {
  bytes = repetitive(8 * Int(size), seed)
  expect inflate.inflated(stream_of([bytes])) == bytes
}

test "a stream of many blocks reads back, however it arrives" {
  bytes = repetitive(400_000, each(1, 2))
  stream = stream_of([bytes])
  expect 2 * block_symbols < stream.size < bytes.size / 3
  expect inflate.inflated(stream, each(13, 4096)) == bytes
}

test "noise that repeats at the edge of the window reads back" {
  var rng = random.new(1)
  bytes = List.filled_by(alphabet.max_distance + each(-1, 0, 1), _ => u8(rng.below(256))).repeat(2)
  expect inflate.inflated(stream_of([bytes])) == bytes
}
