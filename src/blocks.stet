// Pixels in blocks of 64 side by side, which is how vectors work on them. A mask has a bit for each
// pixel of a block, and the leftmost is bit 0.

pub const lanes = 64
pub const block_bytes = 3 * lanes

// A block's red, green and blue.
pub type Planes = [[u8; lanes]; 3]

pub inline fn split(bytes: [u8]) -> Planes {
  require bytes.size == block_bytes

  var planes = [[u8(0); lanes]; 3]
  for c in 0..3 {
    for k in 0..lanes { planes[c][k] = bytes[3 * k + c] }
  }

  planes
}

pub inline fn join(planes: Planes, edit bytes: [u8]) {
  require bytes.size == block_bytes

  for k in 0..lanes {
    bytes[3 * k] = planes[0][k]
    bytes[3 * k + 1] = planes[1][k]
    bytes[3 * k + 2] = planes[2][k]
  }
}

// For each pixel, the largest difference in any channel.
pub inline fn distances(first: Planes, second: Planes) -> [u8; lanes] {
  var largest = [u8(0); lanes]
  for c in 0..3 {
    for k in 0..lanes {
      (one, other) = (first[c][k], second[c][k])
      largest[k] = max(largest[k], max(one, other) - min(one, other))
    }
  }

  largest
}
