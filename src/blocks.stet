// Pixels in blocks of 64 side by side, which is how vectors work on them. A mask has a bit for each
// pixel of a block, and the leftmost is bit 0.

import masks
import ./pixel { Rgb }

pub const lanes = 64
pub const block_bytes = 3 * lanes

// A block's red, green and blue.
pub type Planes = [[u8; lanes]; 3]

pub spec fn color_in(planes: Planes, k: Int) -> Rgb {
  require 0 <= k < lanes

  [planes[0][k], planes[1][k], planes[2][k]]
}

pub inline fn split(bytes: [u8]) -> Planes {
  require bytes.size == block_bytes
  claim every k in 0..lanes { color_in(result, k) == pixel.rgb_at(bytes, k) }

  var planes = [[u8(0); lanes]; 3]
  for c in 0..3 {
    for k in 0..lanes { planes[c][k] = bytes[3 * k + c] }
  }

  planes
}

pub inline fn join(planes: Planes, edit bytes: [u8]) {
  require bytes.size == block_bytes

  for k in 0..lanes {
    bytes[3 * k] = planes[0][k]
    bytes[3 * k + 1] = planes[1][k]
    bytes[3 * k + 2] = planes[2][k]
  }
}

// For each pixel, the largest difference in any channel.
pub inline fn distances(first: Planes, second: Planes) -> [u8; lanes] {
  claim every k in 0..lanes {
    result[k] == pixel.distance(color_in(first, k), color_in(second, k))
  }

  var largest = [u8(0); lanes]
  for c in 0..3 {
    for k in 0..lanes {
      (one, other) = (first[c][k], second[c][k])
      largest[k] = max(largest[k], max(one, other) - min(one, other))
    }
  }

  largest
}

// The block that has column `x`, and the column's lane in it.
pub inline fn block_of(x: Int) -> Int { x >> 6 }
pub inline fn lane_of(x: Int) -> masks.Lane64 { x & (lanes - 1) }

pub const all_lanes: u64 = u64.max_value()

// The lanes from that of column `x` to the end of its block.
pub inline fn lanes_from(x: Int) -> u64 {
  claim every k in 0..lanes { has_bit(result, k) == (k >= lane_of(x)) }

  all_lanes <<% lane_of(x)
}

// The lanes from the start of its block up to and including that of column `x`.
pub inline fn lanes_through(x: Int) -> u64 {
  claim every k in 0..lanes { has_bit(result, k) == (k <= lane_of(x)) }

  all_lanes >> (lanes - 1 - lane_of(x))
}

// The lanes of a block that are in the columns from `left` up to `right`, which it overlaps.
pub inline fn lanes_between(block: Int, left: Int, right: Int) -> u64 {
  claim if block >= 0 and left < (block + 1) * lanes and block * lanes < right {
    every k in 0..lanes { has_bit(result, k) == (left <= block * lanes + k < right) }
  }

  lanes_from(max(left, block * lanes)) & lanes_through(min(right, (block + 1) * lanes) - 1)
}

pub inline fn has_lane(mask: u64, x: Int) -> Bool { (mask >> lane_of(x)) & 1 == 1 }

// How many of the mask's lanes come before lane `k`.
pub spec fn rank(mask: u64, k: Int) -> Int {
  claim 0 <= result <= max(k, 0)

  if k <= 0 { 0 } else { rank(mask, k - 1) + Int(has_bit(mask, k - 1)) }
}

pub inline fn count_before(mask: u64, x: Int) -> Int {
  claim result == rank(mask, lane_of(x))

  proof rank_is_count(mask, lane_of(x))
  (mask & ~lanes_from(x)).count_ones()
}

proof fn rank_is_count(mask: u64, k: Int) {
  require 0 <= k < lanes
  decreases k
  claim rank(mask, k) == (mask & ~(all_lanes <<% k)).count_ones()

  if k > 0 {
    rank_is_count(mask, k - 1)
    prove (mask & ~(all_lanes <<% k)).count_ones()
      == (mask & ~(all_lanes <<% (k - 1))).count_ones() + Int(has_bit(mask, k - 1)) by bits
  }
}
