// The colors that can be seen, in blocks. Those under solid ink are blacked out here, before the
// encoder looks at any, which is how they're kept out of every choice that it makes.
part proofs/visible

import masks
import cpu/simd512
import ./blocks { block_bytes, lanes }
import ./pixel { Rgb, Rgba, byte_at, rgb_at, rgba_at }
import ./raster { Width }

// Each row is padded to whole blocks, and each block has its red, green and blue in turn. `colors`
// has three bytes for each pixel, and `ink` has four. The colors are rearranged in the list that
// they came in.
pub simd fn planes(take colors: List<u8>, ink: [u8], width: Width, rows: u16) -> List<u8> {
  require colors.size == 3 * width * rows, ink.size == 4 * width * rows
  claim result.size == block_bytes * (rows * width.ceil_div(lanes))
  claim every index in 0..rows * width.ceil_div(lanes) {
    has_block(result, colors, ink, width, index)
  }

  simd512.enable()
  blocks_across = width.ceil_div(lanes)
  spec count = rows * blocks_across
  spec original = colors
  var all = colors
  proof mul_monotonic(width, lanes * blocks_across, rows)
  all.grow_to(rows * blocks_across * block_bytes, 0)

  // Working from the end overwrites nothing that's still needed.
  for y in reverse 0..rows {
    invariant is_done_from(all, original, ink, width, count, y * blocks_across)

    for block in reverse 0..blocks_across {
      invariant is_done_from(all, original, ink, width, count, y * blocks_across + block)

      (at, index) = (y * width + block * lanes, y * blocks_across + block)
      proof block_place(block, y, width, rows)
      over = block_ink(ink, at)
      shown = masks.bitmask_x64(k => over[4 * k + 3] != pixel.solid)
        & blocks.lanes_between(block, 0, width)
      split = blocks.split(all[3 * at..3 * at + block_bytes])
      prove every k in 0..lanes {
        color_in_lane(original, ink, width, index, k)
          == if has_bit(shown, k) { blocks.color_in(split, k) } else { [0, 0, 0] }
      }

      store(split, shown, edit all.chunk(index, block_bytes))
      prove has_block(all, original, ink, width, index)
    }
  }

  all
}

inline fn store(colors: blocks.Planes, shown: u64, edit stored: [u8]) {
  require stored.size == block_bytes
  claim every k in 0..lanes {
    stored_color(stored, 0, k)
      == if has_bit(shown, k) { blocks.color_in(colors, k) } else { [0, 0, 0] }
  }

  for c in 0..3 {
    for k in 0..lanes {
      stored[c * lanes + k] = if (shown >> k) & 1 == 1 { colors[c][k] } else { 0 }
    }
  }
}

// A block of ink, from pixel `at` on. If the strip ends first, the rest is clear.
pub inline fn block_ink(ink: [u8], at: Size) -> [u8; 4 * lanes] {
  require 4 * at <= ink.size
  claim every k in 0..lanes { rgba_at(result, k) == rgba_at(ink, at + k) }

  var block = [u8(0); 4 * lanes]
  if 4 * (at + lanes) <= ink.size {
    block[..].copy_from(ink[4 * at..4 * (at + lanes)])
  } else {
    block[..ink.size - 4 * at].copy_from(ink[4 * at..])
  }

  block
}

pub spec fn stored_color(planes: [u8], index: Int, k: Int) -> Rgb {
  start = block_bytes * index + k
  [byte_at(planes, start), byte_at(planes, start + lanes), byte_at(planes, start + 2 * lanes)]
}

pub spec fn differ_only_under_solid_ink(first: [u8], second: [u8], ink: [u8]) -> Bool {
  every at in 0..ink.size / 4 {
    rgba_at(ink, at).alpha == 255 or rgb_at(first, at) == rgb_at(second, at)
  }
}

pub proof fn hidden_colors_leave_no_trace(
  first: List<u8>,
  second: List<u8>,
  ink: [u8],
  width: Width,
  rows: u16,
) {
  require first.size == 3 * width * rows, second.size == first.size, ink.size == 4 * width * rows
  require differ_only_under_solid_ink(first, second, ink)
  claim planes(first, ink, width, rows) == planes(second, ink, width, rows)

  (one, other) = (planes(first, ink, width, rows), planes(second, ink, width, rows))
  across = width.ceil_div(lanes)
  prove every at in 0..one.size { one[at] == other[at] } by {
    (index, k) = (at / block_bytes, at % lanes)
    block_place(index % across, index / across, width, rows)
  }
}
