// The terms and lemmas that the proofs about blocks of a picture use.
part of visible

// The picture's pixel that's in the block's first lane, and how many lanes have one.
pub spec fn first_pixel(index: Int, width: Width) -> Int {
  opaque
  index / width.ceil_div(lanes) * width + index % width.ceil_div(lanes) * lanes
}

pub spec fn lane_count(index: Int, width: Width) -> Int {
  opaque
  min(width - index % width.ceil_div(lanes) * lanes, lanes)
}

pub proof fn block_place(block: Int, y: Int, width: Width, rows: Int) {
  require 0 <= block < width.ceil_div(lanes), 0 <= y < rows

  spec index = y * width.ceil_div(lanes) + block
  claim 0 <= index < rows * width.ceil_div(lanes)
  claim first_pixel(index, width) == y * width + block * lanes
  claim lane_count(index, width) == min(width - block * lanes, lanes)
  claim 0 <= y * width + block * lanes <= lanes * index
  claim y * width + width <= width * rows
}

// The padding is as if it were under solid ink.
pub spec fn ink_in_lane(ink: [u8], width: Width, index: Int, k: Int) -> Rgba {
  if k < lane_count(index, width) {
    rgba_at(ink, first_pixel(index, width) + k)
  } else {
    Rgba { color: [0, 0, 0], alpha: pixel.solid }
  }
}

pub spec fn color_in_lane(colors: [u8], ink: [u8], width: Width, index: Int, k: Int) -> Rgb {
  is_hidden = ink_in_lane(ink, width, index, k).alpha == pixel.solid
  if is_hidden { [0, 0, 0] } else { rgb_at(colors, first_pixel(index, width) + k) }
}

pub spec fn has_block(planes: [u8], colors: [u8], ink: [u8], width: Width, index: Int) -> Bool {
  every k in 0..lanes {
    stored_color(planes, index, k) == color_in_lane(colors, ink, width, index, k)
  }
}

// The blocks from `first` on are in place, and the bytes before them are still the picture's.
spec fn is_done_from(
  all: [u8],
  colors: [u8],
  ink: [u8],
  width: Width,
  count: Int,
  first: Int,
) -> Bool {
  all.size == block_bytes * count
    and (every index in first..count { has_block(all, colors, ink, width, index) })
    and every at in 0..min(block_bytes * first, colors.size) { byte_at(all, at) == colors[at] }
}
