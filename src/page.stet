// The finished page, a row at a time. Colors have three bytes for each pixel, and ink has four.
import masks
import cpu/simd512
import ./blocks { Planes, color_in }
import ./pixel { rgb_at, rgba_at }

const lanes = 32

pub simd fn lay_ink(edit colors: [u8], ink: [u8]) {
  require 4 * colors.size == 3 * ink.size
  claim is_inked(colors, old colors, ink, ink.size / 4)

  simd512.enable()
  width = ink.size / 4
  for block in 0..width / lanes {
    invariant is_inked(colors, old colors, ink, lanes * block)

    lay_block(
      edit colors[3 * lanes * block..3 * lanes * (block + 1)],
      ink[4 * lanes * block..4 * lanes * (block + 1)],
    )
  }

  for x in width / lanes * lanes..width {
    invariant is_inked(colors, old colors, ink, x)

    for c in 0..3 {
      colors[3 * x + c] = pixel.blend(colors[3 * x + c], ink[4 * x + c], ink[4 * x + 3])
    }
  }
}

// The first `count` pixels of `page` are the ink over the colors, and the rest are the bare colors.
pub spec fn is_inked(page: [u8], colors: [u8], ink: [u8], count: Int) -> Bool {
  page.size == colors.size
    and (every x in 0..count {
      rgb_at(page, x) == pixel.composite(rgb_at(colors, x), rgba_at(ink, x))
    })
    and every at in max(3 * count, 0)..page.size { page[at] == colors[at] }
}

inline fn lay_block(edit under: [u8], over: [u8]) {
  require under.size == 3 * lanes, over.size == 4 * lanes
  claim every k in 0..lanes {
    rgb_at(under, k) == pixel.composite(rgb_at(old under, k), rgba_at(over, k))
  }

  var alpha = [u8(0); lanes]
  for k in 0..lanes { alpha[k] = over[4 * k + 3] }
  if masks.bitmask_x32(k => alpha[k] != 0) == 0 { return }

  var shown = [[u8(0); lanes]; 3]
  for c in 0..3 {
    for k in 0..lanes {
      shown[c][k] = pixel.blend(under[3 * k + c], over[4 * k + c], alpha[k])
    }
  }

  prove every k in 0..lanes {
    [shown[0][k], shown[1][k], shown[2][k]] == pixel.composite(rgb_at(under, k), rgba_at(over, k))
  }

  for k in 0..lanes {
    invariant every j in 0..k { rgb_at(under, j) == [shown[0][j], shown[1][j], shown[2][j]] }

    under[3 * k] = shown[0][k]
    under[3 * k + 1] = shown[1][k]
    under[3 * k + 2] = shown[2][k]
  }
}

// Whether a block of colors is within the tolerance of the one that's wanted, once the ink is on
// top. `ink` has just the pixels that count.
pub inline fn looks_alike(seen: Planes, wanted: Planes, ink: [u8], tolerance: u8) -> Bool {
  require 4 <= ink.size <= 4 * blocks.lanes
  claim result == every k in 0..ink.size / 4 {
    pixel.looks_alike(color_in(seen, k), color_in(wanted, k), rgba_at(ink, k), tolerance)
  }

  // Ink can only bring two colors closer together, and solid ink makes them the same.
  distances = blocks.distances(seen, wanted)
  far = masks.bitmask_x64(k => distances[k] > tolerance) & blocks.lanes_through(ink.size / 4 - 1)

  prove every k in 0..ink.size / 4 {
    has_bit(far, k)
      or pixel.looks_alike(color_in(seen, k), color_in(wanted, k), rgba_at(ink, k), tolerance)
  } by {
    pixel.near_colors_look_alike(color_in(seen, k), color_in(wanted, k), rgba_at(ink, k), tolerance)
  }

  if far == 0 { return true }

  var padded = [u8(0); 4 * blocks.lanes]
  is_short = ink.size < padded.size
  if is_short { padded[..ink.size].copy_from(ink) }
  over = if is_short { padded[..] } else { ink[..padded.size] }
  if masks.bitmask_x64(k => over[4 * k + 3] != pixel.solid) & far == 0 { return true }

  errors = blocks.distances(inked(seen, over), inked(wanted, over))
  prove every k in 0..ink.size / 4 {
    (errors[k] <= tolerance)
      == pixel.looks_alike(color_in(seen, k), color_in(wanted, k), rgba_at(ink, k), tolerance)
  }

  wrong = masks.bitmask_x64(k => errors[k] > tolerance) & far
  prove every k in 0..blocks.lanes {
    has_bit(wrong, k) == (k < ink.size / 4 and errors[k] > tolerance)
  }

  prove wrong == 0 or has_bit(wrong, masks.first_set_bit(wrong))
  wrong == 0
}

inline fn inked(colors: Planes, ink: [u8]) -> Planes {
  require ink.size == 4 * blocks.lanes
  claim every k in 0..blocks.lanes {
    color_in(result, k) == pixel.composite(color_in(colors, k), rgba_at(ink, k))
  }

  var shown = [[u8(0); blocks.lanes]; 3]
  for c in 0..3 {
    for k in 0..blocks.lanes {
      shown[c][k] = pixel.blend(colors[c][k], ink[4 * k + c], ink[4 * k + 3])
    }
  }

  shown
}
