// The finished page, a row at a time. Colors have three bytes for each pixel, and ink has four.
import masks
import cpu/simd512
import ./blocks { Planes }
import ./pixel

const lanes = 32

pub simd fn lay_ink(edit colors: [u8], ink: [u8]) {
  require 4 * colors.size == 3 * ink.size

  simd512.enable()
  width = ink.size / 4
  for block in 0..width / lanes {
    over = ink[4 * lanes * block..4 * lanes * (block + 1)]
    var alpha = [u8(0); lanes]
    for k in 0..lanes { alpha[k] = over[4 * k + 3] }
    if masks.bitmask_x32(k => alpha[k] != 0) == 0 { continue }

    edit under = colors[3 * lanes * block..3 * lanes * (block + 1)]
    var shown = [[u8(0); lanes]; 3]
    for c in 0..3 {
      for k in 0..lanes {
        shown[c][k] = pixel.blend(under[3 * k + c], over[4 * k + c], alpha[k])
      }
    }

    for k in 0..lanes {
      under[3 * k] = shown[0][k]
      under[3 * k + 1] = shown[1][k]
      under[3 * k + 2] = shown[2][k]
    }
  }

  for x in width / lanes * lanes..width {
    for c in 0..3 {
      colors[3 * x + c] = pixel.blend(colors[3 * x + c], ink[4 * x + c], ink[4 * x + 3])
    }
  }
}

// Whether a block of colors is within the tolerance of the one that's wanted, once the ink is on
// top. `ink` has just the pixels that count.
pub inline fn looks_alike(seen: Planes, wanted: Planes, ink: [u8], tolerance: u8) -> Bool {
  require 4 <= ink.size <= 4 * blocks.lanes

  // Ink can only bring two colors closer together, and solid ink makes them the same.
  distances = blocks.distances(seen, wanted)
  far = masks.bitmask_x64(k => distances[k] > tolerance) & blocks.lanes_through(ink.size / 4 - 1)
  if far == 0 { return true }

  var padded = [u8(0); 4 * blocks.lanes]
  is_short = ink.size < padded.size
  if is_short { padded[..ink.size].copy_from(ink) }
  over = if is_short { padded[..] } else { ink[..padded.size] }
  if masks.bitmask_x64(k => over[4 * k + 3] != pixel.solid) & far == 0 { return true }

  var shown = [[u8(0); blocks.lanes]; 3], meant = [[u8(0); blocks.lanes]; 3]
  for c in 0..3 {
    for k in 0..blocks.lanes {
      shown[c][k] = pixel.blend(seen[c][k], over[4 * k + c], over[4 * k + 3])
      meant[c][k] = pixel.blend(wanted[c][k], over[4 * k + c], over[4 * k + 3])
    }
  }

  errors = blocks.distances(shown, meant)
  masks.bitmask_x64(k => errors[k] > tolerance) & far == 0
}
