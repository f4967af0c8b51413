// The finished page, a row at a time. Colors have three bytes for each pixel, and ink has four.
import masks
import cpu/simd512
import ./pixel

const lanes = 32

pub simd fn lay_ink(edit colors: [u8], ink: [u8]) {
  require 4 * colors.size == 3 * ink.size

  simd512.enable()
  width = ink.size / 4
  for block in 0..width / lanes {
    over = ink[4 * lanes * block..4 * lanes * (block + 1)]
    var alpha = [u8(0); lanes]
    for k in 0..lanes { alpha[k] = over[4 * k + 3] }
    if masks.bitmask_x32(k => alpha[k] != 0) == 0 { continue }

    edit under = colors[3 * lanes * block..3 * lanes * (block + 1)]
    var shown = [[u8(0); lanes]; 3]
    for c in 0..3 {
      for k in 0..lanes {
        shown[c][k] = pixel.blend(under[3 * k + c], over[4 * k + c], alpha[k])
      }
    }

    for k in 0..lanes {
      under[3 * k] = shown[0][k]
      under[3 * k + 1] = shown[1][k]
      under[3 * k + 2] = shown[2][k]
    }
  }

  for x in width / lanes * lanes..width {
    for c in 0..3 {
      colors[3 * x + c] = pixel.blend(colors[3 * x + c], ink[4 * x + c], ink[4 * x + 3])
    }
  }
}

// Whether two rows of colors are within the tolerance of each other once the ink is on top.
pub simd fn looks_alike(first: [u8], second: [u8], ink: [u8], tolerance: u8) -> Bool {
  require first.size == second.size, 4 * first.size == 3 * ink.size

  simd512.enable()
  width = ink.size / 4
  for block in 0..width / lanes {
    (one, other) = (first.chunk(block, 3 * lanes), second.chunk(block, 3 * lanes))
    over = ink.chunk(block, 4 * lanes)

    // Ink can only bring two colors closer together.
    var worst: u8 = 0
    for k in 0..3 * lanes { worst = max(worst, difference(one[k], other[k])) }
    if worst <= tolerance { continue }

    var gaps = [u8(0); lanes]
    for c in 0..3 {
      for k in 0..lanes {
        (pen, alpha) = (over[4 * k + c], over[4 * k + 3])
        gap = difference(
          pixel.blend(one[3 * k + c], pen, alpha),
          pixel.blend(other[3 * k + c], pen, alpha),
        )
        gaps[k] = max(gaps[k], gap)
      }
    }

    if masks.bitmask_x32(k => gaps[k] > tolerance) != 0 { return false }
  }

  for at in width / lanes * lanes * 3..first.size {
    (pen, alpha) = (ink[at / 3 * 4 + at % 3], ink[at / 3 * 4 + 3])
    if difference(pixel.blend(first[at], pen, alpha), pixel.blend(second[at], pen, alpha))
        > tolerance {
      return false
    }
  }

  true
}

inline fn difference(first: u8, second: u8) -> u8 { max(first, second) - min(first, second) }
