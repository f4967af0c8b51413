// Lays a row of ink over a row of colors.
import masks
import cpu/simd512
import ./pixel

const lanes = 32

// `colors` has three bytes for each pixel, and `ink` has four.
pub simd fn lay_ink(edit colors: [u8], ink: [u8]) {
  require 4 * colors.size == 3 * ink.size

  simd512.enable()
  width = ink.size / 4
  for block in 0..width / lanes {
    over = ink[4 * lanes * block..4 * lanes * (block + 1)]
    var alpha = [u8(0); lanes]
    for k in 0..lanes { alpha[k] = over[4 * k + 3] }
    if masks.bitmask_x32(k => alpha[k] != 0) == 0 { continue }

    edit under = colors[3 * lanes * block..3 * lanes * (block + 1)]
    var shown = [[u8(0); lanes]; 3]
    for c in 0..3 {
      for k in 0..lanes {
        shown[c][k] = pixel.blend(under[3 * k + c], over[4 * k + c], alpha[k])
      }
    }

    for k in 0..lanes {
      under[3 * k] = shown[0][k]
      under[3 * k + 1] = shown[1][k]
      under[3 * k + 2] = shown[2][k]
    }
  }

  for x in width / lanes * lanes..width {
    for c in 0..3 {
      colors[3 * x + c] = pixel.blend(colors[3 * x + c], ink[4 * x + c], ink[4 * x + 3])
    }
  }
}
