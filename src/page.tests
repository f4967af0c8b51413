import random
import ./raster

test "a row is inked as each of its pixels would be" (width: u8, inked_in_256: u8, seed: u32) {
  var rng = random.new(seed)
  ink = List.filled_by(4 * Int(width), at => {
    if at % 4 == 3 and rng.below(256) >= inked_in_256 { 0 } else { u8(rng.below(256)) }
  })

  var colors = List.filled_by(3 * Int(width), _ => u8(rng.below(256)))
  (under, over) = (raster.to_rgb(colors, :rgb), raster.to_rgba(ink, :rgb_alpha))
  lay_ink(edit colors, ink)
  expect raster.to_rgb(colors, :rgb)
    == List.filled_by(width, x => pixel.composite(under[x], over[x]))
}

type Lanes = Int where 1 <= it <= 64

test "blocks look alike only if each of their pixels does" (
  width: Lanes,
  tolerance: u8,
  seed: u32,
) {
  var rng = random.new(seed)
  ink = List.filled_by(4 * Int(width), _ => u8((rng.below(512) - 128).clamp(0, 255)))
  first = List.filled_by(blocks.block_bytes, _ => u8(rng.below(256)))
  var second = copy first
  for edit level in second {
    if rng.below(first.size) < 2 {
      level = u8((level + rng.below(4 * Int(tolerance) + 3) - 2 * Int(tolerance) - 1).clamp(0, 255))
    }
  }

  (one, other) = (raster.to_rgb(first, :rgb), raster.to_rgb(second, :rgb))
  over = raster.to_rgba(ink, :rgb_alpha)
  alike = List.filled_by(width, x => pixel.looks_alike(one[x], other[x], over[x], tolerance))
  expect looks_alike(blocks.split(first), blocks.split(second), ink, tolerance)
    == not alike.has(false)
}
