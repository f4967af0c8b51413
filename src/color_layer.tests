import random
import ./pixel { Rgba }

const red: Rgb = [200, 40, 40]
const blue: Rgb = [40, 60, 180]

// Codes a picture that's given a pixel at a time, checks it, and returns what a reader gets.
fn round_trip(
  width: Int,
  rows: Int,
  tolerance: u8,
  color_at: fn(Int, Int) -> Rgb,
  alpha_at: fn(Int, Int) -> u8,
) -> Decoded {
  colors = List.filled_by(width * rows, at => color_at(at % width, at / width))
  ink = List.filled_by(width * rows, at => Rgba {
    color: [0, 0, 0],
    alpha: alpha_at(at % width, at / width),
  })

  bytes = encode(target.targets(colors, ink, tolerance), width, tolerance)
  decoded = decode(bytes, width, rows, tolerance)
  expect decoded.pixels.size == colors.size
  for at, seen in decoded.pixels {
    expect pixel.looks_alike(seen, colors[at], ink[at], tolerance)
  }

  decoded
}

fn no_ink(_x: Int, _y: Int) -> u8 { 0 }

fn Decoded.step_count(self) -> Int { @drawing.borders.sum(border => border.steps.size) }

fn ragged(x: Int, y: Int) -> Rgb {
  if x < 18 + y * y % 5 { red } else { blue }
}

test "a ragged border is straightened under solid ink, and kept where it shows" {
  hidden = round_trip(40, 40, 2, ragged, (x, _) => if 17 <= x < 23 { 255 } else { 0 })
  expect hidden.drawing.fills == [:flat(pixel.paper), :flat(red), :flat(blue)]
  expect hidden.step_count() == 2 and hidden.patch_count == 0

  shown = round_trip(40, 40, 2, ragged, (x, _) => if 17 <= x < 23 { 200 } else { 0 })
  expect shown.step_count() > 20 and shown.patch_count == 0
}

test "a painted effect is patched, and the flat around it isn't" {
  var rng = random.new(1)
  decoded = round_trip(40, 40, 2, (x, y) => {
    if 8 <= x < 24 and 8 <= y < 16 { [u8(rng.below(256)), 0, u8(rng.below(256))] } else { blue }
  }, no_ink)

  expect decoded.drawing.fills.size == 2 and decoded.step_count() == 1 and decoded.patch_count == 2
}

test "a strip that's all under solid ink has nothing to store" {
  decoded = round_trip(40, 40, 0, ragged, (_, _) => 255)
  expect decoded.drawing.borders.is_empty() and decoded.patch_count == 0
}
