import random
import ./pixel { Rgba }

const red: Rgb = [200, 40, 40]
const blue: Rgb = [40, 60, 180]

// Codes a picture that's given a pixel at a time, checks it, and returns what a reader gets.
fn round_trip(
  width: Int,
  rows: Int,
  tolerance: u8,
  color_at: fn(Int, Int) -> Rgb,
  alpha_at: fn(Int, Int) -> u8,
) -> Decoded {
  colors = List.filled_by(width * rows, at => color_at(at % width, at / width))
  ink = List.filled_by(width * rows, at => Rgba {
    color: [0, 0, 0],
    alpha: alpha_at(at % width, at / width),
  })

  bytes = encode(targets.of_pixels(colors, ink, width, tolerance), tolerance)
  decoded = decode(bytes, width, u16(rows), tolerance)
  expect decoded.pixels.size == colors.size
  for at, seen in decoded.pixels {
    expect pixel.looks_alike(seen, colors[at], ink[at], tolerance)
  }

  decoded
}

fn no_ink(_x: Int, _y: Int) -> u8 { 0 }

fn Decoded.step_count(self) -> Int { @drawing.borders.sum(border => border.steps.size) }

fn ragged(x: Int, y: Int) -> Rgb {
  if x < 18 + y * y % 5 { red } else { blue }
}

test "a ragged border is straightened under solid ink, and kept where it shows" {
  hidden = round_trip(40, 40, 2, ragged, (x, _) => if 17 <= x < 23 { 255 } else { 0 })
  expect hidden.drawing.fills == [:flat(pixel.paper), :flat(red), :flat(blue)]
  expect hidden.step_count() == 2 and hidden.patch_count == 0

  shown = round_trip(40, 40, 2, ragged, (x, _) => if 17 <= x < 23 { 200 } else { 0 })
  expect shown.step_count() > 20 and shown.patch_count == 0
}

test "a painted effect is patched, and the flat around it isn't" {
  var rng = random.new(1)
  decoded = round_trip(40, 40, 2, (x, y) => {
    if 8 <= x < 24 and 8 <= y < 16 { [u8(rng.below(256)), 0, u8(rng.below(256))] } else { blue }
  }, no_ink)

  expect decoded.drawing.fills.size == 2 and decoded.step_count() == 1 and decoded.patch_count == 2
}

test "a strip that's all under solid ink has nothing to store" {
  decoded = round_trip(40, 40, 0, ragged, (_, _) => 255)
  expect decoded.drawing.borders.is_empty() and decoded.patch_count == 0
}

fn between(from: Rgb, to: Rgb, share: F64) -> Rgb {
  level = List.filled_by(3, channel => {
    exact = F64(from[channel]) + (F64(to[channel]) - F64(from[channel])) * share
    u8(exact.round().to_int() else panic("a level is finite"))
  })

  [level[0], level[1], level[2]]
}

// The one fill that the whole strip is drawn with.
fn Decoded.only_fill(self) -> Fill {
  expect @patch_count == 0
  first = @drawing.borders[0].fill
  expect @drawing.borders.all(border => border.fill == first)
  @drawing.fills[first]
}

test "a straight gradient at any angle is one fill with two stops" (degrees: u16) {
  angle = F64(degrees).to_radians()
  decoded = round_trip(64, 48, 2, (x, y) => {
    between(red, blue, 0.5 + (F64(x - 32) * angle.cos() + F64(y - 24) * angle.sin()) / 100.0)
  }, no_ink)

  expect decoded.only_fill() is :graded(:down(_) | :across(_), ramp) and ramp.stops.size == 2
}

type Near = Int where -20 <= it <= 70

test "a glow is one fill with two stops, wherever its center is" (center_x: Near, center_y: Near) {
  decoded = round_trip(64, 48, 2, (x, y) => {
    between(red, blue, F64(x - center_x).hypot(F64(y - center_y)) / 120.0)
  }, no_ink)

  expect decoded.only_fill() is :graded(:round(_, _), ramp) and ramp.stops.size == 2
}

test "a soft glow gets more stops, and lines across it don't split it" {
  decoded = round_trip(
    96,
    96,
    2,
    (x, y) => {
      between(blue, red, (-F64((x - 40) * (x - 40) + (y - 50) * (y - 50)) / 1500.0).exp())
    },
    (x, y) => if x % 30 < 3 or y % 40 < 3 { 255 } else { 0 },
  )
  expect decoded.only_fill() is :graded(:round(_, _), ramp) and ramp.stops.size > 2
}

test "regions of one color share a fill, and white ones need none" {
  stripes = [red, pixel.paper, blue, red]
  decoded = round_trip(80, 20, 2, (x, _) => stripes[x / 20], no_ink)
  expect decoded.drawing.fills == [paper, :flat(red), :flat(blue)]
  expect decoded.drawing.borders.map(border => border.fill) == [1, 0, 2, 1]
}

test "brushwork is patched, and not cut into ragged bands" {
  decoded = round_trip(64, 64, 2, (x, y) => {
    between(red, blue, 0.5 + 0.15 * (F64(x) / 5.0 + 2.0 * (F64(y) / 7.0).sin()).sin())
  }, no_ink)

  expect decoded.drawing.fills == [paper] and decoded.patch_count == 64
}

test "strands that are narrower than a cell are one region" {
  decoded = round_trip(40, 40, 2, (_, _) => red, (x, _) => if x % 4 == 0 { 255 } else { 0 })
  expect decoded.only_fill() == :flat(red)
}

test "a flat that's wholly under a dark screentone is one region" {
  decoded = round_trip(40, 40, 2, (_, _) => red, (x, y) => if (x | y) % 2 == 0 { 0 } else { 255 })
  expect decoded.only_fill() == :flat(red)
}

// A screentone, or hatching if its holes touch. A flood can hop its thickest line.
type Period = Int where 1 <= it <= 13
data Tone { across: Period, down: Period, hole_width: Period, hole_height: Period }

fn Tone.alpha(self, x: Int, y: Int) -> u8 {
  if x % @across < @hole_width and y % @down < @hole_height { 0 } else { 255 }
}

// Each strip has at least 32 holes, which is the smallest region.
test "a flat is one fill, however little of it shows and whatever the strip's shape" (tone: Tone) {
  for (columns, rows) in [(1, 32), (2, 16), (6, 6), (16, 2), (32, 1)] {
    decoded = round_trip(
      columns * tone.across,
      rows * tone.down,
      2,
      (_, _) => red,
      (x, y) => tone.alpha(x, y),
    )
    expect decoded.only_fill() == :flat(red)
  }
}

test "a gradient or a glow is one fill under a dark tone too" {
  (period, hole) = each((2, 1), (3, 2), (4, 2), (5, 3))
  tone = Tone { across: period, down: period, hole_width: hole, hole_height: hole }
  straight = round_trip(
    64,
    48,
    2,
    (x, y) => { between(red, blue, F64(x + 2 * y) / 320.0) },
    (x, y) => tone.alpha(x, y),
  )

  glow = round_trip(
    64,
    48,
    2,
    (x, y) => { between(red, blue, F64(x - 30).hypot(F64(y - 20)) / 120.0) },
    (x, y) => tone.alpha(x, y),
  )

  expect straight.only_fill() is :graded(:down(_) | :across(_), _)
  expect glow.only_fill() is :graded(:round(_, _), _)
}
