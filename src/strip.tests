import random

type Narrow = Int where 1 <= it <= 12
data Spot { color: Rgb, ink: Rgba }

// Compositing in floating point, from the definition, to check the coder's own.
fn plain_level(under: u8, ink: Rgba, channel: Int) -> F64 {
  cover = F64(ink.alpha) / 255.0
  (F64(ink.color[channel]) * cover + F64(under) * (1.0 - cover)).round()
}

fn encode_pixels(colors: [Rgb], ink: [Rgba], format: Format) -> Coded {
  encode_copy(raster.from_rgb(colors), raster.from_rgba(ink), format)
}

fn expect_faithful(colors: [Rgb], ink: [Rgba], format: Format) -> Coded {
  coded = encode_pixels(colors, ink, format)
  expect decode_ink(coded.ink, format) == raster.from_rgba(ink)
  shown = raster.to_rgb(decode_page(coded, format), :rgb)
  expect shown.size == colors.size

  var worst = 0.0
  for at, seen in shown {
    for channel in 0..3 {
      error = F64(seen[channel]) - plain_level(colors[at][channel], ink[at], channel)
      worst = max(worst, error.abs())
    }
  }

  expect worst <= F64(format.tolerance)
  coded
}

test "any pixels come back within tolerance" (all: List<Spot>, width: Narrow, tolerance: u8) {
  rows = Rows.of(all.size / width) else return
  spots = all[..rows * width]
  format = Format { width, rows, tolerance }
  _ = expect_faithful(spots.map(spot => spot.color), spots.map(spot => spot.ink), format)
}

test "the check refuses a level too far, and missing pixels" {
  format = Format { width: 2, rows: 1, tolerance: 2 }
  ink: [u8; 8] = [0, 0, 0, 0, 0, 0, 0, 255]
  coded = encode_pixels([[10; 3]; 2], raster.to_rgba(ink, :rgb_alpha), format)
  [red, green, blue] = decode_colors(coded.colors, format).pixels[0]
  near = Targets([red + 2, green - 2, blue, 99, 99, 99], ink, 2, 2)
  far = Targets([red, green, blue + 3, 10, 10, 10], ink, 2, 2)
  expect decodes_to_colors(coded.colors, near, ink, format)
  expect not decodes_to_colors(coded.colors, far, ink, format)
  expect decodes_to_colors(coded.colors[1..], near, ink, format) fails Damaged {}

  expect ink_layer.decodes_to(coded.ink, 2, 1, ink)
  expect not ink_layer.decodes_to(coded.ink, 2, 1, [0, 0, 1, 0, 0, 0, 0, 255])
}

// A scene is discs of paint, each with an outline, laid one over another.
type Paint = flat | straight | glow | grain
type Spread = Int where 0 <= it <= 40
data Disc { x: Spread, y: Spread, radius: Spread, paint: Paint, from: Rgb, to: Rgb, line: Rgba }
type Discs = List<Disc> where it.size <= 5
type Tolerance = u8 where it <= 6

fn scene(discs: [Disc], format: Format) -> (List<Rgb>, List<Rgba>) {
  size = format.width * format.rows
  var colors = List.filled(size, pixel.paper), rng = random.new(1)
  var ink = List.filled(size, Rgba { color: [0, 0, 0], alpha: 0 })
  for disc in discs {
    for at in 0..size {
      (dx, dy) = (at % format.width - disc.x, at / format.width - disc.y)
      distance = (dx * dx + dy * dy).isqrt()
      if distance > disc.radius + 9 { continue }
      share = match disc.paint {
        :flat => 0
        :straight => 128 + dx + dy
        :glow => (9 * (dx * dx + dy * dy)).isqrt()
        :grain => rng.below(16)
      }

      colors[at] = pixel.composite(disc.from, Rgba { color: disc.to, alpha: u8(share) })
      ink[at] = match distance - disc.radius {
        7 => disc.line
        8 | 9 => Rgba { ..disc.line, alpha: 255 }
        else => Rgba { color: [0, 0, 0], alpha: 0 }
      }
    }
  }

  (colors, ink)
}

test "a scene is faithful, whatever is hidden in it" (
  discs: Discs,
  tolerance: Tolerance,
  scribble: Rgb,
) {
  format = Format { width: 37, rows: 30, tolerance }
  (colors, ink) = scene(discs, format)
  coded = expect_faithful(colors, ink, format)
  scribbled =
    List.filled_by(ink.size, at => if ink[at].alpha == 255 { scribble } else { colors[at] })
  expect encode_pixels(scribbled, ink, format) == coded
}

test "no gradient is stored where a flat color would do" (discs: Discs, tolerance: Tolerance) {
  format = Format { width: 37, rows: 30, tolerance }
  (colors, ink) = scene(discs, format)
  drawing = decode_colors(encode_pixels(colors, ink, format).colors, format).drawing
  painted = drawing.paint(format.width, u16(format.rows))
  runs = drawing.runs(format.width, u16(format.rows))
  for index, fill in drawing.fills {
    if fill is :flat(_) { continue }
    var served = List<Int>()
    for run in runs.filter(run => run.fill == index) {
      for at in run.span.start(format.width)..run.span.end(format.width) {
        if pixel.looks_alike(painted[at], colors[at], ink[at], tolerance) { served.push(at) }
      }
    }

    has_level = List.filled_by(3, channel => List.filled_by(256, level => u8(level)).any(level => {
      served.all(at => {
        error =
          plain_level(level, ink[at], channel) - plain_level(colors[at][channel], ink[at], channel)
        error.abs() <= F64(tolerance)
      })
    }))

    expect has_level.has(false)
  }
}

// A file's checksums stop accidents, but not a file that someone has made to do harm.
test "damaged bytes are decoded or refused, and never crash" (discs: Discs, seed: u32) {
  format = Format { width: 24, rows: 20, tolerance: 1 }
  (colors, ink) = scene(discs, format)
  coded = encode_pixels(colors, ink, format)
  var rng = random.new(seed)
  for _ in 0..20 {
    var damaged = copy coded
    edit bytes = if rng.below(4) == 0 { damaged.ink } else { damaged.colors }
    at = rng.below(bytes.size)
    bytes[at] = u8(rng.below(256))
    expect (decode_page(damaged, format).size catch Damaged {} { 3 * colors.size })
      == 3 * colors.size
  }
}

// Two flat colors in a pattern. It fills the strip, or a shirt that's square or round, which may
// have an outline.
type Weave = upright | level | slanted | checked
type Band = Int where 7 <= it <= 12
type Outline = Int where 0 <= it <= 3
data Cloth { weave: Weave, band: Band, is_round: Bool, outline: Outline, seed: u64 }

// Returns the strip's drawing and its count of patches, when the colors are this many levels apart.
fn Cloth.stored(self, gap: Int) -> (color_layer.Drawing, Int) {
  var rng = random.new(@seed)
  format = Format { width: 70, rows: 50, tolerance: 2 }
  (left, top, radius) = (rng.below(@band), rng.below(@band), 15 + rng.below(40))
  var first: Rgb = [0; 3], second: Rgb = [0; 3]
  widest = rng.below(3)
  for c in 0..3 {
    first[c] = u8(60 + rng.below(140))
    second[c] =
      u8(first[c] + gap * if c == widest { 2 * rng.below(2) - 1 } else { rng.below(3) - 1 })
  }

  var colors = List<Rgb>(), ink = List<Rgba>()
  for y in 0..Int(format.rows) {
    for x in 0..Int(format.width) {
      (dx, dy) = (x - 35, y - 25)
      distance = if @is_round { (dx * dx + dy * dy).isqrt() } else { max(dx.abs(), dy.abs()) }
      band = match @weave {
        :upright => (left + x) / @band
        :level => (top + y) / @band
        :slanted => (left + x + y) / @band
        :checked => (left + x) / @band + (top + y) / @band
      }

      colors.push(if distance >= radius { [250, 10, 10] } else { [first, second][band % 2] })
      is_inked = radius <= distance + 1 < radius + @outline
      ink.push(Rgba { color: [0, 0, 0], alpha: if is_inked { 255 } else { 0 } })
    }
  }

  inspect(expect_faithful(colors, ink, format), format)
}

test "a pattern of two flat colors is stored the same way, however close they are" (cloth: Cloth) {
  (close, close_patches) = cloth.stored(each(6, 7, 11, 16))
  (far, far_patches) = cloth.stored(17)
  expect close.borders == far.borders and close_patches == far_patches
  expect close.fills.map(fill => fill is :flat(_)) == far.fills.map(fill => fill is :flat(_))
}
