// Holds the coder to the bytes and the pixels of the plain one in src/plain.
import random
import /bench/panels
import ./plain/strip as plain
import ./raster
import ./strip { Coded, Format }

fn expect_same(colors: [u8], ink: [u8], format: Format) -> Coded {
  (color_pixels, ink_pixels) = (raster.to_rgb(colors, :rgb), raster.to_rgba(ink, :rgb_alpha))
  coded = strip.encode_copy(copy colors, ink, format)
  expect coded == plain.encode(color_pixels, ink_pixels, format)
  expect_same_page(coded, format)
  coded
}

// Both draw the same page, or both refuse it.
fn expect_same_page(coded: Coded, format: Format) {
  page = strip.decode_page(coded, format) catch _ { [] }
  expect page == (raster.from_rgb(plain.decode_page(coded, format)) catch _ { [] })
}

// Some rows from the middle of a panel.
fn expect_same_panel(width: Int, rows: Int, tolerance: u8, seed: u64) -> Coded {
  panel = panels.draw(width, seed)
  top = width * ((panel.rows - rows) / 2)
  bottom = top + width * rows
  format = Format { width, rows, tolerance }
  expect_same(panel.colors[3 * top..3 * bottom], panel.ink[4 * top..4 * bottom], format)
}

// These are narrower and wider than one and two vectors.
type Width = Int where 50 <= it <= 135
type Tolerance = u8 where it <= 5

test "small panels are coded the same" (width: Width, tolerance: Tolerance, seed: u64) {
  _ = expect_same_panel(width, 35, tolerance, seed)
}

test "full strips of the benchmark's episode are coded the same" {
  set_time_limit(120s)
  _ = expect_same_panel(800, 256, 2, each(0, 1))
}

type Narrow = Int where 1 <= it <= 70

// Each byte is either noise, or that of the pixel before it with a small change.
fn wandering(size: Int, channels: Int, noise: u8, edit rng: random.Rng) -> List<u8> {
  var bytes = List<u8>()
  for at in 0..size * channels {
    is_noise = at < channels or rng.below(1024) < noise
    level = if is_noise { rng.below(400) - 72 } else { bytes[at - channels] + rng.below(9) / 8 }
    bytes.push(u8(level.clamp(0, 255)))
  }

  bytes
}

test "noise is coded the same, at any tolerance" (
  width: Narrow,
  tolerance: u8,
  noise: u8,
  seed: u64,
) {
  var rng = random.new(seed)
  format = Format { width, rows: 1 + rng.below(20), tolerance: tolerance >> rng.below(8) }
  size = width * format.rows
  _ = expect_same(wandering(size, 3, noise, edit rng), wandering(size, 4, noise, edit rng), format)
}

test "checks are coded the same, however close their colors" (width: Narrow, seed: u64) {
  var rng = random.new(seed)
  (size, gap, left, top) = (1 + rng.below(12), rng.below(20), rng.below(12), rng.below(12))
  colors = List.filled_by(3 * width * 20, at => {
    u8(100 + ((left + at / 3 % width) / size + (top + at / 3 / width) / size) % 2 * gap)
  })

  format = Format { width, rows: 20, tolerance: u8(rng.below(4)) }
  _ = expect_same(colors, List.filled(4 * width * 20, u8(0)), format)
}

test "damaged strips are drawn or refused the same" (seed: u64) {
  format = Format { width: 70, rows: 20, tolerance: 2 }
  coded = expect_same_panel(format.width, format.rows, format.tolerance, seed)
  var rng = random.new(seed)
  for _ in 0..20 {
    var damaged = copy coded
    edit bytes = if rng.below(4) == 0 { damaged.ink } else { damaged.colors }
    at = rng.below(bytes.size)
    bytes[at] = u8(rng.below(256))
    expect_same_page(damaged, format)
  }
}
