type Narrow = Int where 1 <= it <= 12
data Spot { color: Rgb, ink: Rgba }

// Compositing in floating point, from the definition, to check the coder's own.
fn plain_level(under: u8, ink: Rgba, channel: Int) -> F64 {
  cover = F64(ink.alpha) / 255.0
  (F64(ink.color[channel]) * cover + F64(under) * (1.0 - cover)).round()
}

fn expect_faithful(colors: [Rgb], ink: [Rgba], format: Format) -> Coded {
  coded = encode(colors, ink, format)
  expect decode_ink(coded.ink, format) == ink
  page = decode_page(coded, format)
  expect page.size == colors.size

  var worst = 0.0
  for at, seen in page {
    for channel in 0..3 {
      error = F64(seen[channel]) - plain_level(colors[at][channel], ink[at], channel)
      worst = max(worst, error.abs())
    }
  }

  expect worst <= F64(format.tolerance)
  coded
}

test "any pixels come back within tolerance" (all: List<Spot>, width: Narrow, tolerance: u8) {
  rows = Rows.of(all.size / width) else return
  spots = all[..rows * width]
  format = Format { width, rows, tolerance }
  _ = expect_faithful(spots.map(spot => spot.color), spots.map(spot => spot.ink), format)
}

test "the check refuses a level too far, and a missing pixel" {
  ink = [Rgba { color: [0, 0, 0], alpha: 0 }, Rgba { color: [0, 0, 0], alpha: 255 }]
  colors: [Rgb; 2] = [[10, 10, 10], [10, 10, 10]]
  expect looks_alike([[12, 8, 10], [99, 99, 99]], colors, ink, 2)
  expect not looks_alike([[10, 10, 13], [10, 10, 10]], colors, ink, 2)
  expect not looks_alike([[10, 10, 10]], colors, ink, 2)
}
