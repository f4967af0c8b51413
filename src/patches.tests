import ./pixel { Rgba }

type Width = Int where 1 <= it <= 20
data Spot { color: Rgb, ink: Rgba, fill: Rgb }

// Returns what a reader sees, and the number of patches.
fn mend(fills: [Rgb], targets: [Target], width: Int, tolerance: u8) -> (List<Rgb>, Int) {
  var out = Encoder(), written = copy fills
  write(edit out, edit written, targets, width, tolerance)
  bytes = out.finish()

  var input = Decoder(bytes), seen = copy fills
  count = read(edit input, edit seen, width, tolerance)
  input.finish()
  expect seen == written
  (seen, count)
}

fn uninked(colors: [Rgb], tolerance: u8) -> List<Target> {
  target.targets(colors, colors.map(_ => Rgba { color: [0, 0, 0], alpha: 0 }), tolerance)
}

test "patches bring any fills within tolerance" (all: List<Spot>, width: Width, tolerance: u8) {
  spots = all[..all.size / width * width]
  targets = target.targets(spots.map(spot => spot.color), spots.map(spot => spot.ink), tolerance)
  (seen, _) = mend(spots.map(spot => spot.fill), targets, width, tolerance)
  for at, spot in spots {
    expect pixel.looks_alike(seen[at], spot.color, spot.ink, tolerance)
  }
}

test "only the tiles with a miss get a patch" {
  blank = List.filled(20 * 20, pixel.paper)
  var colors = copy blank
  colors[0] = [253, 255, 254]
  expect mend(blank, uninked(colors, 2), 20, 2) == (blank, 0)

  colors[9 * 20 + 9] = [0, 0, 0]
  colors[20 * 20 - 1] = [252, 255, 255]
  expect mend(blank, uninked(colors, 2), 20, 2).1 == 2
  expect mend(blank, uninked(colors, 0), 20, 0) == (colors, 3)
}
