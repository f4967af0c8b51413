import ./borders { Run, Span }
import ./fill { Fill }
import ./pixel { Rgba }
import ./plain/patches as plain
import ./plain/range_coder as plain_coder
import ./plain/target as plain_target

type Narrow = Int where 1 <= it <= 20
data Spot { color: Rgb, ink: Rgba, fill: Rgb }

// Each pixel has a fill of its own.
fn canvas_of(fills: [Rgb], width: Width) -> Canvas {
  runs = List.filled_by(fills.size, at => Run {
    span: Span { y: u16(at / width), left: u16(at % width), right: u16(at % width + 1) },
    fill: u32(at),
  })

  Canvas(fills.map(color => Fill.flat(color)), runs, width, u16(fills.size / width))
}

fn add_band(edit pixels: List<Rgb>, band: Canvas) {
  for y in band.top..band.bottom { pixels.extend(raster.to_rgb(band.row(y), :rgb)) }
}

// Returns what a reader sees, and the number of patches.
fn mend(fills: [Rgb], colors: [Rgb], ink: [Rgba], width: Width, tolerance: u8) -> (List<Rgb>, Int) {
  wanted = targets.of_pixels(colors, ink, width, tolerance)
  var out = Encoder(), band = canvas_of(fills, width), writer = Patcher(width, tolerance)
  var written = List<Rgb>()
  while band.advance() {
    writer.write(edit out, edit band, wanted)
    add_band(edit written, band)
  }

  bytes = out.finish()
  var plain_out = plain_coder.Encoder(), plain_written = copy fills
  plain.write(
    edit plain_out,
    edit plain_written,
    plain_target.targets(colors, ink, tolerance),
    width,
    tolerance,
  )
  expect bytes == plain_out.finish() and written == plain_written

  var input = Decoder(bytes), reader = Patcher(width, tolerance), seen = List<Rgb>(), count = 0
  band = canvas_of(fills, width)
  while band.advance() {
    count += reader.read(edit input, edit band)
    add_band(edit seen, band)
  }

  input.finish()
  expect seen == written
  (seen, count)
}

fn mend_uninked(fills: [Rgb], colors: [Rgb], width: Width, tolerance: u8) -> (List<Rgb>, Int) {
  mend(fills, colors, colors.map(_ => Rgba { color: [0, 0, 0], alpha: 0 }), width, tolerance)
}

test "patches bring any fills within tolerance" (all: List<Spot>, width: Narrow, tolerance: u8) {
  spots = all[..all.size / width * width]
  (colors, ink) = (spots.map(spot => spot.color), spots.map(spot => spot.ink))
  (seen, _) = mend(spots.map(spot => spot.fill), colors, ink, width, tolerance)
  for at, spot in spots {
    expect pixel.looks_alike(seen[at], spot.color, spot.ink, tolerance)
  }
}

test "only the tiles with a miss get a patch" {
  blank = List.filled(20 * 20, pixel.paper)
  var colors = copy blank
  colors[0] = [253, 255, 254]
  expect mend_uninked(blank, colors, 20, 2) == (blank, 0)

  colors[9 * 20 + 9] = [0, 0, 0]
  colors[20 * 20 - 1] = [252, 255, 255]
  expect mend_uninked(blank, colors, 20, 2).1 == 2
  expect mend_uninked(blank, colors, 20, 0) == (colors, 3)
}
