import random
import ./pixel { Rgba }
import ./plain/ink as plain

type Narrow = Int where 1 <= it <= 40

const clear = Rgba { color: [0, 0, 0], alpha: 0 }

fn expect_exact(ink: [Rgba], width: Narrow) {
  bytes = raster.from_rgba(ink)
  coded = encode(bytes, width)
  expect decode(coded, width, ink.size / width) == bytes
  expect coded == plain.encode(ink, width)
}

test "any ink reads back exactly" (pixels: List<Rgba>, width: Narrow) {
  expect_exact(pixels[..pixels.size / width * width], width)
}

// Generated pixels seldom repeat, so this draws from a few, and mostly copies the row above.
test "ink with repeats reads back exactly" (pens: [Rgba; 4], width: Narrow, seed: u32) {
  var rng = random.new(seed), ink = List<Rgba>()
  for at in 0..12 * width {
    ink.push(if at >= width and rng.below(20) > 0 { ink[at - width] } else { pens[rng.below(4)] })
  }

  expect_exact(ink, width)
}

test "an empty strip and a ruled one take a few bytes" {
  expect encode(List.filled(4 * 800 * 64, u8(0)), 800).size < 10
  ruled =
    List.filled_by(800 * 64, at => Rgba { ..clear, alpha: if at % 800 < 3 { 255 } else { 0 } })
  expect encode(raster.from_rgba(ruled), 800).size < 20
}

test "any bytes are decoded or refused" (bytes: List<u8>, width: Narrow) {
  expect (decode(bytes, width, 3).size catch Damaged {} { 12 * width }) == 12 * width
  expect (decode(bytes, width, 3) catch _ { [] })
    == (raster.from_rgba(plain.decode(bytes, width, 3)) catch _ { [] })
}
