import random

type Width = Int where 1 <= it <= 40

test "any ink reads back exactly" (pixels: List<Rgba>, width: Width) {
  rows = pixels.size / width
  ink = pixels[..rows * width]
  expect decode(encode(ink, width), width, rows) == ink
}

// Generated pixels seldom repeat, so this draws from a few, and mostly copies the row above.
test "ink with repeats reads back exactly" (pens: [Rgba; 4], width: Width, seed: u32) {
  var rng = random.new(seed), ink = List<Rgba>()
  for at in 0..12 * width {
    ink.push(if at >= width and rng.below(20) > 0 { ink[at - width] } else { pens[rng.below(4)] })
  }

  expect decode(encode(ink, width), width, 12) == ink
}

test "an empty strip and a ruled one take a few bytes" {
  expect encode(List.filled(800 * 64, clear), 800).size < 10
  ruled =
    List.filled_by(800 * 64, at => Rgba { ..clear, alpha: if at % 800 < 3 { 255 } else { 0 } })
  expect encode(ruled, 800).size < 20
}

test "any bytes are decoded or refused" (bytes: List<u8>, width: Width) {
  expect (decode(bytes, width, 3).size catch Damaged {} { 3 * width }) == 3 * width
}
