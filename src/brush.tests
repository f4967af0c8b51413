import random
import ./fill { Length, Place, Stops, max_place }

fn expect_same_colors(fill: Fill, left: u16, y: u16) {
  size = min(2 * lanes, 0xffff - Int(left))
  var row = List.filled(3 * (Int(left) + size + lanes), u8(0))
  Brush(fill).paint(edit row, left, u16(left + size), y)
  for x in Int(left)..left + size { expect row[3 * x..3 * x + 3] == fill.color_at(u16(x), y) }
}

test "a brush paints any fill's colors, anywhere" (
  shape: Shape,
  start: Place,
  length: Length,
  stops: Stops,
  x: u16,
  y: u16,
) {
  expect_same_colors(
    each(Fill.flat(stops[0]), Fill.graded(shape, Ramp(start, length, stops))),
    x,
    y,
  )
}

// Most generated fills are nowhere near the pixels. These are on every side of each lane's limits.
test "a brush paints the colors in and around a ramp" (seed: u64) {
  var rng = random.new(seed)
  for _ in 0..100 {
    far = 1 << rng.below(15)
    (x, y) = (u16(rng.below(2000)), u16(rng.below(1024)))
    shape: Shape = match rng.below(4) {
      0 => :down(rng.below(2 * unit + 1) - unit)
      1 => :across(rng.below(2 * unit + 1) - unit)
      else => :round(2 * Int(x) + rng.below(2 * far) - far, 2 * Int(y) + rng.below(2 * far) - far)
    }

    length = 1 + rng.below(1 << rng.below(12))
    start = shape.position(x, y) / unit - (rng.below(2 * length) - length) * (1 + rng.below(10))
    contrast = 1 << rng.below(9)
    stops = List.filled_by(2 + rng.below(1 << rng.below(5)), _ => {
      var stop = [u8(0); 3]
      for edit level in stop { level = u8(128 - contrast / 2 + rng.below(contrast)) }
      stop
    })

    expect_same_colors(:graded(shape, Ramp(start, length, stops)), x, y)
  }
}

test "a brush paints the most extreme fills" {
  stops = List.filled_by(fill.max_stops, i => [u8(255 * (i % 2)), u8(i), 7])
  shape = each(Shape.round(-max_place, -max_place), Shape.down(unit), Shape.across(-unit))
  ramp = Ramp(each(-max_place, max_place), each(1, max_place), stops)
  expect_same_colors(:graded(shape, ramp), each(0, 0xffd0), each(0, 0xffff))
}

// A wrong guess is mended by the slower code, so no other test would notice it.
test "the floats find a near glow's distances" (seed: u64) {
  var rng = random.new(seed), roots = [u32(0); lanes]
  for _ in 0..200 {
    dx = rng.below(2 * 3967) - 3967
    room = ((1 << 24) - 1 - (dx.abs() + 2 * lanes).pow(2)).isqrt()
    expect narrow_distances(dx, [0, room, rng.below(room + 1)][rng.below(3)], edit roots)
  }
}
