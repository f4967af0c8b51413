// What a brush's colors are, a pixel at a time, and the lemmas that the proofs in brush.stet use.
part of brush

// `Shape.position`, for a lane that may be past the last column.
spec fn position(shape: Shape, x: Int, y: u16) -> Int {
  require 0 <= x < 0x1_0000 + lanes

  match shape {
    :down(lean) => y * unit + x * lean
    :across(lean) => x * unit + y * lean
    :round(center_x, center_y) => 32 * distance(2 * x - center_x, 2 * y - center_y)
  }
}

spec fn Gradient.along(self, x: Int, y: u16) -> Int {
  require 0 <= x < 0x1_0000 + lanes

  ((position(@shape, x, y) - @start * unit) * @scale) >> 22
}

spec fn gap_of(along: Int, last_gap: Gap) -> Int { min(max(along >> 12, 0), last_gap) }

spec fn mixed(from: Int, rise: Int, share: Int) -> u8 {
  u8(min(max(from + ((rise / 8 * share + 2048) >> 12), 0), 255))
}

spec fn Gradient.level_along(self, c: Int, along: Int) -> u8 {
  require 0 <= c < 3

  gap = gap_of(along, @last_gap)
  mixed(@from[c][gap], @rise[c][gap], along - 4096 * gap)
}

spec fn Gradient.color_along(self, along: Int) -> Rgb {
  [@level_along(0, along), @level_along(1, along), @level_along(2, along)]
}

pub spec fn Brush.color_at(self, x: Int, y: u16) -> Rgb {
  opaque

  require 0 <= x < 0x1_0000 + lanes

  match self {
    :flat(color) => color
    :graded(gradient) => gradient.color_along(gradient.along(x, y))
  }
}

pub proof fn a_brush_has_its_fills_colors(brush: Brush, fill: Fill, x: u16, y: u16) {
  require brush.paints(fill)
  claim brush.color_at(x, y) == fill.color_at(x, y)

  if brush is :graded(gradient) and fill is :graded(shape, ramp) {
    same_color_along(gradient, ramp, shape.position(x, y))
  }
}

proof fn same_color_along(gradient: Gradient, ramp: Ramp, place: Int) {
  require place.abs() <= 1 << 30, gradient.last_gap == ramp.stops.size - 2
  require has_stops(gradient.from, gradient.rise, ramp.stops, ramp.stops.size - 1)

  spec along = ((place - ramp.start * unit) * ramp.scale) >> 22
  claim gradient.color_along(along) == ramp.color_at(place)

  gap = gap_of(along, gradient.last_gap)
  prove every c in 0..3 {
    gradient.from[c][gap] == ramp.stops[gap][c]
      and gradient.rise[c][gap] / 8 == ramp.stops[gap + 1][c] - ramp.stops[gap][c]
  }

  prove every c in 0..3 { gradient.level_along(c, along) == ramp.color_at(place)[c] }
}

spec fn is_gap(from: Int, rise: Int) -> Bool {
  0 <= from <= 255 and -2040 <= rise <= 2040 and rise % 8 == 0
}

spec fn are_gaps(from: [[i16; max_gaps]; 3], rise: [[i16; max_gaps]; 3]) -> Bool {
  every c in 0..3 {
    every gap in 0..max_gaps { is_gap(from[c][gap], rise[c][gap]) }
  }
}

// Whether the first `count` gaps are those between the stops.
spec fn has_stops(
  from: [[i16; max_gaps]; 3],
  rise: [[i16; max_gaps]; 3],
  stops: fill.Stops,
  count: Int,
) -> Bool {
  require count < stops.size

  every c in 0..3 {
    every gap in 0..count {
      from[c][gap] == stops[gap][c] and rise[c][gap] == 8 * (stops[gap + 1][c] - stops[gap][c])
    }
  }
}

spec fn are_steps(
  whole: [i16; lanes],
  part: [i32; lanes],
  reach: Int,
  shape: Shape,
  scale: fill.Scale,
) -> Bool {
  step = scale * slope_of(shape)
  spread = if shape is :round(_, _) { 32 * max_spread * scale } else { step.abs() * lanes }
  reach == (spread >> 22) + 2 and every k in 0..lanes {
    whole[k] == i16.wrap((step * k) >> 22) and part[k] == (step * k) & 0x3f_ffff
  }
}

// If `reach` fits a lane, so does the true offset, and the lane has it.
spec fn is_offset(lane: i16, offset: Int, reach: Int) -> Bool {
  if reach <= 0x7fff { lane == offset and -reach <= offset <= reach }
}

proof fn steps_add_up(fine: Int, step: Int, k: Int, reach: Int) {
  require fine.abs() <= 1 << 62,
    step.abs() <= 1 << 38,
    0 <= k < lanes,
    reach == ((step.abs() * lanes) >> 22) + 2
  claim is_offset(
    i16.wrap((step * k) >> 22)
      +% i16.wrap((i32((step * k) & 0x3f_ffff) +% i32(fine & 0x3f_ffff)) >> 22),
    ((fine + step * k) >> 22) - (fine >> 22),
    reach,
  )
}

proof fn wrapping_cancels(
  root: u32,
  middle: Int,
  start: fill.Place,
  scale: fill.Scale,
  reach: Int,
) {
  require 0 <= middle < 1 << 25, (root - middle).abs() <= max_spread, scale < 1 << 20
  require reach == ((32 * max_spread * scale) >> 22) + 2

  spec fine = (middle - 32 * start) * scale
  claim is_offset(
    i16.wrap((i32.wrap(root) *% i32(scale) +% i32.wrap((fine & 0x1_ffff) - middle * scale)) >> 17),
    (((root - 32 * start) * scale) >> 17) - (fine >> 17),
    reach,
  )

  change = (root - middle) * scale
  prove i32.wrap(root) *% i32(scale) +% i32.wrap((fine & 0x1_ffff) - middle * scale)
    == (fine & 0x1_ffff) + change
}

// The triangle inequality.
proof fn stays_near(dx: Offset, other: Offset, dy: Offset) {
  require (dx - other).abs() <= lanes
  claim distance(dx, dy) <= distance(other, dy) + max_spread

  (root, limit) = (distance(dx, dy), distance(other, dy) + 1)
  (a, b) = (16 * dx.abs(), 16 * other.abs())
  squares_keep_order(limit, b)

  // A step across adds at most its own length to the distance.
  squares_keep_order(a, b + 1024)
  prove root * root < (limit + 1024) * (limit + 1024)
}

proof fn squares_keep_order(low: Int, high: Int) {
  claim if 0 <= low <= high { low * low <= high * high }
}

proof fn roots_are_unique(one: Int, other: Int, square: Int) {
  claim if is_root(one, square) and is_root(other, square) { one == other }
}

proof fn checked_root_is_exact(root: u32, dx: Near, dy: Offset, k: Int) {
  require root <= 0xffff,
    0 <= k < lanes,
    (dx.abs() + 2 * lanes) * (dx.abs() + 2 * lanes) + dy * dy < 1 << 24
  claim if excess_over(root, u32.wrap(16 * dx) +% u32(32 * k), u32.wrap(256 * dy * dy))
      <= 2 *% root {
    root == distance(dx + 2 * k, dy)
  }

  x = dx + 2 * k
  square = 256 * (x * x + dy * dy)
  squares_keep_order(x.abs(), dx.abs() + 2 * lanes)
  prove x.abs() * x.abs() == x * x
  prove 0 <= square < 1 << 32 and x.abs() < 4096
  across = u32.wrap(16 * dx) +% u32(32 * k)
  prove across == if x >= 0 { 16 * x } else { (1 << 32) + 16 * x }
  prove across *% across == 256 * (x * x)
  roots_are_unique(root, distance(x, dy), square)
}

proof fn far_is_far_enough(from: Int, rise: Int, along: Int, gap: Int) {
  require is_gap(from, rise), 0 <= gap < max_gaps
  claim mixed(from, rise, min(max(along, -max_along), max_along) - 4096 * gap)
    == mixed(from, rise, along - 4096 * gap)
}
