// Guesses graded fills from a sample of a region's pixels. Nothing here is trusted: whether a fill
// passes is always tested on the pixels themselves.
import cpu/simd512
import ./curve { Corners, Points, Values, capacity, dot, group, plus }
import ./fill { Fill, Lean, Length, Place, Ramp, Shape, unit }
import ./samples { Samples }

// The samples as floats, with a lane for each. Their colors are also reduced to one number each, a
// shade, so that a shape can be fitted to them before any ramp is.
pub type Fitter {
  xs: [F64; capacity] = [0.0; capacity],
  ys: [F64; capacity] = [0.0; capacity],
  shades: [F64; capacity] = [0.0; capacity],
  colors: [Values; capacity] = [[0.0; 4]; capacity],

  // What the latest fit was made from.
  points: Points = Points(),
  values: [Values; capacity] = [[0.0; 4]; capacity],
}

pub fn Fitter.new() -> Fitter { Fitter {} }

// A shade measures a color along the line through the two that differ most. Returns false if the
// samples have only one color, and then only `graded` can be called.
pub simd fn Fitter.load(edit self, sampled: Samples) -> Bool {
  count = sampled.count
  @points.count = count
  for i in 0..count {
    (@xs[i], @ys[i]) = (F64(sampled.xs[i]), F64(sampled.ys[i]))
    @points.weights[i] = sampled.weights[i]
    @colors[i] = samples.values_of(sampled.colors[i])
  }

  mean = sampled.mean_color()
  one_end = @farthest_from(mean)
  axis = plus(@farthest_from(one_end), -1.0, one_end)
  length = dot(axis, axis).sqrt()
  for i in 0..count {
    @shades[i] = dot(plus(@colors[i], -1.0, mean), axis) / length
  }

  for i in count..count.round_up(group) {
    (@xs[i], @ys[i], @shades[i]) = (@xs[0], @ys[0], @shades[0])
  }

  length != 0.0
}

inline fn Fitter.farthest_from(self, color: Values) -> Values {
  var farthest = 0, most = -1.0
  for i in 0..@points.count {
    difference = plus(@colors[i], -1.0, color)
    distance = @points.weights[i] * dot(difference, difference)
    if distance > most { (farthest, most) = (i, distance) }
  }

  @colors[farthest]
}

// Gives each point its position along the shape, in pixels, and returns the lowest and the highest.
// These are exactly those of `Shape.position`.
simd fn Fitter.project(edit self, shape: Shape) -> (F64, F64) {
  simd512.enable()
  if shape is :round(center_x, center_y) {
    for at in 0..@points.count by group {
      for k in 0..group {
        (dx, dy) = (2.0 * @xs[at + k] - F64(center_x), 2.0 * @ys[at + k] - F64(center_y))
        @points.positions[at + k] = ((dx * dx + dy * dy) * 256.0).sqrt().floor() * (1.0 / 32.0)
      }
    }
  } else {
    (across, down) = (F64(shape.position(1, 0)) / F64(unit), F64(shape.position(0, 1)) / F64(unit))
    for at in 0..@points.count by group {
      for k in 0..group {
        @points.positions[at + k] = across * @xs[at + k] + down * @ys[at + k]
      }
    }
  }

  @points.extent()
}

// The counts of stops that are tried for a ramp.
pub const stop_counts: [Corners; 5] = [2, 3, 5, 9, 17]

// Rounding a smooth picture to whole levels leaves about this much error. A ramp that's as close
// as that can't be improved, and more stops would only follow the steps.
const rounding_error = 0.55

// A ramp with this many stops along the shape.
pub fn Fitter.graded(edit self, shape: Shape, stop_count: Corners) -> Fill? {
  (start, length) = try @stretch(shape)
  :graded(shape, ramp(start, length, try @stops(start, length, stop_count), stop_count))
}

// A ramp along the shape, with as many stops as the samples call for, and its error.
pub fn Fitter.best_graded(edit self, shape: Shape) -> (Fill, F64)? {
  (start, length) = try @stretch(shape)
  var best = try @stops(start, length, stop_counts[0]), best_count = stop_counts[0]
  var least = @points.error(@colors, best)
  for stop_count in stop_counts[1..] {
    if least <= rounding_error { break }
    finer = @stops(start, length, stop_count) else break
    error = @points.error(@colors, finer)
    if error < 0.7 * least { (best, best_count, least) = (finer, stop_count, error) }
  }

  (:graded(shape, ramp(start, length, best, best_count)), least)
}

// Where a ramp along the shape starts, and how long it is.
fn Fitter.stretch(edit self, shape: Shape) -> (Place, Length)? {
  (low, high) = @project(shape)
  start = try Place.of(try low.floor().to_int())
  (start, try Length.of(try high.ceil().to_int() - start))
}

fn Fitter.stops(edit self, start: Place, length: Length, stop_count: Corners) -> curve.Curve? {
  if stop_count > 2 and stop_count > min(length, @points.count / 6) { return none }
  @points.place(F64(start), F64(start + length), stop_count)
  @points.fit(@colors)
}

fn ramp(start: Place, length: Length, stops: curve.Curve, stop_count: Corners) -> Ramp {
  Ramp(start, length, stops[..stop_count].map(stop => samples.to_rgb(stop)))
}

// Regresses the first of the values on the other two, as `Points.regress` does.
fn Fitter.regress(edit self, corners: Corners) -> (F64, F64) {
  (low, high) = @points.extent()
  @points.place(low, high + 1e-3, corners)
  @points.regress(@values)
}

// The direction of a straight gradient: that of the nearest plane, corrected for a bent ramp.
pub simd fn Fitter.straight(edit self) -> Shape? {
  @points.positions[..@points.count.round_up(group)].fill(0.0)
  for i in 0..@points.count { @values[i] = [@shades[i], @xs[i], @ys[i], 0.0] }
  (across, down) = @regress(2)
  @refined(try heading(across, down))
}

fn heading(across: F64, down: F64) -> Shape? {
  if down.abs() >= across.abs() {
    :down(try lean(across / down))
  } else {
    :across(try lean(down / across))
  }
}

fn lean(ratio: F64) -> Lean? { Lean.of(try (ratio * F64(unit)).round().to_int()) }

const max_refinements = 4

// Improves a shape by the Gauss-Newton method, until it stops moving.
pub fn Fitter.refined(edit self, first: Shape) -> Shape {
  var shape = first
  for _ in 0..max_refinements {
    next = @nudged(shape) else break
    if next == shape { break }
    shape = next
  }

  shape
}

simd fn Fitter.nudged(edit self, shape: Shape) -> Shape? {
  simd512.enable()
  (low, high) = @project(shape)
  if low == high { return none }
  @points.place(low, high, (@points.count / 20).clamp(2, 9))
  for at in 0..@points.count by group {
    (firsts, seconds) = @sensitivities(shape, at)
    for k in 0..group {
      @values[at + k][0] = @shades[at + k]
      @values[at + k][1] = firsts[k]
      @values[at + k][2] = seconds[k]
      @values[at + k][3] = 0.0
    }
  }

  (first, second) = @points.step(edit @values)
  match shape {
    :down(old_lean) => heading(F64(old_lean) / F64(unit) + first, 1.0)
    :across(old_lean) => heading(1.0, F64(old_lean) / F64(unit) + first)
    :round(x, y) => centered(F64(x) / 2.0 + first, F64(y) / 2.0 + second)
  }
}

// How fast a group's positions move with the shape's lean, or with its center's x and y.
inline fn Fitter.sensitivities(self, shape: Shape, at: Int) -> ([F64; group], [F64; group]) {
  var firsts = [0.0; group], seconds = [0.0; group]
  match shape {
    :down(_) => for k in 0..group { firsts[k] = @xs[at + k] }
    :across(_) => for k in 0..group { firsts[k] = @ys[at + k] }
    :round(x, y) => for k in 0..group {
      radius = max(@points.positions[at + k], 1.0)
      firsts[k] = (F64(x) / 2.0 - @xs[at + k]) / radius
      seconds[k] = (F64(y) / 2.0 - @ys[at + k]) / radius
    }
  }

  (firsts, seconds)
}

// The center of a glow. Pixels of one shade lie on a circle, so x² + y² is 2x times the center's x,
// plus 2y times its y, plus something that depends only on the shade.
pub simd fn Fitter.round(edit self) -> Shape? {
  count = @points.count
  (origin_x, origin_y) = (@xs[count / 2], @ys[count / 2])
  @points.positions[..count.round_up(group)].copy_from(@shades[..count.round_up(group)])
  for i in 0..count {
    (dx, dy) = (@xs[i] - origin_x, @ys[i] - origin_y)
    @values[i] = [dx * dx + dy * dy, 2.0 * dx, 2.0 * dy, 0.0]
  }

  (x, y) = @regress((count / 20).clamp(2, 5))
  @refined(try centered(origin_x + x, origin_y + y))
}

fn centered(x: F64, y: F64) -> Shape? { :round(try half_pixels(x), try half_pixels(y)) }

fn half_pixels(pixels: F64) -> Place? { Place.of(try (2.0 * pixels).round().to_int()) }
