// Guesses fills from a sample of a region's pixels. Nothing here is trusted: whether a fill passes
// is always tested on the pixels themselves.
import ./borders { Span }
import ./curve { Point, Triple, dot, plus }
import ../fill { Fill, Lean, Length, Place, Ramp, Shape }
import ../pixel { Rgb, Window }
import ./target { Target }

const max_samples = 192

pub data Sample { x: u16, y: u16, color: Triple, window: Window, weight: F64 }

pub fn Sample.admits(self, fill: Fill) -> Bool { @window.admits(fill.color_at(@x, @y)) }

// Spreads up to `max_samples` evenly over the spans, none of whose pixels may be hidden.
pub fn samples(spans: [Span], targets: [Target], width: Int) -> List<Sample> {
  stride = max(spans.sum(span => span.size()).ceil_div(max_samples), 1)
  var found = List<Sample>(), passed = 0, next = 0
  for span in spans {
    while next < passed + span.size() {
      x = span.left + next - passed
      found.push(sample_at(u16(x), span.y, targets[span.y * width + x]))

      // Stepping by the golden ratio within each stride keeps the samples from lining up.
      next = found.size * stride + (found.size * 40_503 % 65_536) * stride / 65_536
    }

    passed += span.size()
  }

  found
}

// Samples for fitting a region's fill again. An even spread would miss the core of a glow and the
// far corners, so these include the two pixels that are at the very ends of its ramp.
pub fn samples_along(fill: Fill, spans: [Span], targets: [Target], width: Int) -> List<Sample> {
  var found = samples(spans, targets, width)
  :graded(shape, _) = fill else return found

  var first = (Int.max_value(), u16(0), u16(0)), last = (Int.min_value(), u16(0), u16(0))
  for span in spans {
    middle = if shape is :round(center_x, _) { center_x / 2 } else { Int(span.left) }
    for x in [span.left, span.right - 1, u16(middle.clamp(span.left, span.right - 1))] {
      position = shape.position(x, span.y)
      if position < first.0 { first = (position, x, span.y) }
      if position > last.0 { last = (position, x, span.y) }
    }
  }

  for (_, x, y) in [first, last] { found.push(sample_at(x, y, targets[y * width + x])) }
  found
}

// A color counts for less the more that ink covers it.
fn sample_at(x: u16, y: u16, target: Target) -> Sample {
  require target.clarity > 0

  color = [F64(target.color[0]), F64(target.color[1]), F64(target.color[2])]
  Sample { x, y, color, window: target.window, weight: (F64(target.clarity) / 255.0).powi(2) }
}

fn mean_color(samples: [Sample]) -> Triple {
  var total = [0.0; 3], weight = 0.0
  for sample in samples {
    total = plus(total, sample.weight, sample.color)
    weight += sample.weight
  }

  plus([0.0; 3], 1.0 / weight, total)
}

fn to_rgb(color: Triple) -> Rgb { [to_level(color[0]), to_level(color[1]), to_level(color[2])] }

fn to_level(level: F64) -> u8 { u8((level + 0.5).to_int_clamped(0, 255)) }

pub fn typical_color(samples: [Sample]) -> Rgb { to_rgb(mean_color(samples)) }

// The color nearest to the samples' mean that they all admit, if there is one.
pub fn flat(samples: [Sample]) -> Rgb? {
  var shared = pixel.any_color
  for sample in samples { shared = shared.overlap(sample.window) }
  shared.nearest(typical_color(samples))
}

// The counts of stops that are tried for a ramp.
pub const stop_counts = [2, 3, 5, 9, 17]

// Rounding a smooth picture to whole levels leaves about this much error. A ramp that's as close
// as that can't be improved, and more stops would only follow the steps.
const rounding_error = 0.55

// A ramp with this many stops along the shape, and its error.
pub fn graded(samples: [Sample], shape: Shape, stop_count: Int) -> (Fill, F64)? {
  points = samples.map(sample => Point {
    position: sample.position(shape),
    weight: sample.weight,
    value: sample.color,
  })

  (low, high) = extent(points)
  start = try Place.of(try low.floor().to_int())
  length = try Length.of(try high.ceil().to_int() - start)
  if stop_count > 2 and stop_count > min(length, samples.size / 6) { return none }

  found = curve.fit(points, F64(start), F64(start + length), stop_count)
  ramp = Ramp(start, length, found.corners.map(corner => to_rgb(corner)))
  (:graded(shape, ramp), found.error(points))
}

// A ramp along the shape, with as many stops as the samples call for, and its error.
pub fn best_graded(samples: [Sample], shape: Shape) -> (Fill, F64)? {
  var best = try graded(samples, shape, stop_counts[0])
  for stop_count in stop_counts[1..] {
    if best.1 <= rounding_error { break }
    finer = graded(samples, shape, stop_count) else break
    if finer.1 < 0.7 * best.1 { best = finer }
  }

  best
}

fn Sample.position(self, shape: Shape) -> F64 { F64(shape.position(@x, @y)) / F64(fill.unit) }

fn extent(points: [Point]) -> (F64, F64) {
  var low = points[0].position, high = low
  for point in points {
    (low, high) = (min(low, point.position), max(high, point.position))
  }

  (low, high)
}

// Samples whose colors are reduced to one number each, a shade, so that a shape can be fitted to
// them before any ramp is.
pub type Shading { samples: [Sample], shades: List<F64> }

// A shade measures a color along the line through the two that differ most. Returns none if the
// samples have only one color.
pub fn shading(samples: [Sample]) -> Shading? {
  mean = mean_color(samples)
  one_end = farthest_from(mean, samples)
  axis = plus(farthest_from(one_end, samples), -1.0, one_end)
  length = dot(axis, axis).sqrt()
  if length == 0.0 { return none }
  Shading {
    samples,
    shades: samples.map(sample => dot(plus(sample.color, -1.0, mean), axis) / length),
  }
}

fn farthest_from(color: Triple, samples: [Sample]) -> Triple {
  farthest = samples.max_by(sample => {
    difference = plus(sample.color, -1.0, color)
    sample.weight * dot(difference, difference)
  }) else panic("a region has pixels")

  farthest.color
}

// Regresses the first of the values on the other two, as `curve.regress` does.
fn Shading.regress(self, corners: Int, point_of: fn(Sample, F64) -> (F64, Triple)) -> (F64, F64) {
  points = @points(point_of)
  (low, high) = extent(points)
  curve.regress(points, low, high + 1e-3, corners)
}

fn Shading.points(self, point_of: fn(Sample, F64) -> (F64, Triple)) -> List<Point> {
  List.filled_by(@samples.size, index => {
    (position, value) = point_of(@samples[index], @shades[index])
    Point { position, weight: @samples[index].weight, value }
  })
}

// The direction of a straight gradient: that of the nearest plane, corrected for a bent ramp.
pub fn Shading.straight(self) -> Shape? {
  (across, down) = @regress(2, (sample, shade) => (0.0, [shade, F64(sample.x), F64(sample.y)]))
  @refined(try heading(across, down))
}

fn heading(across: F64, down: F64) -> Shape? {
  if down.abs() >= across.abs() {
    :down(try lean(across / down))
  } else {
    :across(try lean(down / across))
  }
}

fn lean(ratio: F64) -> Lean? { Lean.of(try (ratio * F64(fill.unit)).round().to_int()) }

const max_refinements = 4

// Improves a shape by the Gauss-Newton method, until it stops moving.
pub fn Shading.refined(self, first: Shape) -> Shape {
  var shape = first
  for _ in 0..max_refinements {
    next = @nudged(shape) else break
    if next == shape { break }
    shape = next
  }

  shape
}

fn Shading.nudged(self, shape: Shape) -> Shape? {
  corners = (@samples.size / 20).clamp(2, 9)
  var points = @points((sample, shade) => (sample.position(shape), [shade, 0.0, 0.0]))
  (low, high) = extent(points)
  if low == high { return none }
  profile = curve.fit(points, low, high, corners)

  // This says how each shade would change with each of the shape's numbers.
  for index, edit point in points {
    slope = profile.slope(point.position)[0]
    (first, second) = sensitivity(shape, @samples[index], point.position)
    point.value = [point.value[0], slope * first, slope * second]
  }

  (first, second) = curve.regress(points, low, high, corners)
  match shape {
    :down(old_lean) => heading(F64(old_lean) / F64(fill.unit) + first, 1.0)
    :across(old_lean) => heading(1.0, F64(old_lean) / F64(fill.unit) + first)
    :round(x, y) => centered(F64(x) / 2.0 + first, F64(y) / 2.0 + second)
  }
}

// How fast a sample's position moves with the shape's lean, or with its center's x and y.
fn sensitivity(shape: Shape, sample: Sample, position: F64) -> (F64, F64) {
  match shape {
    :down(_) => (F64(sample.x), 0.0)
    :across(_) => (F64(sample.y), 0.0)
    :round(x, y) => {
      radius = max(position, 1.0)
      ((F64(x) / 2.0 - F64(sample.x)) / radius, (F64(y) / 2.0 - F64(sample.y)) / radius)
    }
  }
}

// The center of a glow. Pixels of one shade lie on a circle, so x² + y² is 2x times the center's x,
// plus 2y times its y, plus something that depends only on the shade.
pub fn Shading.round(self) -> Shape? {
  origin = @samples[@samples.size / 2]
  (x, y) = @regress((@samples.size / 20).clamp(2, 5), (sample, shade) => {
    (dx, dy) = (F64(sample.x) - F64(origin.x), F64(sample.y) - F64(origin.y))
    (shade, [dx * dx + dy * dy, 2.0 * dx, 2.0 * dy])
  })

  @refined(try centered(F64(origin.x) + x, F64(origin.y) + y))
}

fn centered(x: F64, y: F64) -> Shape? { :round(try half_pixels(x), try half_pixels(y)) }

fn half_pixels(pixels: F64) -> Place? { Place.of(try (2.0 * pixels).round().to_int()) }
