// Least squares for a broken line with evenly spaced corners, on three values at once.

pub type Triple = [F64; 3]

pub data Point { position: F64, weight: F64, value: Triple }

pub type Curve { start: F64, spacing: F64, pub readonly corners: List<Triple> }

// A slight pull between neighboring corners, which settles a corner that has no points near it.
const stiffness = 1e-6

// The curve with `count` corners, from `start` to `end`, that's nearest to the points.
pub fn fit(points: [Point], start: F64, end: F64, count: Int) -> Curve {
  require count >= 2, start < end

  var curve = Curve {
    start,
    spacing: (end - start) / F64(count - 1),
    corners: List.filled(count, [0.0; 3]),
  }

  // A point pulls on just the two corners beside it, so the equations are tridiagonal.
  var diagonal = List.filled(count, 2.0 * stiffness), beside = List.filled(count, -stiffness)
  diagonal[0] = stiffness
  diagonal[count - 1] = stiffness
  for point in points {
    (gap, share) = curve.locate(point.position)
    (near, far) = (point.weight * (1.0 - share), point.weight * share)
    diagonal[gap] += near * (1.0 - share)
    diagonal[gap + 1] += far * share
    beside[gap] += near * share
    curve.corners[gap] = plus(curve.corners[gap], near, point.value)
    curve.corners[gap + 1] = plus(curve.corners[gap + 1], far, point.value)
  }

  solve_tridiagonal(edit diagonal, beside, edit curve.corners)
  curve
}

// The Thomas algorithm. `values` starts as the right-hand sides, and ends as the solution.
fn solve_tridiagonal(edit diagonal: [F64], beside: [F64], edit values: [Triple]) {
  for row in 1..values.size {
    factor = beside[row - 1] / diagonal[row - 1]
    diagonal[row] -= factor * beside[row - 1]
    values[row] = plus(values[row], -factor, values[row - 1])
  }

  var next = [0.0; 3]
  for row in reverse 0..values.size {
    next = plus([0.0; 3], 1.0 / diagonal[row], plus(values[row], -beside[row], next))
    values[row] = next
  }
}

// The gap between corners that a position is in or nearest to, and how far along that it is.
inline fn Curve.locate(self, position: F64) -> (Int, F64) {
  along = (position - @start) / @spacing
  gap = along.to_int_clamped(0, @corners.size - 2)
  (gap, along - F64(gap))
}

// How far the point's values are above the curve.
pub inline fn Curve.residual(self, point: Point) -> Triple {
  (gap, share) = @locate(point.position)
  plus(plus(point.value, share - 1.0, @corners[gap]), -share, @corners[gap + 1])
}

pub inline fn Curve.slope(self, position: F64) -> Triple {
  (gap, _) = @locate(position)
  plus([0.0; 3], 1.0 / @spacing, plus(@corners[gap + 1], -1.0, @corners[gap]))
}

// The weighted mean of the squared residuals, plus a share of the worst, since a tolerance is a
// limit on the worst.
pub fn Curve.error(self, points: [Point]) -> F64 {
  var total = 0.0, weight = 0.0, worst = 0.0
  for point in points {
    residual = @residual(point)
    squared = point.weight * dot(residual, residual)
    total += squared
    worst = max(worst, squared)
    weight += point.weight
  }

  total / weight + worst / 4.0
}

// The a and b for which the first value is most nearly a times the second plus b times the third,
// plus some curve with `count` corners.
pub fn regress(points: [Point], start: F64, end: F64, count: Int) -> (F64, F64) {
  curve = fit(points, start, end, count)
  var by_second = [0.0; 3], by_third = [0.0; 3]
  for point in points {
    residual = curve.residual(point)
    by_second = plus(by_second, point.weight * residual[1], residual)
    by_third = plus(by_third, point.weight * residual[2], residual)
  }

  // The small ridge gives 0 for a value that never varies.
  ridge = 1e-9 * (by_second[1] + by_third[2]) + 1e-12
  (second, both, third) = (by_second[1] + ridge, by_second[2], by_third[2] + ridge)
  determinant = second * third - both * both
  (
    (by_second[0] * third - by_third[0] * both) / determinant,
    (by_third[0] * second - by_second[0] * both) / determinant,
  )
}

pub inline fn plus(base: Triple, times: F64, added: Triple) -> Triple {
  [base[0] + times * added[0], base[1] + times * added[1], base[2] + times * added[2]]
}

pub inline fn dot(first: Triple, second: Triple) -> F64 {
  first[0] * second[0] + first[1] * second[1] + first[2] * second[2]
}
