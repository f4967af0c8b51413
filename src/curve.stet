// Least squares for a broken line with evenly spaced corners, on three values at once.
//
// Every sum is taken in the order of the points. Another order would round differently, and now and
// then that would change a fill.
import cpu/simd512

// The fourth is only there to fill a vector.
pub type Values = [F64; 4]

// The lists that have a lane for each point are worked on this many at a time.
pub const group = 8
pub const capacity = 25 * group
pub type Count = Int where 0 <= it <= capacity - 2

const max_corners = 17
pub type Corners = Int where 2 <= it <= max_corners
type Gap = u8 where it <= max_corners - 2

// The caller fills in the first three, and then calls `place`. The rest of the last group of
// positions has to repeat some of those before it.
pub type Points {
  pub count: Count = 0,
  pub positions: [F64; capacity] = [0.0; capacity],
  pub weights: [F64; capacity] = [0.0; capacity],
  corners: Corners = 2,
  spacing: F64 = 1.0,

  // The gap between corners that each point is in or nearest to, and how far along that it is.
  gaps: [Gap; capacity] = [0; capacity],
  shares: [F64; capacity] = [0.0; capacity],

  // How hard each point pulls on the corners before and after it.
  nears: [F64; capacity] = [0.0; capacity],
  fars: [F64; capacity] = [0.0; capacity],
}

pub fn Points.new() -> Points { Points {} }

pub type Curve = [Values; max_corners]

// The lowest and highest positions.
pub simd fn Points.extent(self) -> (F64, F64) {
  simd512.enable()
  var lows = [@positions[0]; group], highs = [@positions[0]; group]
  for at in 0..@count by group {
    for k in 0..group {
      position = @positions[at + k]
      lows[k] = if position < lows[k] { position } else { lows[k] }
      highs[k] = if position > highs[k] { position } else { highs[k] }
    }
  }

  var low = lows[0], high = highs[0]
  for k in 1..group {
    low = if lows[k] < low { lows[k] } else { low }
    high = if highs[k] > high { highs[k] } else { high }
  }

  (low, high)
}

// Lays out the corners from `start` to `end`, for the fits that follow.
pub simd fn Points.place(edit self, start: F64, end: F64, corners: Corners) {
  require start < end

  simd512.enable()
  (@corners, @spacing) = (corners, (end - start) / F64(corners - 1))
  for at in 0..@count by group {
    for k in 0..group {
      along = (@positions[at + k] - start) / @spacing
      gap = along.to_int_clamped(0, corners - 2)
      share = along - F64(gap)
      (@gaps[at + k], @shares[at + k]) = (u8(gap), share)
      (@nears[at + k], @fars[at + k]) = (@weights[at + k] * (1.0 - share), @weights[at + k] * share)
    }
  }
}

// A slight pull between neighboring corners, which settles a corner that has no points near it.
const stiffness = 1e-6

// A point pulls on just the two corners beside it, so the equations are tridiagonal. Their
// left-hand sides don't depend on the points' values.
data Equations { diagonal: [F64; max_corners], beside: [F64; max_corners] }

inline fn Equations.new(corners: Corners) -> Equations {
  var diagonal = [2.0 * stiffness; max_corners]
  diagonal[0] = stiffness
  diagonal[corners - 1] = stiffness
  Equations { diagonal, beside: [-stiffness; max_corners] }
}

inline fn Points.weigh(self, i: Int, gap: Gap, edit equations: Equations) {
  (share, near, far) = (@shares[i], @nears[i], @fars[i])
  equations.diagonal[gap] += near * (1.0 - share)
  equations.diagonal[gap + 1] += far * share
  equations.beside[gap] += near * share
}

inline fn Points.pull(self, i: Int, gap: Gap, value: Values, edit curve: Curve) {
  curve[gap] = plus(curve[gap], @nears[i], value)
  curve[gap + 1] = plus(curve[gap + 1], @fars[i], value)
}

// The Thomas algorithm. `curve` starts as the right-hand sides, and ends as the solution.
inline fn Equations.solve(self, corners: Corners, edit curve: Curve) {
  var diagonal = copy @diagonal
  for row in 1..corners {
    factor = @beside[row - 1] / diagonal[row - 1]
    diagonal[row] -= factor * @beside[row - 1]
    curve[row] = plus(curve[row], -factor, curve[row - 1])
  }

  var next = [0.0; 4]
  for row in reverse 0..corners {
    next = plus([0.0; 4], 1.0 / diagonal[row], plus(curve[row], -@beside[row], next))
    curve[row] = next
  }
}

// The curve that's nearest to the points, which have these values.
pub simd fn Points.fit(self, values: [Values; capacity]) -> Curve {
  var equations = Equations(@corners), curve = [[0.0; 4]; max_corners]
  if @corners == 2 {
    // With the gap known, the sums stay in registers.
    for i in 0..@count {
      @weigh(i, 0, edit equations)
      @pull(i, 0, values[i], edit curve)
    }
  } else {
    for i in 0..@count {
      @weigh(i, @gaps[i], edit equations)
      @pull(i, @gaps[i], values[i], edit curve)
    }
  }

  equations.solve(@corners, edit curve)
  curve
}

// A step of the Gauss-Newton method, for positions that depend on two numbers. Each point's values
// are a level, and how fast its position moves with each number. Returns how far to change the
// numbers so that a curve fits the levels better.
pub simd fn Points.step(self, edit values: [Values; capacity]) -> (F64, F64) {
  var equations = Equations(@corners), sums = [0.0; max_corners]
  for i in 0..@count {
    gap = @gaps[i]
    @weigh(i, gap, edit equations)
    sums[gap] += @nears[i] * values[i][0]
    sums[gap + 1] += @fars[i] * values[i][0]
  }

  var profile = [[0.0; 4]; max_corners], factors = [[0.0; 4]; max_corners]
  for row in 0..@corners { profile[row] = [sums[row]; 4] }
  equations.solve(@corners, edit profile)
  for gap in 0..@corners - 1 {
    // Adding 0.0 turns -0.0 into 0.0, so that the slope has the same bits as the plain coder's.
    slope = 0.0 + (1.0 / @spacing) * (profile[gap + 1][0] - profile[gap][0])
    factors[gap] = [1.0, slope, slope, 0.0]
  }

  // The values become how each level would change with each of the two numbers.
  var curve = [[0.0; 4]; max_corners]
  for i in 0..@count {
    gap = @gaps[i]
    for k in 0..4 { values[i][k] *= factors[gap][k] }
    @pull(i, gap, values[i], edit curve)
  }

  equations.solve(@corners, edit curve)
  @regress_around(values, curve)
}

// How far a point's values are above the curve.
inline fn Points.residual(self, i: Int, value: Values, curve: Curve) -> Values {
  (gap, share) = (@gaps[i], @shares[i])
  plus(plus(value, share - 1.0, curve[gap]), -share, curve[gap + 1])
}

// The weighted mean of the squared residuals, plus a share of the worst, since a tolerance is a
// limit on the worst.
pub simd fn Points.error(self, values: [Values; capacity], curve: Curve) -> F64 {
  var total = 0.0, weight = 0.0, worst = 0.0
  for i in 0..@count {
    residual = @residual(i, values[i], curve)
    squared = @weights[i] * dot(residual, residual)
    total += squared
    worst = if squared > worst { squared } else { worst }
    weight += @weights[i]
  }

  total / weight + worst / 4.0
}

// The a and b for which the first value is most nearly a times the second plus b times the third,
// plus some curve.
pub simd fn Points.regress(self, values: [Values; capacity]) -> (F64, F64) {
  @regress_around(values, @fit(values))
}

inline fn Points.regress_around(self, values: [Values; capacity], curve: Curve) -> (F64, F64) {
  var by_second = [0.0; 4], by_third = [0.0; 4]
  for i in 0..@count {
    residual = @residual(i, values[i], curve)
    by_second = plus(by_second, @weights[i] * residual[1], residual)
    by_third = plus(by_third, @weights[i] * residual[2], residual)
  }

  // The small ridge gives 0 for a value that never varies.
  ridge = 1e-9 * (by_second[1] + by_third[2]) + 1e-12
  (second, both, third) = (by_second[1] + ridge, by_second[2], by_third[2] + ridge)
  determinant = second * third - both * both
  (
    (by_second[0] * third - by_third[0] * both) / determinant,
    (by_third[0] * second - by_second[0] * both) / determinant,
  )
}

pub inline fn plus(base: Values, times: F64, added: Values) -> Values {
  var sum = [0.0; 4]
  for k in 0..4 { sum[k] = base[k] + times * added[k] }
  sum
}

pub inline fn dot(first: Values, second: Values) -> F64 {
  first[0] * second[0] + first[1] * second[1] + first[2] * second[2]
}
