fn points(value_at: fn(F64) -> Triple) -> List<Point> {
  List.filled_by(21, i => Point { position: F64(i), weight: 1.0, value: value_at(F64(i)) })
}

fn is_near(first: F64, second: F64) -> Bool { (first - second).abs() < 0.001 }

test "a broken line is found exactly" {
  tent = points(at => [(at - 10.0).abs(), 7.0, 2.0 * at])
  curve = fit(tent, 0.0, 20.0, 3)
  expect is_near(curve.error(tent), 0.0) and fit(tent, 0.0, 20.0, 2).error(tent) > 9.0
  expect is_near(curve.corners[1][0], 0.0) and is_near(curve.corners[2][2], 40.0)
  expect is_near(curve.slope(3.0)[0], -1.0) and is_near(curve.slope(99.0)[0], 1.0)
}

test "corners with no points near them follow their neighbors" {
  curve = fit(points(_ => [5.0; 3]), 0.0, 100.0, 9)
  expect curve.corners.all(corner => is_near(corner[0], 5.0))
}

test "regression sees past the curve" {
  (a, b) = regress(
    points(at => [(at - 10.0).abs() + 3.0 * at.sin() - 2.0 * at.cos(), at.sin(), at.cos()]),
    0.0,
    20.0,
    3,
  )
  expect is_near(a, 3.0) and is_near(b, -2.0)
  expect regress(points(at => [at.sin(), 0.0, 0.0]), 0.0, 20.0, 3) == (0.0, 0.0)
}
