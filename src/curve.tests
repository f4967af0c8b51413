// Points at 0 to 20, with corners from 0 to `end`.
fn placed(end: F64, corners: Corners) -> Points {
  var points = Points { count: 21, weights: [1.0; capacity] }
  for i in 0..points.count { points.positions[i] = F64(i) }
  expect points.extent() == (0.0, 20.0)
  points.place(0.0, end, corners)
  points
}

fn values(value_at: fn(F64) -> Values) -> [Values; capacity] {
  var all = [[0.0; 4]; capacity]
  for i, edit value in all { value = value_at(F64(i)) }
  all
}

fn is_near(first: F64, second: F64) -> Bool { (first - second).abs() < 0.001 }

test "a broken line is found exactly" {
  tent = values(at => [(at - 10.0).abs(), 7.0, 2.0 * at, 0.0])
  (points, coarse) = (placed(20.0, 3), placed(20.0, 2))
  curve = points.fit(tent)
  expect is_near(points.error(tent, curve), 0.0) and coarse.error(tent, coarse.fit(tent)) > 9.0
  expect is_near(curve[1][0], 0.0) and is_near(curve[2][2], 40.0)
}

test "corners with no points near them follow their neighbors" {
  curve = placed(100.0, 9).fit(values(_ => [5.0; 4]))
  expect curve[..9].all(corner => is_near(corner[0], 5.0))
}

test "regression sees past the curve" {
  points = placed(20.0, 3)
  (a, b) = points.regress(values(at => [
    (at - 10.0).abs() + 3.0 * at.sin() - 2.0 * at.cos(),
    at.sin(),
    at.cos(),
    0.0,
  ]))
  expect is_near(a, 3.0) and is_near(b, -2.0)
  expect points.regress(values(at => [at.sin(), 0.0, 0.0, 0.0])) == (0.0, 0.0)
}

test "a step finds how far the positions are off, on either slope" {
  var moved = values(at => {
    [
      (at + 0.0005 * at.sin() - 10.0).abs() + 0.0005 * (at - 10.0).sign() * 2.0 * at.cos(),
      at.sin(),
      at.cos(),
      0.0,
    ]
  })

  moved[10] = [0.0; 4]
  (a, b) = placed(20.0, 3).step(edit moved)
  expect is_near(1000.0 * a, 0.5) and is_near(1000.0 * b, 1.0)
}
