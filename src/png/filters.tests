// The PNG standard's definition of a filtered row, without its first byte.
pub fn plainly_filtered(filter: Int, row: [u8], above: [u8], step: Int) -> List<u8> {
  List.filled_by(row.size, at => {
    (a, b, c) = (Int(row.get(at - step) else 0), Int(above[at]), Int(above.get(at - step) else 0))
    paeth = [a, b, c].min_by(level => (a + b - c - level).abs()) else panic("there are three")
    u8.wrap(row[at] - [0, a, b, (a + b) / 2, paeth][filter])
  })
}

test "each filter is applied and undone as the standard defines it" (
  pairs: List<(u8, u8)>,
  step: Step,
) {
  (row, above) = (pairs.map(pair => pair.0) + [9; 4], pairs.map(pair => pair.1) + [200; 4])
  for filter in Filter.all {
    var bytes = List.filled(row.size, u8(0))
    filter.apply(row, above, step, edit bytes)
    expect bytes == plainly_filtered(Int(filter), row, above, step)
    filter.undo(edit bytes, above, step)
    expect bytes == row
  }
}

test "a tie goes to the left, and then to above" {
  expect nearest_to_slope(0, 3, 2) == 0
  expect nearest_to_slope(3, 0, 2) == 0
}
