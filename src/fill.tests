fn gray_ramp(start: Place, length: Length, levels: [u8]) -> Ramp {
  Ramp(start, length, levels.map(level => [level; 3]))
}

test "a straight gradient blends its stops, and carries on past them" {
  fill = Fill.graded(:down(0), gray_ramp(10, 20, [100, 120, 100]))
  expect [0, 10, 15, 20, 30, 200].map(y => fill.color_at(7, u16(y))[0])
    == [80, 100, 110, 120, 100, 0]

  slanted = Fill.graded(:across(-512), gray_ramp(0, 100, [0, 200]))
  expect slanted.color_at(50, 20) == [80, 80, 80]
}

test "a glow follows the distance from its center" {
  fill = Fill.graded(:round(20, 20), gray_ramp(0, 10, [200, 100]))
  expect fill.color_at(10, 10) == [200, 200, 200]
  expect fill.color_at(13, 14) == [150, 150, 150] and fill.color_at(5, 10) == [150, 150, 150]
}

test "the bytes of each kind, worked by hand" {
  expect Fill.flat([1, 2, 3]).bytes() == [0, 1, 2, 3]
  expect Fill.graded(:down(-1), gray_ramp(2, 3, [7, 9])).bytes() == [9, 1, 4, 6, 7, 7, 7, 9, 9, 9]
  expect Fill.graded(:round(1, 64), gray_ramp(0, 1, [7, 9])).bytes()[..6] == [11, 2, 128, 1, 0, 2]
}

test "any fill reads back, and can be painted anywhere" (
  shape: Shape,
  start: Place,
  length: Length,
  stops: Stops,
  x: u16,
  y: u16,
) {
  fill = each(Fill.flat(stops[0]), Fill.graded(shape, Ramp(start, length, stops)))
  bytes = fill.bytes()
  var input = cursor.new(bytes)
  expect parse(edit input) == fill and input.is_at_end()
  expect fill.color_at(x, y) succeeds
}

test "the most extreme fills don't overflow" {
  levels = List.filled_by(max_stops, i => u8(255 * (i % 2)))
  shape = each(Shape.round(-max_place, -max_place), Shape.down(unit), Shape.across(-unit))
  fill = Fill.graded(shape, gray_ramp(each(-max_place, max_place), 1, levels))
  expect fill.color_at(0xffff, 0xffff)[0] is 0 | 255
}

test "a ramp with one stop or no length is refused" {
  bytes: List<u8> = each([5, 0, 0, 2, 1, 1, 1], [9, 0, 0, 0, 1, 1, 1, 2, 2, 2])
  var input = cursor.new(bytes)
  expect parse(edit input) fails Damaged {}
}
