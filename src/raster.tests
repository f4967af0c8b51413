test "gray is spread over the channels, and transparent color shows paper" {
  expect to_rgba([7, 9], :gray_alpha) == [Rgba { color: [7, 7, 7], alpha: 9 }]
  expect to_rgb([7], :gray) == [[7, 7, 7]]
  expect to_rgb([1, 2, 3, 255, 1, 2, 3, 0], :rgb_alpha) == [[1, 2, 3], [255, 255, 255]]
}

test "pixels that are written read back" (colors: List<Rgb>, ink: List<Rgba>) {
  expect to_rgb(from_rgb(colors), :rgb) == colors
  expect to_rgba(from_rgba(ink), :rgb_alpha) == ink
}
