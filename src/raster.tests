test "gray is spread over the channels, and transparent color shows paper" {
  expect to_rgba([7, 9], :gray_alpha) == [Rgba { color: [7, 7, 7], alpha: 9 }]
  expect to_rgb([7], :gray) == [[7, 7, 7]]
  expect to_rgb([1, 2, 3, 255, 1, 2, 3, 0], :rgb_alpha) == [[1, 2, 3], [255, 255, 255]]
}

test "pixels that are written read back" (colors: List<Rgb>, ink: List<Rgba>) {
  expect to_rgb(from_rgb(colors), :rgb) == colors
  expect to_rgba(from_rgba(ink), :rgb_alpha) == ink
}

test "pixels are solid just if all their alphas are" (colors: List<Rgb>, layout: Layout, at: u8) {
  var bytes = colors.flat_map(color => (color[..] + [pixel.solid]).last_items(layout.channels) + [])
  expect is_solid(bytes, layout)
  if bytes.is_empty() { return }
  bytes[at % bytes.size] = 254
  is_alpha = layout.has_alpha and (at % bytes.size + 1) % layout.channels == 0
  expect is_solid(bytes, layout) == not is_alpha
}
