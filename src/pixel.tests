test blend {
  200, 0, 0     => 200
  200, 10, 255  => 10
  200, 0, 128   => 100
  0, 255, 1     => 1
  255, 255, 100 => 255
}

test allowed_levels {
  100, 0, 0, 2   => (98, 102)
  254, 0, 0, 2   => (252, 255)
  100, 0, 128, 2 => (96, 105)
  100, 0, 254, 0 => (0, 127)
  100, 0, 255, 0 => (0, 255)
}

test "a window admits just the colors that look alike" (
  color: Rgb,
  other: Rgb,
  ink: Rgba,
  tolerance: u8,
) {
  window = Window.of(color, ink, tolerance)
  expect window.admits(color)
  expect window.admits(other) == looks_alike(other, color, ink, tolerance)
}
