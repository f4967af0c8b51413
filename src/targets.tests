import arrays
import random
import ./plain/target as plain

type Narrow = Int where 1 <= it <= 140

test "every pixel has the plain coder's target" (
  width: Narrow,
  tolerance: u8,
  inked: u8,
  seed: u32,
) {
  var rng = random.new(seed)
  colors = List.filled_by(3 * width, _ => arrays.map([0; 3], _ => u8(rng.below(256))))
  ink = colors.map(_ => Rgba {
    color: [u8(rng.below(256)); 3],
    alpha: if rng.below(512) < inked { u8(min(rng.below(300), 255)) } else { 0 },
  })

  targets = of_pixels(colors, ink, width, tolerance)
  tried = colors[0]
  for at, expected in plain.targets(colors, ink, tolerance) {
    (x, y) = (u16(at % width), u16(at / width))
    expect targets.color(x, y) == expected.color and targets.clarity(x, y) == expected.clarity
    expect targets.window(x, y) == expected.window
    expect targets.is_choosy(x, y) == (expected.window != pixel.any_color)
    admitted = targets.admitted_from(Brush.flat(tried), x / lanes, y)
    expect blocks.has_lane(admitted, x) == expected.window.admits(tried)
  }
}
