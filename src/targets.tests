import random
import ./plain/target as plain

type Narrow = Int where 1 <= it <= 140

// For a picture that's given a pixel at a time.
pub fn of_pixels(colors: [Rgb], ink: [Rgba], width: Width, tolerance: u8) -> Targets {
  Targets(raster.from_rgb(colors), raster.from_rgba(ink), width, tolerance)
}

fn any_color(edit rng: random.Rng) -> Rgb {
  [u8(rng.below(256)), u8(rng.below(256)), u8(rng.below(256))]
}

test "every pixel has the plain coder's target" (
  width: Narrow,
  tolerance: u8,
  inked: u8,
  seed: u32,
) {
  var rng = random.new(seed)
  colors = List.filled_by(3 * width, _ => any_color(edit rng))
  ink = colors.map(_ => Rgba {
    color: [u8(rng.below(256)); 3],
    alpha: if rng.below(512) < inked { u8(min(rng.below(300), 255)) } else { 0 },
  })

  targets = of_pixels(colors, ink, width, tolerance)
  tried = colors[0]
  for at, expected in plain.targets(colors, ink, tolerance) {
    (x, y) = (u16(at % width), u16(at / width))
    expect targets.color(x, y) == expected.color
    expect targets.window(x, y) == expected.window
    expect targets.is_choosy(x, y) == (expected.window != pixel.any_color)
    if targets.is_choosy(x, y) { expect targets.clarity(x, y) == expected.clarity }
    refusals = targets.refusals_of(Brush.flat(tried), x / lanes, y, blocks.all_lanes)
    expect has_lane(refusals, x) != expected.window.admits(tried)
    expect targets.admits(tried, x, y) == expected.window.admits(tried)
  }

  left = rng.below(width)
  span = Span { y: 1, left: u16(left), right: u16(left + 1 + rng.below(width - left)) }
  var shared = pixel.any_color
  for x in span.left..span.right { shared = shared.overlap(targets.window(x, span.y)) }
  expect targets.shared_window([span]) == shared
}

test "colors under solid ink leave no trace" (width: Narrow, tolerance: u8, seed: u32) {
  var rng = random.new(seed)
  colors = List.filled_by(3 * width, _ => any_color(edit rng))
  ink = colors.map(_ => Rgba { color: [9; 3], alpha: [u8(0), 100, 255][rng.below(3)] })
  scribbled = List.filled_by(colors.size, at => {
    if ink[at].alpha == 255 { [u8(rng.below(256)); 3] } else { colors[at] }
  })

  expect of_pixels(scribbled, ink, width, tolerance) == of_pixels(colors, ink, width, tolerance)
}
