// Pixels, how ink is laid over color, and which colors can stand in for the artist's.

pub type Rgb = [u8; 3]

// The color isn't multiplied by the alpha. An alpha of 255 hides what's beneath.
pub data Rgba { color: Rgb, alpha: u8 }

pub const paper: Rgb = [255, 255, 255]
pub const solid: u8 = 255

// One channel of the finished page, rounded to the nearest level.
pub inline fn blend(under: u8, over: u8, alpha: u8) -> u8 {
  claim (255 * Int(result) - (Int(over) * alpha + Int(under) * (255 - alpha))).abs() <= 127
  claim if alpha == 0 { result == under }
  claim if alpha == solid { result == over }

  u8((u16(over) * alpha + u16(under) * (255 - alpha) + 127) / 255)
}

pub inline fn composite(under: Rgb, ink: Rgba) -> Rgb {
  [
    blend(under[0], ink.color[0], ink.alpha),
    blend(under[1], ink.color[1], ink.alpha),
    blend(under[2], ink.color[2], ink.alpha),
  ]
}

// The lowest and highest levels that look like `level` through this ink. The more the ink covers,
// the further apart they are.
pub inline fn allowed_levels(level: u8, over: u8, alpha: u8, tolerance: u8) -> (u8, u8) {
  claim every other: u8 {
    (result.0 <= other <= result.1)
      == ((Int(blend(other, over, alpha)) - blend(level, over, alpha)).abs() <= tolerance)
  }

  if alpha == solid { return (0, 255) }
  if alpha == 0 {
    return (u8(max(Int(level) - tolerance, 0)), u8(min(Int(level) + tolerance, 255)))
  }

  // This solves `blend` for the level beneath.
  shown = Int(blend(level, over, alpha))
  from_ink = Int(over) * alpha + 127
  clarity = 255 - Int(alpha)
  least = 255 * (shown - tolerance) - from_ink
  most = 255 * (shown + tolerance) + 254 - from_ink
  (u8((max(least, 0) + clarity - 1) / clarity), u8(min(most / clarity, 255)))
}

// The colors that are close enough at one pixel, as a range for each channel.
pub data Window { low: Rgb, high: Rgb }

pub const any_color = Window { low: [0, 0, 0], high: [255, 255, 255] }

pub inline fn Window.of(color: Rgb, ink: Rgba, tolerance: u8) -> Window {
  claim every other: Rgb {
    result.admits(other) == looks_alike(other, color, ink, tolerance)
  }

  claim if ink.alpha == solid { result == any_color }

  red = allowed_levels(color[0], ink.color[0], ink.alpha, tolerance)
  green = allowed_levels(color[1], ink.color[1], ink.alpha, tolerance)
  blue = allowed_levels(color[2], ink.color[2], ink.alpha, tolerance)
  Window { low: [red.0, green.0, blue.0], high: [red.1, green.1, blue.1] }
}

// The window of a pixel that has no ink.
pub inline fn Window.around(color: Rgb, tolerance: u8) -> Window {
  claim every other: Rgb {
    result.admits(other) == (distance(other, color) <= tolerance)
  }

  var window = Window { low: color, high: color }
  for c in 0..3 {
    window.low[c] = color[c].saturating_sub(tolerance)
    window.high[c] = color[c].saturating_add(tolerance)
  }

  window
}

pub inline fn Window.admits(self, color: Rgb) -> Bool {
  (@low[0] <= color[0])
    & (color[0] <= @high[0])
    & (@low[1] <= color[1])
    & (color[1] <= @high[1])
    & (@low[2] <= color[2])
    & (color[2] <= @high[2])
}

// The colors that both windows admit, which may be none.
pub inline fn Window.overlap(self, other: Window) -> Window {
  claim every color: Rgb {
    result.admits(color) == (@admits(color) and other.admits(color))
  }

  Window {
    low: [max(@low[0], other.low[0]), max(@low[1], other.low[1]), max(@low[2], other.low[2])],
    high: [
      min(@high[0], other.high[0]),
      min(@high[1], other.high[1]),
      min(@high[2], other.high[2]),
    ],
  }
}

pub fn Window.nearest(self, color: Rgb) -> Rgb? {
  claim match result {
    some(near) => @admits(near)
    none => every other: Rgb { not @admits(other) }
  }

  near = [
    min(max(color[0], @low[0]), @high[0]),
    min(max(color[1], @low[1]), @high[1]),
    min(max(color[2], @low[2]), @high[2]),
  ]

  if @admits(near) { near } else { none }
}

// Whether two colors are within the tolerance of each other once this ink is on top.
pub inline fn looks_alike(first: Rgb, second: Rgb, ink: Rgba, tolerance: u8) -> Bool {
  claim result == every channel in 0..3 {
    (Int(composite(first, ink)[channel]) - composite(second, ink)[channel]).abs() <= tolerance
  }

  distance(composite(first, ink), composite(second, ink)) <= tolerance
}

// The largest difference in any channel.
pub inline fn distance(first: Rgb, second: Rgb) -> Int {
  red = (Int(first[0]) - second[0]).abs()
  green = (Int(first[1]) - second[1]).abs()
  blue = (Int(first[2]) - second[2]).abs()
  max(red, max(green, blue))
}

// Ink can only bring two colors closer together.
pub proof fn near_colors_look_alike(first: Rgb, second: Rgb, ink: Rgba, tolerance: u8) {
  claim if distance(first, second) <= tolerance { looks_alike(first, second, ink, tolerance) }

  prove every c in 0..3 {
    (
      Int(blend(first[c], ink.color[c], ink.alpha)) - blend(second[c], ink.color[c], ink.alpha)
    ).abs() <= (Int(first[c]) - second[c]).abs()
  }
}

// A pixel of a picture that has three bytes for each, or four.
pub spec fn rgb_at(bytes: [u8], at: Int) -> Rgb {
  [byte_at(bytes, 3 * at), byte_at(bytes, 3 * at + 1), byte_at(bytes, 3 * at + 2)]
}

pub spec fn rgba_at(bytes: [u8], at: Int) -> Rgba {
  Rgba {
    color: [byte_at(bytes, 4 * at), byte_at(bytes, 4 * at + 1), byte_at(bytes, 4 * at + 2)],
    alpha: byte_at(bytes, 4 * at + 3),
  }
}

pub spec fn byte_at(bytes: [u8], at: Int) -> u8 {
  if 0 <= at < bytes.size { bytes[at] } else { 0 }
}
