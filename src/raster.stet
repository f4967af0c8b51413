// A picture as rows of pixels with a byte for each channel, whatever kind of file it's kept in.
import ./pixel { Rgb, Rgba }

// These are the sizes that a coded file's header has room for.
pub type Width = Int where 1 <= it <= 0xffff
pub type Height = Int where 1 <= it <= 0xffff_ffff

pub const size_rule = "a picture has to be 1 to 65,535 pixels wide, and 1 to 4,294,967,295 tall"

pub table Layout | channels: Int | has_alpha: Bool {
  gray           | 1             | false
  gray_alpha     | 2             | true
  rgb            | 3             | false
  rgb_alpha      | 4             | true
}

pub data Header { width: Width, height: Height, layout: Layout }

// Whether every pixel hides what's beneath it.
pub fn is_solid(bytes: [u8], layout: Layout) -> Bool {
  match layout {
    :gray | :rgb => true
    :gray_alpha => alphas_are_solid(bytes, channels: 2)
    :rgb_alpha => alphas_are_solid(bytes, channels: 4)
  }
}

// This may go through a whole layer, and is faster for a number of channels that's a constant.
inline fn alphas_are_solid(bytes: [u8], channels: Int) -> Bool {
  for at in channels - 1..bytes.size by channels {
    if bytes[at] != pixel.solid { return false }
  }

  true
}

pub fn make_rgb(edit bytes: List<u8>, layout: Layout) {
  if layout is not :rgb { bytes = from_rgb(to_rgb(bytes, layout)) }
}

pub fn make_rgb_alpha(edit bytes: List<u8>, layout: Layout) {
  if layout is not :rgb_alpha { bytes = from_rgba(to_rgba(bytes, layout)) }
}

pub fn to_rgba(bytes: [u8], layout: Layout) -> List<Rgba> {
  claim if layout is :rgb_alpha {
    result.size == bytes.size / 4
      and every at, paint in result { paint == pixel.rgba_at(bytes, at) }
  }

  count = bytes.size / layout.channels
  match layout {
    :gray => bytes.map(level => Rgba { color: [level; 3], alpha: pixel.solid })
    :gray_alpha =>
      List.filled_by(count, i => Rgba { color: [bytes[2 * i]; 3], alpha: bytes[2 * i + 1] })
    :rgb =>
      List.filled_by(count, i => Rgba { color: rgb_from_offset(bytes, 3 * i), alpha: pixel.solid })
    :rgb_alpha => List.filled_by(count, i => Rgba {
      color: rgb_from_offset(bytes, 4 * i),
      alpha: bytes[4 * i + 3],
    })
  }
}

// Wherever the picture is transparent, white paper shows through.
pub fn to_rgb(bytes: [u8], layout: Layout) -> List<Rgb> {
  claim if layout is :rgb {
    result.size == bytes.size / 3 and every at, color in result { color == pixel.rgb_at(bytes, at) }
  }

  if layout is :rgb {
    return List.filled_by(bytes.size / 3, i => rgb_from_offset(bytes, 3 * i))
  }

  to_rgba(bytes, layout).map(paint => pixel.composite(pixel.paper, paint))
}

inline fn rgb_from_offset(bytes: [u8], offset: Int) -> Rgb {
  [bytes[offset], bytes[offset + 1], bytes[offset + 2]]
}

pub fn from_rgb(pixels: [Rgb]) -> List<u8> {
  var bytes = List.filled(3 * pixels.size, u8(0))
  for i, color in pixels { bytes[3 * i..3 * i + 3].copy_from(color) }
  bytes
}

pub fn from_rgba(pixels: [Rgba]) -> List<u8> {
  var bytes = List.filled(4 * pixels.size, u8(0))
  for i, paint in pixels {
    bytes[4 * i..4 * i + 3].copy_from(paint.color)
    bytes[4 * i + 3] = paint.alpha
  }

  bytes
}
