// One strip of an episode, with both of its layers. This is where the coder's promises are kept.
import ./color_layer
import ./ink as ink_layer
import ./netpbm { Width }
import ./page
import ./pixel { Rgb, Rgba }
import ./range_coder { Damaged }
import ./target { Target }

// The tallest and widest strip of noise still has a size that fits its 32-bit field in the file.
pub type Rows = Int where 1 <= it <= 1024

pub data Format { width: Width, rows: Rows, tolerance: u8 }
pub data Coded { colors: List<u8>, ink: List<u8> }

// `ink` has four bytes for each pixel: red, green, blue and alpha.
pub fn encode(colors: [Rgb], ink: [u8], format: Format) -> Coded {
  require colors.size == format.width * format.rows, ink.size == 4 * colors.size

  // The ink is preserved exactly.
  tested claim decode_ink(result.ink, format) == ink

  // With the ink on top, every pixel is within the tolerance.
  tested claim looks_alike(
    decode_colors(result.colors, format).pixels,
    colors,
    netpbm.to_rgba(ink, :rgb_alpha),
    format.tolerance,
  )

  paints = netpbm.to_rgba(ink, :rgb_alpha)
  coded = propose(target.targets(colors, paints, format.tolerance), ink, format)

  // The search is too clever to trust with an artist's work, so its bytes are read back.
  is_exact = decodes_to_ink(coded.ink, ink, format) catch _ { panic("a strip's ink didn't decode") }
  seen = decode_colors(coded.colors, format) catch _ { panic("a strip's colors didn't decode") }
  if not is_exact { panic("a strip's ink was changed") }
  if not looks_alike(seen.pixels, colors, paints, format.tolerance) {
    panic("a strip's colors were out of tolerance")
  }

  coded
}

fn propose(targets: [Target], ink: [u8], format: Format) -> Coded {
  Coded {
    colors: color_layer.encode(targets, format.width, format.tolerance),
    ink: ink_layer.encode(ink, format.width),
  }
}

fn decodes_to_ink(bytes: [u8], ink: [u8], format: Format) -> Bool fails Damaged {
  var reader = ink_layer.Reader(bytes, format.width)
  for y in 0..format.rows {
    reader.advance()
    if reader.row != ink.chunk(y, 4 * format.width) { return false }
  }

  reader.finish()
  true
}

// Colors that are wholly hidden by opaque ink make no difference to a strip's bytes.
pub proof fn hidden_colors_change_nothing(first: [Rgb], second: [Rgb], ink: [u8], format: Format) {
  require ink.size == 4 * format.width * format.rows
  require target.differ_only_under_solid_ink(first, second, netpbm.to_rgba(ink, :rgb_alpha))

  claim if encode(first, ink, format) returns one and encode(second, ink, format) returns other {
    one == other
  }

  target.hidden_colors_leave_no_trace(
    first,
    second,
    netpbm.to_rgba(ink, :rgb_alpha),
    format.tolerance,
  )
}

fn looks_alike(seen: [Rgb], colors: [Rgb], ink: [Rgba], tolerance: u8) -> Bool {
  require ink.size == colors.size
  claim result
    == (seen.size == colors.size and every at in 0..colors.size {
      pixel.looks_alike(seen[at], colors[at], ink[at], tolerance)
    })

  if seen.size != colors.size { return false }
  for at, color in colors {
    if not pixel.looks_alike(seen[at], color, ink[at], tolerance) { return false }
  }

  true
}

pub fn decode_colors(bytes: [u8], format: Format) -> color_layer.Decoded fails Damaged {
  color_layer.decode(bytes, format.width, format.rows, format.tolerance)
}

pub fn decode_ink(bytes: [u8], format: Format) -> List<u8> fails Damaged {
  ink_layer.decode(bytes, format.width, format.rows)
}

// Adds the finished page, which is the ink over the colors, with three bytes for each pixel.
pub fn add_page(edit out: List<u8>, coded: Coded, format: Format) fails Damaged {
  start = out.size
  out.extend(netpbm.from_rgb(decode_colors(coded.colors, format).pixels))
  var ink = ink_layer.Reader(coded.ink, format.width)
  for y in 0..format.rows {
    ink.advance()
    page.lay_ink(edit out[start..].chunk(y, 3 * format.width), ink.row)
  }

  ink.finish()
}

pub fn decode_page(coded: Coded, format: Format) -> List<u8> fails Damaged {
  var pixels = List<u8>()
  add_page(edit pixels, coded, format)
  pixels
}
