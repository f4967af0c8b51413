// The coder as it was first written, a pixel at a time. It isn't part of the program. The tests in
// src/same_as_plain.tests hold the fast coder to the same bytes and the same pixels.
import ./color_layer
import ./ink as ink_layer
import ../strip { Coded, Format }
import ../pixel { Rgb, Rgba }
import ./range_coder { Damaged }
import ./target { Target }

pub fn encode(colors: [Rgb], ink: [Rgba], format: Format) -> Coded {
  require colors.size == format.width * format.rows, ink.size == colors.size

  // The ink is preserved exactly.
  claim decode_ink(result.ink, format) == ink

  // With the ink on top, every pixel is within the tolerance.
  claim looks_alike(decode_colors(result.colors, format).pixels, colors, ink, format.tolerance)

  coded = propose(target.targets(colors, ink, format.tolerance), ink, format)

  // The search is too clever to trust with an artist's work, so its bytes are read back.
  seen_ink = decode_ink(coded.ink, format) catch _ { panic("a strip's ink didn't decode") }
  seen = decode_colors(coded.colors, format) catch _ { panic("a strip's colors didn't decode") }
  if seen_ink != ink { panic("a strip's ink was changed") }
  if not looks_alike(seen.pixels, colors, ink, format.tolerance) {
    panic("a strip's colors were out of tolerance")
  }

  coded
}

fn propose(targets: [Target], ink: [Rgba], format: Format) -> Coded {
  Coded {
    colors: color_layer.encode(targets, format.width, format.tolerance),
    ink: ink_layer.encode(ink, format.width),
  }
}

// Colors that are wholly hidden by opaque ink make no difference to a strip's bytes.
pub proof fn hidden_colors_change_nothing(
  first: [Rgb],
  second: [Rgb],
  ink: [Rgba],
  format: Format,
) {
  require ink.size == format.width * format.rows
  require target.differ_only_under_solid_ink(first, second, ink)

  claim if encode(first, ink, format) returns one and encode(second, ink, format) returns other {
    one == other
  }

  target.hidden_colors_leave_no_trace(first, second, ink, format.tolerance)
}

fn looks_alike(seen: [Rgb], colors: [Rgb], ink: [Rgba], tolerance: u8) -> Bool {
  require ink.size == colors.size
  claim result
    == (seen.size == colors.size and every at in 0..colors.size {
      pixel.looks_alike(seen[at], colors[at], ink[at], tolerance)
    })

  if seen.size != colors.size { return false }
  for at, color in colors {
    if not pixel.looks_alike(seen[at], color, ink[at], tolerance) { return false }
  }

  true
}

pub fn decode_colors(bytes: [u8], format: Format) -> color_layer.Decoded fails Damaged {
  color_layer.decode(bytes, format.width, format.rows, format.tolerance)
}

pub fn decode_ink(bytes: [u8], format: Format) -> List<Rgba> fails Damaged {
  ink_layer.decode(bytes, format.width, format.rows)
}

// The finished page: the ink over the colors.
pub fn decode_page(coded: Coded, format: Format) -> List<Rgb> fails Damaged {
  var page = decode_colors(coded.colors, format).pixels
  for at, ink in decode_ink(coded.ink, format) {
    if ink.alpha > 0 { page[at] = pixel.composite(page[at], ink) }
  }

  page
}
