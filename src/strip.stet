// One strip of an episode, with both of its layers. This is where the coder's promises are kept.
part proofs/strip

import cpu/simd512
import ./blocks
import ./borders
import ./color_layer
import ./ink as ink_layer
import ./page
import ./pixel { Rgb, Rgba, rgb_at, rgba_at }
import ./range_coder { Damaged }
import ./raster { Width }
import ./targets { Targets }
import ./visible

// The tallest and widest strip of noise still has a size that fits its 32-bit field in the file.
pub type Rows = Int where 1 <= it <= borders.max_rows

pub data Format { width: Width, rows: Rows, tolerance: u8 }
pub data Coded { colors: List<u8>, ink: List<u8> }

// `colors` has three bytes for each pixel: red, green and blue. `ink` has a fourth for its alpha.
// The colors are used up, and their list is left for the next strip to be read into.
pub fn encode(edit colors: List<u8>, ink: [u8], format: Format) -> Coded {
  require colors.size == 3 * format.width * format.rows, 3 * ink.size == 4 * colors.size

  // The ink is preserved exactly.
  claim decode_ink(result.ink, format) == ink

  // The bytes depend on the colors only by way of the targets.
  claim result
    == encode_visible(Targets(old colors, ink, format.width, format.tolerance), ink, format)

  // With the ink on top, every pixel is within the tolerance.
  claim looks_alike(
    decode_colors(result.colors, format).pixels,
    raster.to_rgb(old colors, :rgb),
    raster.to_rgba(ink, :rgb_alpha),
    format.tolerance,
  )

  targets = Targets(replace(edit colors, []), ink, format.width, format.tolerance)
  coded = encode_visible(targets, ink, format)
  proof if decode_colors(coded.colors, format) returns decoded {
    meeting_the_targets_looks_alike(decoded.pixels, targets, old colors, ink, format)
  }

  colors = targets.into_buffer()
  coded
}

// `encode` for a caller that keeps its colors, as a claim has to.
pub fn encode_copy(colors: List<u8>, ink: [u8], format: Format) -> Coded {
  claim result == encode_visible(Targets(colors, ink, format.width, format.tolerance), ink, format)
  claim decode_ink(result.ink, format) == ink
  claim looks_alike(
    decode_colors(result.colors, format).pixels,
    raster.to_rgb(colors, :rgb),
    raster.to_rgba(ink, :rgb_alpha),
    format.tolerance,
  )

  var buffer = copy colors
  encode(edit buffer, ink, format)
}

// The page that a reader draws from a strip is the artist's, to within the tolerance.
pub proof fn the_page_comes_back(colors: List<u8>, ink: [u8], format: Format) {
  require colors.size == 3 * format.width * format.rows, ink.size == 4 * format.width * format.rows
  claim if encode_copy(colors, ink, format) returns coded {
    decode_colors(coded.colors, format) succeeds
      and decode_ink(coded.ink, format) == ink
      and is_faithful(decode_page(coded, format), colors, ink, format.tolerance)
  }
}

// Colors that are wholly hidden by opaque ink make no difference to a strip's bytes.
pub proof fn hidden_colors_change_nothing(
  first: List<u8>,
  second: List<u8>,
  ink: [u8],
  format: Format,
) {
  require first.size == 3 * format.width * format.rows, second.size == first.size
  require ink.size == 4 * format.width * format.rows
  require visible.differ_only_under_solid_ink(first, second, ink)
  claim if encode_copy(first, ink, format) returns one
      and encode_copy(second, ink, format) returns other {
    one == other
  }

  visible.hidden_colors_leave_no_trace(first, second, ink, format.width, u16(format.rows))
}

// The search is too clever to trust with an artist's work, so its bytes are read back.
fn encode_visible(targets: Targets, ink: [u8], format: Format) -> Coded {
  require ink.size == 4 * format.width * format.rows
  proved require targets.width == format.width
  claim decode_ink(result.ink, format) == ink
  claim meets(decode_colors(result.colors, format).pixels, targets, ink, format)

  ink_bytes = encode_ink(ink, format)
  color_bytes = color_layer.encode(targets, format.tolerance)
  is_close = decodes_to_colors(color_bytes, targets, ink, format) catch _ {
    panic("a strip's colors didn't decode")
  }

  if not is_close { panic("a strip's colors were out of tolerance") }
  Coded { colors: color_bytes, ink: ink_bytes }
}

// Any ink can be stored. So reading it back only guards against a fault of the machine.
fn encode_ink(ink: [u8], format: Format) -> List<u8> {
  require ink.size == 4 * format.width * format.rows
  claim never panics
  claim terminates
  claim decode_ink(result, format) == ink

  bytes = ink_layer.encode(ink, format.width)
  is_exact = ink_layer.decodes_to(bytes, format.width, format.rows, ink) catch _ {
    panic("a strip's ink didn't decode")
  }

  if not is_exact { panic("a strip's ink was changed") }
  bytes
}

// This uses the targets' colors, but not their windows.
simd fn decodes_to_colors(bytes: [u8], targets: Targets, ink: [u8], format: Format) -> Bool
    fails Damaged {
  proved require targets.width == format.width
  claim if succeeds and result {
    meets(decode_colors(bytes, format).pixels, targets, ink, format)
  }

  simd512.enable()
  (width, rows, tolerance) = (format.width, u16(format.rows), format.tolerance)
  var reader = color_reader(bytes, format)
  spec var bands = 0
  spec var seen: [u8] = []
  while reader.advance() {
    invariant identical(
      reader,
      color_layer.decode.given(bytes, width, rows, tolerance).after(bands).reader,
    )
    invariant seen == color_layer.decode.given(bytes, width, rows, tolerance).after(bands).pixels
    invariant reader.band.width == width and reader.band.rows == rows
    invariant seen.size == 3 * (reader.band.bottom * width)
      and starts_to_meet(seen, targets, ink, tolerance)

    for y in reader.band.top..reader.band.bottom {
      invariant seen
        == color_layer.decode.given(bytes, width, rows, tolerance)
          .after(bands, y - reader.band.top).pixels
      invariant seen.size == 3 * (y * width) and starts_to_meet(seen, targets, ink, tolerance)

      (row, ink_row) = (reader.band.padded_row(y), ink.chunk(y, 4 * width))
      if not row_looks_alike(row, targets, y, ink_row, tolerance) { return false }
      proof another_row_meets(seen, row, targets, y, ink, tolerance)
      spec seen = seen + row[..3 * width]
    }

    spec bands += 1
  }

  prove seen.size == 3 * (rows * width)
  prove color_layer.decode.given(bytes, width, rows, tolerance).loop(1).passes() == bands
  prove if color_layer.decode(bytes, width, rows, tolerance) fails _ { false }
  prove if color_layer.decode(bytes, width, rows, tolerance) returns decoded {
    decoded.pixels.size == seen.size / 3
      and every at, color in decoded.pixels { color == rgb_at(seen, at) }
  }

  true
}

inline fn row_looks_alike(row: [u8], targets: Targets, y: u16, ink: [u8], tolerance: u8) -> Bool {
  proved require ink.size == 4 * targets.width
  claim if result {
    row.size >= 3 * targets.width and row_meets(row, targets, y, ink, tolerance, targets.width)
  }

  for block in 0..targets.blocks_across {
    invariant row.size >= blocks.block_bytes * block
    invariant row_meets(row, targets, y, ink, tolerance, min(blocks.lanes * block, targets.width))

    stored = row.chunk(block, blocks.block_bytes)
    (seen, wanted) = (blocks.split(stored), targets.block_colors(block, y))
    over = ink.chunk_up_to(block, 4 * blocks.lanes)
    if not page.looks_alike(seen, wanted, over, tolerance) { return false }
    prove every x in blocks.lanes * block..min(blocks.lanes * (block + 1), targets.width) {
      pixel.looks_alike(
        rgb_at(row, x),
        targets.color_at(x / blocks.lanes, y, x % blocks.lanes),
        rgba_at(ink, x),
        tolerance,
      )
    } by {
      k = x - blocks.lanes * block
      prove rgb_at(row, x) == rgb_at(stored, k) and rgba_at(ink, x) == rgba_at(over, k)
    }
  }

  true
}

spec fn is_faithful(drawn: [u8], colors: [u8], ink: [u8], tolerance: u8) -> Bool {
  drawn.size == colors.size and every at in 0..colors.size / 3 {
    meant = pixel.composite(rgb_at(colors, at), rgba_at(ink, at))
    every c in 0..3 { (Int(rgb_at(drawn, at)[c]) - meant[c]).abs() <= tolerance }
  }
}

spec fn looks_alike(seen: [Rgb], colors: [Rgb], ink: [Rgba], tolerance: u8) -> Bool {
  seen.size == colors.size
    and every at in 0..colors.size { pixel.looks_alike(seen[at], colors[at], ink[at], tolerance) }
}

fn color_reader(bytes: [u8], format: Format) -> color_layer.Reader fails Damaged {
  color_layer.Reader(bytes, format.width, u16(format.rows), format.tolerance)
}

pub fn decode_colors(bytes: [u8], format: Format) -> color_layer.Decoded fails Damaged {
  color_layer.decode(bytes, format.width, u16(format.rows), format.tolerance)
}

pub fn decode_ink(bytes: [u8], format: Format) -> List<u8> fails Damaged {
  ink_layer.decode(bytes, format.width, format.rows)
}

// The rows of a strip that are wanted, from `top` up to but not including `bottom`. The others are
// still decoded, so that a strip is refused wherever it's damaged.
pub data View { top: u16, bottom: u16 } where top <= bottom

fn View.has(self, y: Int) -> Bool { @top <= y < @bottom }

// Adds the colors alone, with three bytes for each pixel.
pub fn add_colors(edit out: List<u8>, bytes: [u8], format: Format, view: View) fails Damaged {
  require view.bottom <= format.rows
  claim never panics
  spec first = view.top * format.width
  spec end = view.bottom * format.width
  claim succeeds == (decode_colors(bytes, format) succeeds)
  claim if succeeds {
    colors = decode_colors(bytes, format).pixels
    added = out[(old out).size..]
    (old out).is_prefix_of(out)
      and added.size == 3 * (end - first)
      and every at in first..end { rgb_at(added, at - first) == colors[at] }
  }

  spec (width, rows, tolerance) = (format.width, u16(format.rows), format.tolerance)
  var colors = color_reader(bytes, format)
  spec var bands = 0
  spec var seen: [u8] = []
  while colors.advance() {
    invariant identical(
      colors,
      color_layer.decode.given(bytes, width, rows, tolerance).after(bands).reader,
    )
    invariant seen == color_layer.decode.given(bytes, width, rows, tolerance).after(bands).pixels
    invariant colors.band.width == width and colors.band.rows == rows
    invariant seen.size == 3 * (colors.band.bottom * width)
    invariant out == old out + part_of(seen, 3 * first, 3 * end)

    for y in colors.band.top..colors.band.bottom {
      invariant seen
        == color_layer.decode.given(bytes, width, rows, tolerance)
          .after(bands, y - colors.band.top).pixels
      invariant seen.size == 3 * (y * width)
      invariant out == old out + part_of(seen, 3 * first, 3 * end)

      row = colors.band.row(y)
      proof row_place(view, y, width)
      if view.has(y) { out.extend(row) }
      spec seen = seen + row
    }

    spec bands += 1
  }

  proof row_place(view, rows, width)
  prove color_layer.decode.given(bytes, width, rows, tolerance).loop(1).passes() == bands
  prove if color_layer.decode(bytes, width, rows, tolerance) fails _ { false }
  prove if color_layer.decode(bytes, width, rows, tolerance) returns decoded {
    decoded.pixels.size == seen.size / 3
      and every at, color in decoded.pixels { color == rgb_at(seen, at) }
  }

  prove out[(old out).size..] == seen[3 * first..3 * end]
}

// Adds the ink alone, with four bytes for each pixel.
pub fn add_ink(edit out: List<u8>, bytes: [u8], format: Format, view: View) fails Damaged {
  require view.bottom <= format.rows
  claim never panics
  spec first = view.top * format.width
  spec end = view.bottom * format.width
  claim succeeds == (decode_ink(bytes, format) succeeds)
  claim if succeeds {
    out == old out + decode_ink(bytes, format)[4 * first..4 * end]
  }

  var ink = ink_layer.Reader(bytes, format.width)
  spec var over: [u8] = []
  for y in 0..format.rows {
    invariant identical(
      ink,
      ink_layer.decode.given(bytes, format.width, format.rows).after(y).reader,
    )
    invariant over == ink_layer.decode.given(bytes, format.width, format.rows).after(y).ink
    invariant ink.row.size == 4 * format.width and over.size == 4 * (y * format.width)
    invariant out == old out + part_of(over, 4 * first, 4 * end)

    ink.advance()
    proof row_place(view, y, format.width)
    if view.has(y) { out.extend(ink.row) }
    spec over = over + ink.row
  }

  ink.finish()
}

// Adds the finished page, which is the ink over the colors, with three bytes for each pixel.
pub fn add_page(edit out: List<u8>, coded: Coded, format: Format, view: View) fails Damaged {
  require view.bottom <= format.rows
  claim never panics
  spec first = view.top * format.width
  spec end = view.bottom * format.width
  claim succeeds
    == (decode_colors(coded.colors, format) succeeds and decode_ink(coded.ink, format) succeeds)
  claim if succeeds {
    (old out).is_prefix_of(out) and is_page(out[(old out).size..], coded, format, first, end)
  }

  spec (width, rows, tolerance) = (format.width, u16(format.rows), format.tolerance)
  var colors = color_reader(coded.colors, format), ink = ink_layer.Reader(coded.ink, format.width)
  spec var bands = 0
  spec var seen: [u8] = []
  spec var over: [u8] = []
  spec var added: [u8] = []
  while colors.advance() {
    invariant identical(
      colors,
      color_layer.decode.given(coded.colors, width, rows, tolerance).after(bands).reader,
    )
    invariant seen
      == color_layer.decode.given(coded.colors, width, rows, tolerance).after(bands).pixels
    invariant identical(
      ink,
      ink_layer.decode.given(coded.ink, width, format.rows).after(colors.band.bottom).reader,
    )
    invariant over
      == ink_layer.decode.given(coded.ink, width, format.rows).after(colors.band.bottom).ink
    invariant colors.band.width == width and colors.band.rows == rows and ink.row.size == 4 * width
    invariant out == old out + added
      and has_drawn(added, seen, over, first, end, colors.band.bottom * width)

    for y in colors.band.top..colors.band.bottom {
      invariant seen
        == color_layer.decode.given(coded.colors, width, rows, tolerance)
          .after(bands, y - colors.band.top).pixels
      invariant identical(
        ink,
        ink_layer.decode.given(coded.ink, width, format.rows).after(y).reader,
      )
      invariant over == ink_layer.decode.given(coded.ink, width, format.rows).after(y).ink
      invariant ink.row.size == 4 * width
      invariant out == old out + added and has_drawn(added, seen, over, first, end, y * width)

      ink.advance()
      (row, start) = (colors.band.row(y), out.size)
      if view.has(y) { add_inked(edit out, row, ink.row) }
      proof row_place(view, y, width)
      proof draws_another_row(
        added,
        seen,
        over,
        first,
        end,
        y * width,
        out[start..],
        row,
        ink.row,
        width,
      )
      spec added = added + out[start..]
      spec seen = seen + row
      spec over = over + ink.row
    }

    spec bands += 1
  }

  proof row_place(view, rows, width)
  prove color_layer.decode.given(coded.colors, width, rows, tolerance).loop(1).passes() == bands
  prove if color_layer.decode(coded.colors, width, rows, tolerance) fails _ { false }
  prove if color_layer.decode(coded.colors, width, rows, tolerance) returns decoded {
    decoded.pixels.size == seen.size / 3
      and every at, color in decoded.pixels { color == rgb_at(seen, at) }
  }

  prove out[(old out).size..] == added
  ink.finish()
  prove if ink_layer.decode(coded.ink, width, format.rows) fails _ { false }
  prove if ink_layer.decode(coded.ink, width, format.rows) returns all { all == over }
}

inline fn add_inked(edit out: List<u8>, colors: [u8], ink: [u8]) {
  claim (old out).is_prefix_of(out)
    and page.is_inked(out[(old out).size..], colors, ink, ink.size / 4)

  start = out.size
  out.extend(colors)
  page.lay_ink(edit out[start..], ink)
}

// Whether `drawn` has the strip's pixels from `first` up to `end`, with its ink over its colors.
spec fn is_page(drawn: [u8], coded: Coded, format: Format, first: Int, end: Int) -> Bool
    fails Damaged {
  (colors, ink) = (decode_colors(coded.colors, format).pixels, decode_ink(coded.ink, format))
  drawn.size == 3 * (end - first) and every at in first..end {
    colors.get(at) is some(color)
      and rgb_at(drawn, at - first) == pixel.composite(color, rgba_at(ink, at))
  }
}

// Decodes both layers without keeping their pixels. Returns the drawing and the number of patches.
pub fn inspect(coded: Coded, format: Format) -> (color_layer.Drawing, Int) fails Damaged {
  claim never panics
  claim terminates

  var colors = color_reader(coded.colors, format), no_rows = List<u8>()
  while colors.advance() {}
  add_ink(edit no_rows, coded.ink, format, View { top: 0, bottom: 0 })
  (colors.drawing, colors.patch_count)
}

pub fn decode_page(coded: Coded, format: Format) -> List<u8> fails Damaged {
  claim succeeds
    == (decode_colors(coded.colors, format) succeeds and decode_ink(coded.ink, format) succeeds)
  claim if succeeds {
    is_page(result, coded, format, 0, format.width * format.rows)
  }

  var pixels = List<u8>()
  add_page(edit pixels, coded, format, View { top: 0, bottom: u16(format.rows) })
  pixels
}
