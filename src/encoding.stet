// Encodes a whole episode, a few strips at a time.
import io
import parallel
import ./container { Header }
import ./files { Picture }
import ./netpbm
import ./strip { Format, Rows }

// Strips are coded on all cores, in batches of about this many pixels. That bounds the memory.
const batch_pixels = 4_000_000

// A tiny strip takes more memory than its pixels do, so the strips are counted too.
const max_batch_strips = 1024

data RawStrip { colors: List<u8>, ink: List<u8>, format: Format }

pub fn header_for(colors: Picture, ink: Picture, strip_rows: Rows, tolerance: u8) -> Header {
  (width, height) = (colors.header.width, colors.header.height)
  if ink.header.width != width or ink.header.height != height {
    size = "{ink.header.width}x{ink.header.height}"
    fail ink.refusal("the ink is {size}, but the colors are {width}x{height}")
  }

  if not ink.header.layout.has_alpha {
    fail ink.refusal("the ink has no alpha channel, so it would hide every color")
  }

  Header { width, height, strip_rows, tolerance }
}

pub fn write(
  header: Header,
  edit colors: Picture,
  edit ink: Picture,
  add: fn([u8]) fails io.Error,
) {
  add(header.bytes())
  (color_layout, ink_layout) = (colors.header.layout, ink.header.layout)
  batch_size = min(batch_pixels.ceil_div(header.width * header.strip_rows), max_batch_strips)
  for first in 0..header.strip_count() by batch_size {
    var batch = List<RawStrip>()
    for number in first..min(first + batch_size, header.strip_count()) {
      format = header.format_of(number)
      rows = format.rows
      batch.push(RawStrip { colors: colors.read_rows(rows), ink: ink.read_rows(rows), format })
    }

    strips = parallel.map(batch, raw => {
      strip.encode(
        netpbm.to_rgb(raw.colors, color_layout),
        netpbm.to_rgba(raw.ink, ink_layout),
        raw.format,
      )
    })

    for offset, coded in strips { add(container.frame(header, u32(first + offset), coded)) }
  }

  colors.finish()
  ink.finish()
}
