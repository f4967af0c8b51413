// Decodes an episode into a picture, one strip at a time.
import io
import ./files { Episode }
import ./netpbm
import ./report
import ./strip { Coded, Format }

pub table Layer | layout: netpbm.Layout {
  page          | :rgb
  colors        | :rgb
  ink           | :rgb_alpha
  regions       | :rgb
}

// Writes the rows from `top` up to but not including `bottom`. The strips above them are skipped
// without being decoded, and those below them needn't have arrived yet.
pub fn write(
  edit episode: Episode,
  layer: Layer,
  top: Int,
  bottom: Int,
  add: fn([u8]) fails io.Error,
) {
  require 0 <= top < bottom <= episode.header.height

  header = episode.header
  add(netpbm.Header { width: header.width, height: bottom - top, layout: layer.layout }.text())
  row_size = header.width * layer.layout.channels
  for number in top / header.strip_rows..bottom.ceil_div(header.strip_rows) {
    format = header.format_of(number)
    coded = episode.read_strip(number)
    pixels = draw(coded, format, layer) catch _ { fail episode.damaged(number) }
    strip_top = number * header.strip_rows
    add(pixels[max(top - strip_top, 0) * row_size..min(bottom - strip_top, format.rows) * row_size])
  }

  if bottom == header.height { episode.finish() }
}

fn draw(coded: Coded, format: Format, layer: Layer) -> List<u8> {
  match layer {
    :page => netpbm.from_rgb(strip.decode_page(coded, format))
    :colors => netpbm.from_rgb(strip.decode_colors(coded.colors, format).pixels)
    :ink => netpbm.from_rgba(strip.decode_ink(coded.ink, format))
    :regions =>
      netpbm.from_rgb(report.region_map(strip.decode_colors(coded.colors, format), format))
  }
}
