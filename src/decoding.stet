// Decodes an episode into a picture, one strip at a time.
import io
import ./files { Episode }
import ./netpbm
import ./strip { Coded, Format }

pub table Layer | layout: netpbm.Layout {
  page          | :rgb
  colors        | :rgb
  ink           | :rgb_alpha
}

pub fn write(edit episode: Episode, layer: Layer, add: fn([u8]) fails io.Error) {
  header = episode.header
  add(netpbm.Header { width: header.width, height: header.height, layout: layer.layout }.text())
  for number in 0..header.strip_count() {
    coded = episode.read_strip(number)
    add(draw(coded, header.format_of(number), layer) catch _ { fail episode.damaged(number) })
  }

  episode.finish()
}

fn draw(coded: Coded, format: Format, layer: Layer) -> List<u8> {
  match layer {
    :page => netpbm.from_rgb(strip.decode_page(coded, format))
    :colors => netpbm.from_rgb(strip.decode_colors(coded.colors, format).pixels)
    :ink => netpbm.from_rgba(strip.decode_ink(coded.ink, format))
  }
}
