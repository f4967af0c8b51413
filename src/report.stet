// Tells an artist where an episode's bytes went.
import ./borders { Run }
import ./coded_file { Episode }
import ./color_layer { Decoded }
import ./fill { Fill }
import ./pixel { Rgb }
import ./strip { Format }

table Kind | label: Str           | tint: Rgb {
  flat     | "flat fills"         | [205, 205, 205]
  straight | "straight gradients" | [110, 160, 235]
  glow     | "round glows"        | [250, 205, 90]
}

const patch_tint: Rgb = [220, 30, 90]

fn kind_of(fill: Fill) -> Kind {
  match fill {
    :flat(_) => :flat
    :graded(:down(_) | :across(_), _) => :straight
    :graded(:round(_, _), _) => :glow
  }
}

// Decodes every strip, so it also shows that the whole file is sound.
pub fn summary(edit episode: Episode) -> Text {
  header = episode.header
  var fills = [0; 3], border_count = 0, steps = 0, patches = 0, color_bytes = 0, ink_bytes = 0
  for number in 0..header.strip_count() {
    format = header.format_of(number)
    coded = episode.read_strip(number)
    (drawing, patch_count) = strip.inspect(coded, format) catch _ { fail episode.damaged(number) }
    for fill in drawing.fills[1..] { fills[Int(kind_of(fill))] += 1 }
    border_count += drawing.borders.size
    steps += drawing.borders.sum(border => border.steps.size)
    patches += patch_count
    color_bytes += coded.colors.size
    ink_bytes += coded.ink.size
  }

  episode.finish()
  var text = "size: {header.width}x{header.height}\ntolerance: {header.tolerance}\n"
  text.add("strips: {header.strip_count()}\n")
  for kind in Kind.all { text.add("{kind.label}: {fills[Int(kind)]}\n") }
  text.add("borders: {border_count}\nborder steps: {steps}\npatches: {patches}\n")
  text + "color bytes: {color_bytes}\nink bytes: {ink_bytes}\n"
}

// Tints each region by its kind of fill, with neighbors in different shades, and marks the pixels
// that patches changed. Paper stays white.
pub fn region_map(decoded: Decoded, format: Format) -> List<Rgb> {
  proved require decoded.drawing.is_inside(format.width, u16(format.rows))
  proved require decoded.pixels.size == format.width * format.rows
  claim never panics
  claim result.size == decoded.pixels.size

  drawing = decoded.drawing
  var map = drawing.paint(format.width, u16(format.rows))
  for Run { span, fill: index } in drawing.runs(format.width, u16(format.rows)) {
    shading = pixel.Rgba { color: [0, 0, 0], alpha: u8(Int(index) * 29 % 90) }
    tint = if index == 0 {
      pixel.paper
    } else {
      pixel.composite(kind_of(drawing.fills[index]).tint, shading)
    }

    for at in span.start(format.width)..span.end(format.width) {
      map[at] = if map[at] == decoded.pixels[at] { tint } else { patch_tint }
    }
  }

  map
}
