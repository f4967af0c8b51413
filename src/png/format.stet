// What a PNG's header, palette and transparency chunk say about its pixels.
import ../pixel { Rgb, Rgba }
import ../raster { Header, Height, Layout, Width }
import ./chunks
import ./filters { Step }
import ./problem { Problem }

pub table ColorType | code: u8 | samples: Step {
  gray              | 0        | 1
  rgb               | 2        | 3
  indexed           | 3        | 1
  gray_alpha        | 4        | 2
  rgb_alpha         | 6        | 4
}

// Bits to a sample.
type Depth = Int where it is 1 | 2 | 4 | 8

// How a row's bytes become pixels. Gray is read as a palette of grays.
type Meaning = as_stored | all_solid_but(Rgb) | palette(List<Rgba>)

// `header` describes the rows once they're expanded.
pub type Format {
  pub readonly header: Header,
  pub readonly step: Step,
  depth: Depth,
  meaning: Meaning,
}
  claim @step == 1 or @depth == 8

// Takes the contents of the three chunks.
pub fn Format.of(fields: [u8], palette: [u8]?, transparency: [u8]?) -> Format fails Problem {
  if fields.size != 13 { fail :bad_header }
  (across, down) = (fields.load_be32(0), fields.load_be32(4))
  color_type = ColorType.all.first_where(each => each.code == fields[9]) else fail :bad_header
  if fields[10] != 0 or fields[11] != 0 or fields[12] > 1 { fail :bad_header }
  if fields[8] == 16 and color_type is not :indexed { fail :sixteen_bits }
  if fields[12] == 1 { fail :interlaced }
  depth = Depth.of(fields[8]) else fail :bad_header
  if color_type.samples > 1 and depth != 8 { fail :bad_header }
  width = Width.of(across) else fail :bad_size
  height = Height.of(down) else fail :bad_size
  if height > chunks.max_number { fail :bad_size }

  // An RGB picture may suggest a palette, which isn't needed.
  if palette is some(colors) {
    is_sound = colors.size % 3 == 0 and 1 <= colors.size / 3 <= 1 << depth
    if not is_sound or color_type is :gray | :gray_alpha { fail :bad_palette }
  }

  meaning = meaning_of(color_type, depth, palette, transparency)
  layout: Layout = if color_type is :gray_alpha {
    :gray_alpha
  } else if color_type is :rgb_alpha or transparency is not none {
    :rgb_alpha
  } else {
    :rgb
  }

  Format { header: Header { width, height, layout }, step: color_type.samples, depth, meaning }
}

// A transparency chunk has an alpha for each of a palette's first colors. Otherwise it names the
// one color that's clear, in two bytes a sample, of which only the low bits count.
fn meaning_of(color_type: ColorType, depth: Depth, palette: [u8]?, transparency: [u8]?) -> Meaning
    fails Problem {
  match (color_type, transparency) {
    (:gray, none) => :palette(grays(depth, none))
    (:gray, some([_, level])) => :palette(grays(depth, Int(level) % (1 << depth)))
    (:rgb, some([_, red, _, green, _, blue])) => :all_solid_but([red, green, blue])
    (:rgb | :gray_alpha | :rgb_alpha, none) => :as_stored
    (:indexed, _) => {
      var colors = raster.to_rgba(palette else fail :bad_palette, :rgb)
      if transparency is some(alphas) {
        if alphas.size > colors.size { fail :bad_transparency }
        for index, alpha in alphas { colors[index].alpha = alpha }
      }

      :palette(colors)
    }
    else => fail :bad_transparency
  }
}

fn grays(depth: Depth, clear: Int?) -> List<Rgba> {
  white = (1 << depth) - 1
  List.filled_by(white + 1, level => Rgba {
    color: [u8(255 * level / white); 3],
    alpha: if level == clear { 0 } else { pixel.solid },
  })
}

// In bytes as it's stored, without the one that names its filter.
pub fn Format.row_size(self) -> Size { (@header.width * @step * @depth + 7) / 8 }

// Adds a row's pixels to `out`, in the header's layout.
pub fn Format.expand(self, row: [u8], edit out: List<u8>) fails Problem {
  require row.size == @row_size()

  match @meaning {
    :as_stored => out.extend(row)
    :all_solid_but(clear) => for x in 0..row.size / 3 {
      color: Rgb = [row[3 * x], row[3 * x + 1], row[3 * x + 2]]
      out.extend([color[0], color[1], color[2], if color == clear { 0 } else { pixel.solid }])
    }
    :palette(colors) => {
      has_alpha = @header.layout.has_alpha
      for x in 0..@header.width {
        paint = colors.get(sample_at(row, x * @depth, @depth)) else fail :not_in_palette
        out.extend(paint.color)
        if has_alpha { out.push(paint.alpha) }
      }
    }
  }
}

// Small samples fill a byte from its highest bit.
inline fn sample_at(row: [u8], bit: Size, depth: Depth) -> Int {
  require bit < 8 * row.size

  (row[bit / 8] <<% (bit % 8)) >> (8 - depth)
}
