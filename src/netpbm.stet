// Netpbm pictures with 8 bits a channel: PGM (P5), PPM (P6) and PAM (P7). After a short text
// header, they're just rows of pixels, so they can be read and written a strip at a time.
import ./pixel { Rgb, Rgba }

// These are the sizes that a coded file's header has room for.
pub type Width = Int where 1 <= it <= 0xffff
pub type Height = Int where 1 <= it <= 0xffff_ffff

pub table Layout | channels: Int | has_alpha: Bool | tuple_type: Str {
  gray           | 1             | false           | "GRAYSCALE"
  gray_alpha     | 2             | true            | "GRAYSCALE_ALPHA"
  rgb            | 3             | false           | "RGB"
  rgb_alpha      | 4             | true            | "RGB_ALPHA"
}

pub data Header { width: Width, height: Height, layout: Layout }

pub table Problem | message: Str {
  not_netpbm      | "it isn't a binary PGM, PPM or PAM picture, or a PNG"
  cut_short       | "the picture is cut short"
  bad_header      | "the picture's header is malformed"
  bad_size        | "a picture has to be 1 to 65,535 pixels wide, and 1 to 4,294,967,295 tall"
  not_8_bits      | "only pictures with 8 bits a channel (MAXVAL 255) can be read"
  bad_layout      | "only gray and RGB pictures, with or without alpha, can be read"
}

// Returns the header and its size in bytes. It fails with `cut_short` if more bytes are needed.
pub fn parse_header(bytes: [u8]) -> (Header, Int) fails Problem {
  claim never panics
  claim if succeeds { 0 < result.1 <= bytes.size }

  var words = Words { bytes, at: 2 }
  header = match bytes.first_items(2) {
    ['P', '5'] => parse_short_header(edit words, :gray)
    ['P', '6'] => parse_short_header(edit words, :rgb)
    ['P', '7'] => parse_pam_header(edit words)
    else => fail :not_netpbm
  }

  // Exactly one blank comes between the last word and the pixels.
  if not bytes[words.at].is_space() { fail :bad_header }
  (header, words.at + 1)
}

fn parse_short_header(edit words: Words, layout: Layout) -> Header fails Problem {
  width = words.number()
  height = words.number()
  checked_header(width, height, words.number(), layout)
}

fn parse_pam_header(edit words: Words) -> Header fails Problem {
  var width: Int? = none, height: Int? = none, depth: Int? = none, max_level: Int? = none
  var named: Layout? = none
  loop {
    match words.next().utf8() else fail :bad_header {
      "WIDTH" => width = words.number()
      "HEIGHT" => height = words.number()
      "DEPTH" => depth = words.number()
      "MAXVAL" => max_level = words.number()
      "TUPLTYPE" => named = layout_named(words.next())
      "ENDHDR" => break
      else => fail :bad_header
    }
  }

  (some(across), some(down), some(channels), some(most)) =
    (width, height, depth, max_level) else fail :bad_header
  layout = Layout.all.first_where(each => each.channels == channels) else fail :bad_layout
  if named is some(other) and other != layout { fail :bad_header }
  checked_header(across, down, most, layout)
}

fn layout_named(name: [u8]) -> Layout fails Problem {
  Layout.all.first_where(layout => layout.tuple_type.bytes == name) else fail :bad_layout
}

fn checked_header(width: Int, height: Int, max_level: Int, layout: Layout) -> Header fails Problem {
  if max_level != 255 { fail :not_8_bits }
  Header {
    width: Width.of(width) else fail :bad_size,
    height: Height.of(height) else fail :bad_size,
    layout,
  }
}

// A header's words, which blanks and comments separate.
type Words { bytes: [u8], at: Size }

// Leaves `at` on the byte after the word, which has to be there, or the word might go on.
fn Words.next(edit self) -> [u8] fails Problem {
  while @peek().is_space() or @peek() == '#' {
    if @peek() == '#' {
      while @peek() != '\n' and @peek() != '\r' { @at += 1 }
    }

    @at += 1
  }

  start = @at
  while not @peek().is_space() and @peek() != '#' { @at += 1 }
  @bytes[start..@at]
}

fn Words.peek(self) -> u8 fails Problem { @bytes.get(@at) else fail :cut_short }

fn Words.number(edit self) -> Int fails Problem { @next().to_int() else fail :bad_header }

// A picture that every viewer opens is preferred, so RGB is written as a PPM.
pub fn Header.text(self) -> Text {
  if @layout is :rgb { return "P6\n{@width} {@height}\n255\n" }
  "P7\nWIDTH {@width}\nHEIGHT {@height}\nDEPTH {@layout.channels}\nMAXVAL 255\n"
    + "TUPLTYPE {@layout.tuple_type}\nENDHDR\n"
}

// Whether every pixel hides what's beneath it.
pub fn is_solid(bytes: [u8], layout: Layout) -> Bool {
  if not layout.has_alpha { return true }
  for at in layout.channels - 1..bytes.size by layout.channels {
    if bytes[at] != pixel.solid { return false }
  }

  true
}

pub fn make_rgb(edit bytes: List<u8>, layout: Layout) {
  if layout is not :rgb { bytes = from_rgb(to_rgb(bytes, layout)) }
}

pub fn make_rgb_alpha(edit bytes: List<u8>, layout: Layout) {
  if layout is not :rgb_alpha { bytes = from_rgba(to_rgba(bytes, layout)) }
}

pub fn to_rgba(bytes: [u8], layout: Layout) -> List<Rgba> {
  claim if layout is :rgb_alpha {
    result.size == bytes.size / 4
      and every at, paint in result { paint == pixel.rgba_at(bytes, at) }
  }

  count = bytes.size / layout.channels
  match layout {
    :gray => bytes.map(level => Rgba { color: [level; 3], alpha: pixel.solid })
    :gray_alpha =>
      List.filled_by(count, i => Rgba { color: [bytes[2 * i]; 3], alpha: bytes[2 * i + 1] })
    :rgb => List.filled_by(count, i => Rgba { color: rgb_at(bytes, 3 * i), alpha: pixel.solid })
    :rgb_alpha =>
      List.filled_by(count, i => Rgba { color: rgb_at(bytes, 4 * i), alpha: bytes[4 * i + 3] })
  }
}

// Wherever the picture is transparent, white paper shows through.
pub fn to_rgb(bytes: [u8], layout: Layout) -> List<Rgb> {
  claim if layout is :rgb {
    result.size == bytes.size / 3 and every at, color in result { color == pixel.rgb_at(bytes, at) }
  }

  if layout is :rgb {
    return List.filled_by(bytes.size / 3, i => rgb_at(bytes, 3 * i))
  }

  to_rgba(bytes, layout).map(paint => pixel.composite(pixel.paper, paint))
}

inline fn rgb_at(bytes: [u8], at: Int) -> Rgb { [bytes[at], bytes[at + 1], bytes[at + 2]] }

pub fn from_rgb(pixels: [Rgb]) -> List<u8> {
  var bytes = List.filled(3 * pixels.size, u8(0))
  for i, color in pixels { bytes[3 * i..3 * i + 3].copy_from(color) }
  bytes
}

pub fn from_rgba(pixels: [Rgba]) -> List<u8> {
  var bytes = List.filled(4 * pixels.size, u8(0))
  for i, paint in pixels {
    bytes[4 * i..4 * i + 3].copy_from(paint.color)
    bytes[4 * i + 3] = paint.alpha
  }

  bytes
}
