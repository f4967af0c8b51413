// Netpbm pictures with 8 bits a channel: PGM (P5), PPM (P6) and PAM (P7). After a short text
// header, they're just rows of pixels, so they can be read and written a strip at a time.
import ./raster { Header, Height, Layout, Width }

table tuple_type(layout: Layout) -> Str {
  :gray       => "GRAYSCALE"
  :gray_alpha => "GRAYSCALE_ALPHA"
  :rgb        => "RGB"
  :rgb_alpha  => "RGB_ALPHA"
}

pub table Problem | message: Str {
  not_netpbm      | "it isn't a binary PGM, PPM or PAM picture, or a PNG"
  cut_short       | "the picture is cut short"
  bad_header      | "the picture's header is malformed"
  bad_size        | raster.size_rule
  not_8_bits      | "only pictures with 8 bits a channel (MAXVAL 255) can be read"
  bad_layout      | "only gray and RGB pictures, with or without alpha, can be read"
}

// Returns the header and its size in bytes. It fails with `cut_short` if more bytes are needed.
pub fn parse_header(bytes: [u8]) -> (Header, Int) fails Problem {
  claim never panics
  claim if succeeds { 0 < result.1 <= bytes.size }

  var words = Words { bytes, at: 2 }
  header = match bytes.first_items(2) {
    ['P', '5'] => parse_short_header(edit words, :gray)
    ['P', '6'] => parse_short_header(edit words, :rgb)
    ['P', '7'] => parse_pam_header(edit words)
    else => fail :not_netpbm
  }

  // Exactly one blank comes between the last word and the pixels.
  if not bytes[words.at].is_space() { fail :bad_header }
  (header, words.at + 1)
}

fn parse_short_header(edit words: Words, layout: Layout) -> Header fails Problem {
  width = words.number()
  height = words.number()
  checked_header(width, height, words.number(), layout)
}

fn parse_pam_header(edit words: Words) -> Header fails Problem {
  var width: Int? = none, height: Int? = none, depth: Int? = none, max_level: Int? = none
  var named: Layout? = none
  loop {
    match words.next().utf8() else fail :bad_header {
      "WIDTH" => width = words.number()
      "HEIGHT" => height = words.number()
      "DEPTH" => depth = words.number()
      "MAXVAL" => max_level = words.number()
      "TUPLTYPE" => named = layout_named(words.next())
      "ENDHDR" => break
      else => fail :bad_header
    }
  }

  (some(across), some(down), some(channels), some(most)) =
    (width, height, depth, max_level) else fail :bad_header
  layout = Layout.all.first_where(each => each.channels == channels) else fail :bad_layout
  if named is some(other) and other != layout { fail :bad_header }
  checked_header(across, down, most, layout)
}

fn layout_named(name: [u8]) -> Layout fails Problem {
  Layout.all.first_where(layout => tuple_type(layout).bytes == name) else fail :bad_layout
}

fn checked_header(width: Int, height: Int, max_level: Int, layout: Layout) -> Header fails Problem {
  if max_level != 255 { fail :not_8_bits }
  Header {
    width: Width.of(width) else fail :bad_size,
    height: Height.of(height) else fail :bad_size,
    layout,
  }
}

// A header's words, which blanks and comments separate.
type Words { bytes: [u8], at: Size }

// Leaves `at` on the byte after the word, which has to be there, or the word might go on.
fn Words.next(edit self) -> [u8] fails Problem {
  while @peek().is_space() or @peek() == '#' {
    if @peek() == '#' {
      while @peek() != '\n' and @peek() != '\r' { @at += 1 }
    }

    @at += 1
  }

  start = @at
  while not @peek().is_space() and @peek() != '#' { @at += 1 }
  @bytes[start..@at]
}

fn Words.peek(self) -> u8 fails Problem { @bytes.get(@at) else fail :cut_short }

fn Words.number(edit self) -> Int fails Problem { @next().to_int() else fail :bad_header }

// A picture that every viewer opens is preferred, so RGB is written as a PPM.
pub fn head(header: Header) -> Text {
  Header { width, height, layout } = header
  if layout is :rgb { return "P6\n{width} {height}\n255\n" }
  "P7\nWIDTH {width}\nHEIGHT {height}\nDEPTH {layout.channels}\nMAXVAL 255\n"
    + "TUPLTYPE {tuple_type(layout)}\nENDHDR\n"
}
