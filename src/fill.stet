// The three kinds of fill: the color that each gives a pixel, and its bytes in a file. A fill is
// drawn with whole numbers and an exact square root, so that every reader gets the same pixels.
import cursor { Cursor }
import leb128
import ./pixel { Rgb }
import ./range_coder { Damaged }

pub type Fill = flat(Rgb) | graded(Shape, Ramp)

// A shape gives each pixel a position along a ramp, in `unit`s to a pixel.
pub type Shape =
  | down(lean: Lean)           // a straight gradient, where it's y + x * lean / unit
  | across(lean: Lean)         // a straight gradient, where it's x + y * lean / unit
  | round(x: Place, y: Place)  // a glow, where it's the distance from a center, in half pixels

pub const unit = 1024
pub type Lean = Int where -unit <= it <= unit

// These leave room for a center that's well outside the widest strip.
pub const max_place = 1 << 20
pub type Place = Int where -max_place <= it <= max_place
pub type Length = Int where 1 <= it <= max_place

pub const max_stops = 17
pub type Stops = List<Rgb> where 2 <= it.size <= max_stops

// Gaps between stops for each pixel, times 2^24, which saves a division a pixel.
pub type Scale = u32 where it <= 1 << 28

// Colors that are evenly spaced over `length` pixels from `start`, and blended between. Past either
// end, the nearest blend carries on until it reaches 0 or 255.
pub type Ramp {
  pub readonly start: Place,
  pub readonly length: Length,
  pub readonly stops: Stops,
  pub readonly scale: Scale,
}
  claim @scale == ((@stops.size - 1) << 24) / @length

pub fn Ramp.new(start: Place, length: Length, take stops: Stops) -> Ramp {
  scale = u32(((stops.size - 1) << 24) / length)
  Ramp { start, length, stops, scale }
}

pub inline fn Shape.position(self, x: u16, y: u16) -> Int {
  match self {
    :down(lean) => Int(y) * unit + Int(x) * lean
    :across(lean) => Int(x) * unit + Int(y) * lean
    :round(center_x, center_y) =>
      distance(2 * Int(x) - center_x, 2 * Int(y) - center_y) * (unit / 32)
  }
}

// How far a pixel can be from a glow's center, across or down, in half pixels.
pub type Offset = Int where -max_offset <= it <= max_offset
const max_offset = max_place + (1 << 18)

// In 32nds of a pixel, rounded down.
pub inline fn distance(dx: Offset, dy: Offset) -> Int {
  claim 0 <= result < 1 << 25 and is_root(result, 256 * (dx * dx + dy * dy))

  (256 * (dx * dx + dy * dy)).isqrt()
}

pub spec fn is_root(root: Int, square: Int) -> Bool {
  root >= 0 and root * root <= square < (root + 1) * (root + 1)
}

pub inline fn Ramp.color_at(self, position: Int) -> Rgb {
  // This counts gaps between stops, in 4,096ths.
  along = ((position - @start * unit) * @scale) >> 22
  gap = (along >> 12).clamp(0, @stops.size - 2)
  share = along - gap * 4096
  (from, to) = (@stops[gap], @stops[gap + 1])
  [mix(from[0], to[0], share), mix(from[1], to[1], share), mix(from[2], to[2], share)]
}

inline fn mix(from: u8, to: u8, share: Int) -> u8 {
  u8((from + (((Int(to) - from) * share + 2048) >> 12)).clamp(0, 255))
}

pub inline fn Fill.color_at(self, x: u16, y: u16) -> Rgb {
  match self {
    :flat(color) => color
    :graded(shape, ramp) => ramp.color_at(shape.position(x, y))
  }
}

// A fill starts with a byte that's 0 if it's flat, and is then followed by its color. Otherwise
// that byte is 4 times the count of stops, plus 1, 2 or 3 for the shape. Then come the shape's
// numbers and the ramp's start and length, as zigzag LEB128, and the stops.
pub spec fn Fill.spelling(self) -> [u8] {
  claim if self is :graded(_, ramp) {
    result.size >= least_bytes(ramp.stops.size)
  } else {
    result.size == 4
  }

  match self {
    :flat(color) => [0] + color
    :graded(shape, ramp) =>
      [u8(4 * ramp.stops.size + shape.tag())] + shape.spelling() + ramp.spelling()
  }
}

spec fn Shape.spelling(self) -> [u8] {
  claim result.size >= 1

  match self {
    :down(lean) | :across(lean) => number_spelling(lean)
    :round(x, y) => number_spelling(x) + number_spelling(y)
  }
}

spec fn Ramp.spelling(self) -> [u8] {
  claim result.size >= 2 + 3 * @stops.size

  number_spelling(@start) + number_spelling(@length) + colors_spelling(@stops)
}

spec fn number_spelling(number: Place) -> [u8] {
  claim result.size >= 1

  leb128.encoding(leb128.zigzag(number))
}

spec fn colors_spelling(colors: [Rgb]) -> [u8] {
  claim result.size == 3 * colors.size

  last = colors.last() else return []
  colors_spelling(colors[..colors.size - 1]) + last
}

fn Shape.tag(self) -> Int {
  match self {
    :down(_) => 1
    :across(_) => 2
    :round(_, _) => 3
  }
}

pub fn Fill.bytes(self) -> List<u8> {
  claim result == @spelling()

  (shape, ramp) = match self {
    :flat(color) => return concat([[0], color])
    :graded(shape, ramp) => (shape, ramp)
  }

  var out: List<u8> = [u8(4 * ramp.stops.size + shape.tag())]
  match shape {
    :down(lean) | :across(lean) => put_number(edit out, lean)
    :round(x, y) => {
      put_number(edit out, x)
      put_number(edit out, y)
    }
  }

  put_number(edit out, ramp.start)
  put_number(edit out, ramp.length)
  spec head = out
  for index, stop in ramp.stops {
    invariant out == head + colors_spelling(ramp.stops[..index])

    out.extend(stop)
  }

  out
}

fn put_number(edit out: List<u8>, number: Place) {
  claim out == old out + number_spelling(number)

  leb128.put_zigzag(edit out, number)
}

// No graded fill with this many stops takes fewer bytes.
pub fn least_bytes(stop_count: Int) -> Int { 4 + 3 * stop_count }

pub fn parse(edit input: Cursor) -> Fill fails Damaged | cursor.Error {
  // A fill reads back.
  claim every fill: Fill {
    if (old input.rest).starts_with(fill.spelling()) {
      succeeds and result == fill and old input.rest == fill.spelling() + input.rest
    }
  }

  first = input.u8()
  if first == 0 { return :flat(parse_color(edit input)) }
  shape = parse_shape(edit input, first % 4)
  :graded(shape, parse_ramp(edit input, first / 4))
}

fn parse_shape(edit input: Cursor, tag: u8) -> Shape fails Damaged | cursor.Error {
  claim every shape: Shape {
    if shape.tag() == tag and (old input.rest).starts_with(shape.spelling()) {
      succeeds and result == shape and old input.rest == shape.spelling() + input.rest
    }
  }

  match tag {
    1 => :down(Lean.of(parse_number(edit input)) else fail Damaged {})
    2 => :across(Lean.of(parse_number(edit input)) else fail Damaged {})
    3 => :round(parse_number(edit input), parse_number(edit input))
    else => fail Damaged {}
  }
}

fn parse_ramp(edit input: Cursor, stop_count: u8) -> Ramp fails Damaged | cursor.Error {
  claim every ramp: Ramp {
    if ramp.stops.size == stop_count and (old input.rest).starts_with(ramp.spelling()) {
      succeeds and result == ramp and old input.rest == ramp.spelling() + input.rest
    }
  }

  start = parse_number(edit input)
  length = Length.of(parse_number(edit input)) else fail Damaged {}
  colors = parse_colors(edit input, stop_count)
  Ramp(start, length, Stops.of(colors) else fail Damaged {})
}

fn parse_number(edit input: Cursor) -> Place fails Damaged | cursor.Error {
  claim every number: Place {
    if (old input.rest).starts_with(number_spelling(number)) {
      succeeds and result == number and old input.rest == number_spelling(number) + input.rest
    }
  }

  Place.of(input.zigzag_varint()) else fail Damaged {}
}

fn parse_colors(edit input: Cursor, count: u8) -> List<Rgb> fails cursor.Error {
  claim succeeds == ((old input.rest).size >= 3 * count)
  claim if succeeds { input.rest == (old input.rest)[3 * count..] }
  claim every colors: List<Rgb> {
    if colors.size == count and (old input.rest).starts_with(colors_spelling(colors)) {
      succeeds and result == colors
    }
  }

  var found = List<Rgb>()
  for index in 0..Int(count) {
    invariant (old input.rest).size >= 3 * index and input.rest == (old input.rest)[3 * index..]

    found.push(parse_color(edit input))
  }

  found
}

fn parse_color(edit input: Cursor) -> Rgb { [input.u8(), input.u8(), input.u8()] }
