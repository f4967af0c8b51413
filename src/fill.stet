// The three kinds of fill: the color that each gives a pixel, and its bytes in a file. A fill is
// drawn with whole numbers and an exact square root, so that every reader gets the same pixels.
import cursor { Cursor }
import leb128
import ./pixel { Rgb }
import ./range_coder { Damaged }

pub type Fill = flat(Rgb) | graded(Shape, Ramp)

// A shape gives each pixel a position along a ramp, in `unit`s to a pixel.
pub type Shape =
  | down(lean: Lean)           // a straight gradient, where it's y + x * lean / unit
  | across(lean: Lean)         // a straight gradient, where it's x + y * lean / unit
  | round(x: Place, y: Place)  // a glow, where it's the distance from a center, in half pixels

pub const unit = 1024
pub type Lean = Int where -unit <= it <= unit

// These leave room for a center that's well outside the widest strip.
pub const max_place = 1 << 20
pub type Place = Int where -max_place <= it <= max_place
pub type Length = Int where 1 <= it <= max_place

pub const max_stops = 17
pub type Stops = List<Rgb> where 2 <= it.size <= max_stops

// Gaps between stops for each pixel, times 2^24, which saves a division a pixel.
pub type Scale = u32 where it <= 1 << 28

// Colors that are evenly spaced over `length` pixels from `start`, and blended between. Past either
// end, the nearest blend carries on until it reaches 0 or 255.
pub type Ramp {
  pub readonly start: Place,
  pub readonly length: Length,
  pub readonly stops: Stops,
  pub readonly scale: Scale,
}

pub fn Ramp.new(start: Place, length: Length, take stops: Stops) -> Ramp {
  scale = u32(((stops.size - 1) << 24) / length)
  Ramp { start, length, stops, scale }
}

pub inline fn Shape.position(self, x: u16, y: u16) -> Int {
  match self {
    :down(lean) => Int(y) * unit + Int(x) * lean
    :across(lean) => Int(x) * unit + Int(y) * lean
    :round(center_x, center_y) =>
      distance(2 * Int(x) - center_x, 2 * Int(y) - center_y) * (unit / 32)
  }
}

// How far a pixel can be from a glow's center, across or down, in half pixels.
pub type Offset = Int where -max_offset <= it <= max_offset
const max_offset = max_place + (1 << 18)

// In 32nds of a pixel, rounded down.
pub inline fn distance(dx: Offset, dy: Offset) -> Int {
  claim 0 <= result < 1 << 25 and is_root(result, 256 * (dx * dx + dy * dy))

  (256 * (dx * dx + dy * dy)).isqrt()
}

pub spec fn is_root(root: Int, square: Int) -> Bool {
  root >= 0 and root * root <= square < (root + 1) * (root + 1)
}

pub inline fn Ramp.color_at(self, position: Int) -> Rgb {
  // This counts gaps between stops, in 4,096ths.
  along = ((position - @start * unit) * @scale) >> 22
  gap = (along >> 12).clamp(0, @stops.size - 2)
  share = along - gap * 4096
  (from, to) = (@stops[gap], @stops[gap + 1])
  [mix(from[0], to[0], share), mix(from[1], to[1], share), mix(from[2], to[2], share)]
}

inline fn mix(from: u8, to: u8, share: Int) -> u8 {
  u8((from + (((Int(to) - from) * share + 2048) >> 12)).clamp(0, 255))
}

pub inline fn Fill.color_at(self, x: u16, y: u16) -> Rgb {
  match self {
    :flat(color) => color
    :graded(shape, ramp) => ramp.color_at(shape.position(x, y))
  }
}

// A fill starts with a byte that's 0 if it's flat, and is then followed by its color. Otherwise
// that byte is 4 times the count of stops, plus 1, 2 or 3 for the shape. Then come the shape's
// numbers and the ramp's start and length, as zigzag LEB128, and the stops.
pub fn Fill.bytes(self) -> List<u8> {
  (shape, ramp) = match self {
    :flat(color) => return concat([[0], color])
    :graded(shape, ramp) => (shape, ramp)
  }

  (tag, numbers): (Int, List<Int>) = match shape {
    :down(lean) => (1, [lean])
    :across(lean) => (2, [lean])
    :round(x, y) => (3, [x, y])
  }

  var out: List<u8> = [u8(4 * ramp.stops.size + tag)]
  for number in numbers + [ramp.start, ramp.length] { leb128.put_zigzag(edit out, number) }
  for stop in ramp.stops { out.extend(stop) }
  out
}

// No graded fill with this many stops takes fewer bytes.
pub fn least_bytes(stop_count: Int) -> Int { 4 + 3 * stop_count }

pub fn parse(edit input: Cursor) -> Fill fails Damaged | cursor.Error {
  first = input.u8()
  if first == 0 { return :flat(parse_color(edit input)) }

  shape: Shape = match first % 4 {
    1 => :down(Lean.of(input.zigzag_varint()) else fail Damaged {})
    2 => :across(Lean.of(input.zigzag_varint()) else fail Damaged {})
    3 => :round(parse_place(edit input), parse_place(edit input))
    else => fail Damaged {}
  }

  start = parse_place(edit input)
  length = Length.of(input.zigzag_varint()) else fail Damaged {}
  var colors = List<Rgb>()
  for _ in 0..first / 4 { colors.push(parse_color(edit input)) }
  :graded(shape, Ramp(start, length, Stops.of(colors) else fail Damaged {}))
}

fn parse_place(edit input: Cursor) -> Place { Place.of(input.zigzag_varint()) else fail Damaged {} }

fn parse_color(edit input: Cursor) -> Rgb { [input.u8(), input.u8(), input.u8()] }
