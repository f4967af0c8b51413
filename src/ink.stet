// Codes a strip of the ink layer without loss, even the colors of pixels that are fully clear.
//
// Most of a row of line art is the same as the row above, so each row is cut into chunks, and one
// bit says whether a chunk repeats the one above it. In the others, each pixel's alpha is guessed
// from its neighbors, and its color is usually that of the last pixel.
import masks
import ./netpbm { Width }
import ./pixel
import ./range_coder { Damaged, Decoder, Encoder, NumberOdds, Odds }

const chunk_size = 16

// `ink` has four bytes for each pixel: red, green, blue and alpha.
pub fn encode(ink: [u8], width: Width) -> List<u8> {
  var out = Encoder(), model = Model(width)
  (row_size, blank_row) = (4 * width, List.filled(4 * width, u8(0)))
  for start in 0..ink.size by row_size {
    above = if start == 0 { blank_row[..] } else { ink[start - row_size..start] }
    out = write_row(out, edit model, above, ink[start..start + row_size])
  }

  out.finish()
}

// The coder is taken and returned, so that it stays in registers.
simd fn write_row(take coder: Encoder, edit model: Model, above: [u8], row: [u8]) -> Encoder {
  require above.size == row.size

  var out = coder, context = model.first_context(), column: Size = 0
  columns = model.repeated.size - 1
  while column < columns {
    if context == amid_repeats {
      first = column
      column += out.ones(edit model.repeats[0b111], none, columns - first, k => {
        model.repeated[first + k + 1] and is_same_chunk(row, above, first + k)
      })

      if column == columns { break }
    }

    context = model.next_context(context, column)
    repeats = is_same_chunk(row, above, column)
    out.bit(edit model.repeats[context], repeats)
    context = model.note_chunk(context, column, repeats)
    if not repeats {
      model.pixels.write_chunk(edit out, above, row, column * chunk_size)
    }

    column += 1
  }

  out
}

inline fn PixelModel.write_chunk(edit self, edit out: Encoder, above: [u8], row: [u8], left: Size) {
  right = min(left + chunk_size, row.size / 4)
  var around = Neighbors(above, left, if left > 0 { row[4 * left - 1] } else { above[3] }), x = left
  bare = clear_above(above, left, around.up_left)
  while x < right {
    if @is_amid_clear(around, bare >> (x - left)) {
      (start, last) = (x, @colors[0].last)
      x += out.ones(
        edit @is_clear[0],
        @colors[0].is_last[0],
        bare_run(bare, x - left),
        k => row.load_le32(4 * (start + k)) == last,
      )
      if x == right { break }
    }

    alpha = row[4 * x + 3]
    around.look_ahead(above, x)
    @write_pixel(edit out, around, color_at(above, x), color_at(row, x), alpha)
    around.advance(alpha)
    x += 1
  }
}

inline fn PixelModel.write_pixel(
  edit self,
  edit out: Encoder,
  around: Neighbors,
  above: u32,
  color: u32,
  alpha: u8,
) {
  if alpha == 0 {
    out.bit(edit @is_clear[around.shape()], true)
    @colors[0].write(edit out, above, color)
  } else {
    out.bit(edit @is_clear[around.shape()], false)
    out.bit(edit @is_solid[around.shape()], alpha == pixel.solid)
    if alpha != pixel.solid {
      out.signed(edit @alpha_error[around.roughness()], alpha - around.guess())
    }

    @colors[1].write(edit out, above, color)
  }
}

inline fn is_same_chunk(row: [u8], above: [u8], column: Int) -> Bool {
  require row.size == above.size

  start = 4 * chunk_size * column
  if start + 4 * chunk_size > row.size { return row[start..] == above[start..] }
  masks.bitmask_x64(k => row[start + k] != above[start + k]) == 0
}

// Decodes a row at a time. Each row starts as the one above, so a chunk that repeats needs no work.
pub type Reader { input: Decoder, model: Model, pub readonly row: List<u8> }
  claim fits(@model, @row)

spec fn fits(model: Model, row: [u8]) -> Bool {
  4 <= row.size <= 4 * 0xffff
    and row.size % 4 == 0
    and model.repeated.size == (row.size / 4).ceil_div(chunk_size) + 1
}

pub fn Reader.new(bytes: [u8], width: Width) -> Reader fails Damaged {
  Reader { input: Decoder(bytes), model: Model(width), row: List.filled(4 * width, u8(0)) }
}

pub fn Reader.advance(edit self) fails Damaged {
  claim never panics

  @input = read_row(@input, edit @model, edit @row)
}

pub fn Reader.finish(self) fails Damaged { @input.finish() }

simd fn read_row(coder: Decoder, edit model: Model, edit row: [u8]) -> Decoder fails Damaged {
  proved require fits(model, row)
  claim never panics
  claim fits(model, row)

  var input = coder, context = model.first_context(), column: Size = 0
  columns = model.repeated.size - 1

  // The alpha that was above the last pixel, if the last chunk has overwritten it.
  var up_left: u8? = none
  while column < columns {
    invariant column <= columns and fits(model, row)

    if context == amid_repeats {
      first = column
      column += input.ones(
        edit model.repeats[0b111],
        none,
        columns - first,
        k => model.repeated[first + k + 1],
      )
      if column == columns { break }
    }

    context = model.next_context(context, column)
    repeats = input.bit(edit model.repeats[context])
    context = model.note_chunk(context, column, repeats)
    up_left = if repeats {
      none
    } else {
      model.pixels.read_chunk(edit input, edit row, column * chunk_size, up_left)
    }

    column += 1
  }

  input
}

// Returns the alpha that was above its last pixel.
inline fn PixelModel.read_chunk(
  edit self,
  edit input: Decoder,
  edit row: [u8],
  left: Size,
  up_left: u8?,
) -> u8 fails Damaged {
  require row.size % 4 == 0, 4 * left < row.size
  claim never panics

  right = min(left + chunk_size, row.size / 4)
  var around = Neighbors(row, left, row[max(4 * left - 1, 3)]), x = left
  if up_left is some(alpha) { around.up_left = alpha }
  bare = clear_above(row, left, around.up_left)
  while x < right {
    invariant left <= x <= right

    if @is_amid_clear(around, bare >> (x - left)) {
      (start, most) = (x, bare_run(bare, x - left))
      x += input.ones(edit @is_clear[0], @colors[0].is_last[0], most, _ => true)
      for at in start..x { row.store_le32(4 * at, @colors[0].last) }
      if x == right { break }
    }

    around.look_ahead(row, x)
    (color, alpha) = @read_pixel(edit input, around, color_at(row, x))
    row.store_le32(4 * x, color | (u32(alpha) << 24))
    around.advance(alpha)
    x += 1
  }

  around.up_left
}

inline fn PixelModel.read_pixel(
  edit self,
  edit input: Decoder,
  around: Neighbors,
  above: u32,
) -> (u32, u8) fails Damaged {
  claim never panics

  if input.bit(edit @is_clear[around.shape()]) { return (@colors[0].read(edit input, above), 0) }
  alpha = if input.bit(edit @is_solid[around.shape()]) {
    pixel.solid
  } else {
    error = input.signed(edit @alpha_error[around.roughness()])
    u8.of(around.guess() + error) else fail Damaged {}
  }

  // A damaged strip can reach an alpha of 0 this way too.
  (@colors[Int(alpha > 0)].read(edit input, above), alpha)
}

pub fn decode(bytes: [u8], width: Width, rows: Int) -> List<u8> fails Damaged {
  var reader = Reader(bytes, width), ink = List<u8>()
  for _ in 0..rows {
    reader.advance()
    ink.extend(reader.row)
  }

  reader.finish()
  ink
}

// Whether `decode` would return this ink. It keeps only a row in memory.
pub fn decodes_to(bytes: [u8], width: Width, rows: Size, ink: [u8]) -> Bool fails Damaged {
  claim if succeeds and result { decode(bytes, width, rows) == ink }

  var reader = Reader(bytes, width), at: Size = 0
  for y in 0..rows {
    invariant identical(reader, decode.given(bytes, width, rows).after(y).reader)
    invariant ink[..at] == decode.given(bytes, width, rows).after(y).ink

    reader.advance()
    if not ink[at..].starts_with(reader.row) { return false }
    at += reader.row.size
  }

  reader.finish()
  at == ink.size
}

// The pixels of a chunk whose three neighbors above are all clear, or none if the chunk is short.
inline fn clear_above(above: [u8], left: Size, up_left: u8) -> u32 {
  claim result <= 0xffff and (result == 0 or 4 * (left + chunk_size) <= above.size)

  if 4 * (left + chunk_size) > above.size { return 0 }
  chunk = above[4 * left..4 * (left + chunk_size)]
  inked = u32(masks.bitmask_x16(k => chunk.load_le32(4 * k) >= 1 << 24))
  is_next_inked = (above.get(4 * (left + chunk_size) + 3) else 0) != 0
  beside = u32(Int(up_left != 0)) | (u32(Int(is_next_inked)) << (chunk_size - 1))
  ~(inked | (inked << 1) | (inked >> 1) | beside) & 0xffff
}

// How many of the mask's pixels there are in a row, from pixel `first` on.
inline fn bare_run(bare: u32, first: masks.Lane16) -> Size {
  claim if bare <= 0xffff { first + result <= chunk_size }
  claim every k in first..first + result { has_bit(bare, k) }

  (~(bare >> first)).trailing_zeros()
}

// Red is the lowest byte.
inline fn color_at(row: [u8], x: Int) -> u32 { row.load_le32(4 * x) & 0xff_ffff }

// The alphas of the four pixels that are already known. One that's outside the strip is stood in
// for by the one above.
data Neighbors { left: u8, up_left: u8, up: u8, up_right: u8 = 0 }

inline fn Neighbors.new(above: [u8], x: Size, left: u8) -> Neighbors {
  Neighbors { left, up_left: above[max(4 * x - 1, 3)], up: above[4 * x + 3] }
}

inline fn Neighbors.look_ahead(edit self, above: [u8], x: Int) {
  @up_right = above.get(4 * x + 7) else @up
}

inline fn Neighbors.advance(edit self, alpha: u8) {
  (@left, @up_left, @up) = (alpha, @up, @up_right)
}

// An alpha is clear, faint, dark or solid.
type Grade = u8 where it <= 3
const grades: [Grade; 256] = grade_table()

fn grade_table() -> [Grade; 256] {
  var all: [Grade; 256] = [0; 256]
  for alpha in 1..256 { all[alpha] = u8(1 + Int(alpha > 127) + Int(alpha == 255)) }
  all
}

inline fn Neighbors.shape(self) -> Int {
  64 * Int(grades[@left]) + 16 * Int(grades[@up]) + 4 * Int(grades[@up_left]) + grades[@up_right]
}

inline fn Neighbors.guess(self) -> Int { (Int(@left) + @up - @up_left).clamp(1, 254) }

// From 0 to 10.
inline fn Neighbors.roughness(self) -> Int {
  (left, up) = (Int(@left), Int(@up))
  u64((left - @up_left).abs() + (up - @up_left).abs() + (up - @up_right).abs()).bit_width()
}

// All that the encoder and the decoder have both learned so far.
type Model {
  repeats: [Odds; 8] = [Odds(); 8],
  repeated: List<Bool>,  // the latest answer in each column of chunks, and a spare
  pixels: PixelModel = PixelModel {},
}

type PixelModel {
  is_clear: [Odds; 256] = [Odds(); 256],
  is_solid: [Odds; 256] = [Odds(); 256],
  alpha_error: [NumberOdds; 11] = [NumberOdds(); 11],
  colors: [ColorModel; 2] = [ColorModel {}; 2],  // of clear pixels, and of the others
}

type ColorModel {
  last: u32 = 0,
  has_changed: Bool = false,
  is_last: [Odds; 2] = [Odds(); 2],
  is_above: Odds = Odds(),
  changes: [NumberOdds; 3] = [NumberOdds(); 3],
}

fn Model.new(width: Width) -> Model {
  Model { repeated: List.filled(width.ceil_div(chunk_size) + 1, true) }
}

// Half of the pixels that are coded are clear, amid clear neighbors, and of the last color. Each of
// those takes two 1s, so a run of them has a loop of its own. `bare` starts at this pixel.
inline fn PixelModel.is_amid_clear(self, around: Neighbors, bare: u32) -> Bool {
  (around.left == 0) & (bare & 1 == 1) & (not @colors[0].has_changed)
}

// A bit each for whether the chunks to the left, above, and above to the right repeated. Between
// chunks, it has just the first two for the next one.
type Context = Int where 0 <= it < 8

const amid_repeats: Context = 0b11

inline fn Model.first_context(self) -> Context { 2 + Int(@repeated[0]) }

inline fn Model.next_context(self, context: Context, column: Int) -> Context {
  2 * (context & 3) + Int(@repeated[column + 1])
}

inline fn Model.note_chunk(edit self, context: Context, column: Int, repeats: Bool) -> Context {
  @repeated[column] = repeats
  2 * Int(repeats) + (context & 1)
}

inline fn ColorModel.write(edit self, edit out: Encoder, above: u32, color: u32) {
  if color == @last {
    out.bit(edit @is_last[Int(@has_changed)], true)
    @has_changed = false
  } else {
    out = @write_change(replace(edit out, Encoder()), above, color)
  }
}

// A new color is coded by how each channel changed, less the change in the channel before it.
fn ColorModel.write_change(edit self, take coder: Encoder, above: u32, color: u32) -> Encoder {
  var out = coder
  out.bit(edit @is_last[Int(@has_changed)], false)
  out.bit(edit @is_above, color == above)
  if color != above {
    var previous = 0
    for channel in 0..3 {
      change = Int(color.le_bytes()[channel]) - @last.le_bytes()[channel]
      out.signed(edit @changes[channel], change - previous)
      previous = change
    }
  }

  (@last, @has_changed) = (color, true)
  out
}

inline fn ColorModel.read(edit self, edit input: Decoder, above: u32) -> u32 {
  if input.bit(edit @is_last[Int(@has_changed)]) {
    @has_changed = false
  } else {
    input = @read_change(input, above)
  }

  @last
}

fn ColorModel.read_change(edit self, coder: Decoder, above: u32) -> Decoder fails Damaged {
  claim never panics

  var input = coder
  @has_changed = true
  if input.bit(edit @is_above) {
    @last = above
    return input
  }

  var levels = @last.le_bytes(), change = 0
  for channel in 0..3 {
    change += input.signed(edit @changes[channel])
    levels[channel] = u8.of(levels[channel] + change) else fail Damaged {}
  }

  @last = levels.load_le32(0)
  input
}
