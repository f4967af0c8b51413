// Codes a strip of the ink layer without loss, even the colors of pixels that are fully clear.
//
// Most of a row of line art is the same as the row above, so each row is cut into chunks, and one
// bit says whether a chunk repeats the one above it. In the others, each pixel's alpha is guessed
// from its neighbors, and its color is usually that of the last pixel.
part proofs/ink

import masks
import ./pixel { byte_at }
import ./range_coder {
  Damaged, Decoder, Encoder, Interval, NumberOdds, Odds, put_bit, put_ones, put_signed,
}
import ./raster { Width }

const chunk_size = 16

// `ink` has four bytes for each pixel: red, green, blue and alpha.
pub fn encode(ink: [u8], width: Width) -> List<u8> {
  require ink.size % (4 * width) == 0
  claim never panics
  claim is_coded(result, ink, width)

  var out = Encoder(), model = Model(width)
  (row_size, blank_row) = (4 * width, List.filled(4 * width, u8(0)))
  for y in 0..ink.size / row_size {
    invariant y * row_size <= ink.size and (out.interval(), model) == put_rows(ink, width, y)

    start = y * row_size
    above = if y == 0 { blank_row[..] } else { ink[start - row_size..start] }
    out = write_row(out, edit model, above, ink[start..start + row_size])
  }

  out.finish()
}

// The coder is taken and returned, so that it stays in registers.
simd fn write_row(take coder: Encoder, edit model: Model, above: [u8], row: [u8]) -> Encoder {
  require above.size == row.size
  proved require fits(model, row)
  claim never panics
  claim (result.interval(), model) == put_row(coder.interval(), old model, above, row)

  spec start = coder.interval()
  var out = coder, context = model.first_context(), column: Size = 0
  columns = model.repeated.size - 1
  while column < columns {
    invariant column <= columns
      and (out.interval(), model) == put_chunks(start, old model, above, row, column)
    invariant fits(model, row) and context == context_at(model, column)

    if context == amid_repeats {
      first = column
      column += out.ones(edit model.repeats[0b111], none, columns - first, k => {
        model.repeated[first + k + 1] and is_same_chunk(row, above, first + k)
      })

      proof repeats_are_ones(start, old model, above, row, first, column - first)
      prove (out.interval(), model) == put_chunks(start, old model, above, row, column)
      if column == columns { break }
    }

    prove context == context_at(model, column)
    context = model.next_context(context, column)
    repeats = is_same_chunk(row, above, column)
    out.bit(edit model.repeats[context], repeats)
    context = model.note_chunk(context, column, repeats)
    if not repeats {
      model.pixels.write_chunk(edit out, above, row, column * chunk_size)
    }

    column += 1
  }

  out
}

inline fn PixelModel.write_chunk(edit self, edit out: Encoder, above: [u8], row: [u8], left: Size) {
  require above.size == row.size, row.size % 4 == 0, 4 * left < row.size
  spec opening = (old out).interval()
  claim never panics
  claim (out.interval(), self)
    == put_pixels(opening, old self, above, row, left, chunk_end(row, left))

  right = min(left + chunk_size, row.size / 4)
  var around = Neighbors(above, left, if left > 0 { row[4 * left - 1] } else { above[3] }), x = left
  bare = clear_above(above, left, around.up_left)
  while x < right {
    invariant left <= x <= right and around.are_at(above, row, x)
    invariant (out.interval(), self) == put_pixels(opening, old self, above, row, left, x)

    if @is_amid_clear(around, bare >> (x - left)) {
      (start, last) = (x, @colors[0].last)
      x += out.ones(
        edit @is_clear[0],
        @colors[0].is_last[0],
        bare_run(bare, x - left),
        k => row.load_le32(4 * (start + k)) == last,
      )
      prove every at in start..x { is_bare(above, at) and is_clear_with(row, at, last) } by {
        prove has_bit(bare, at - left) and row.load_le32(4 * (start + (at - start))) == last
        word_parts(row, at)
      }

      proof clear_pixels_are_ones(opening, old self, above, row, left, start, x)
      prove (out.interval(), self) == put_pixels(opening, old self, above, row, left, x)
      prove around.are_at(above, row, x) by {
        if x > start {
          prove is_bare(above, start) and is_bare(above, x - 1) and is_clear_with(row, x - 1, last)
        }
      }

      if x == right { break }
    }

    alpha = row[4 * x + 3]
    around.look_ahead(above, x)
    prove around == neighbors_of(above, row, x)
    @write_pixel(edit out, around, color_at(above, x), color_at(row, x), alpha)
    around.advance(alpha)
    x += 1
  }
}

inline fn PixelModel.write_pixel(
  edit self,
  edit out: Encoder,
  around: Neighbors,
  above: Color,
  color: Color,
  alpha: u8,
) {
  claim never panics
  claim (out.interval(), self)
    == put_pixel((old out).interval(), old self, around, above, color, alpha)

  if alpha == 0 {
    out.bit(edit @is_clear[around.shape()], true)
    @colors[0].write(edit out, above, color)
  } else {
    out.bit(edit @is_clear[around.shape()], false)
    out.bit(edit @is_solid[around.shape()], alpha == pixel.solid)
    if alpha != pixel.solid {
      out.signed(edit @alpha_error[around.roughness()], alpha - around.guess())
    }

    @colors[1].write(edit out, above, color)
  }
}

inline fn is_same_chunk(row: [u8], above: [u8], column: Int) -> Bool {
  require row.size == above.size
  claim result == repeats_above(above, row, column)

  start = 4 * chunk_size * column
  if start + 4 * chunk_size > row.size {
    prove every at in start..row.size {
      row[start..][at - start] == row[at] and above[start..][at - start] == above[at]
    }

    return row[start..] == above[start..]
  }

  changes = masks.bitmask_x64(k => row[start + k] != above[start + k])
  prove every at in start..start + 4 * chunk_size {
    has_bit(changes, at - start) == (row[at] != above[at])
  }

  prove changes == 0
    or row[start + masks.first_set_bit(changes)] != above[start + masks.first_set_bit(changes)]
  changes == 0
}

// Decodes a row at a time. Each row starts as the one above, so a chunk that repeats needs no work.
pub type Reader { input: Decoder, model: Model, pub readonly row: List<u8> }
  claim fits(@model, @row)

pub fn Reader.new(bytes: [u8], width: Width) -> Reader fails Damaged {
  Reader { input: Decoder(bytes), model: Model(width), row: List.filled(4 * width, u8(0)) }
}

pub fn Reader.advance(edit self) fails Damaged {
  claim never panics

  @input = read_row(@input, edit @model, edit @row)
}

pub fn Reader.finish(self) fails Damaged { @input.finish() }

simd fn read_row(coder: Decoder, edit model: Model, edit row: [u8]) -> Decoder fails Damaged {
  proved require fits(model, row)
  spec start = coder.interval()
  claim never panics
  claim fits(model, row)
  claim if succeeds { result.bytes == coder.bytes }
  claim every written: [u8] {
    if has_row(coder.bytes, start, old model, old row, written) {
      succeeds
        and row == written
        and (result.interval(), model) == put_row(start, old model, old row, written)
    }
  }

  spec above = row
  var input = coder, context = model.first_context(), column: Size = 0
  columns = model.repeated.size - 1

  // The alpha that was above the last pixel, if the last chunk has overwritten it.
  var up_left: u8? = none
  while column < columns {
    invariant column <= columns and fits(model, row) and input.bytes == coder.bytes
    invariant context == context_at(model, column) and (context < 2 or up_left is none)
    invariant every written: [u8] {
      if has_row(coder.bytes, start, old model, above, written) {
        (input.interval(), model) == put_chunks(start, old model, above, written, column)
          and is_part_way(row, above, written, column * chunk_size)
          and (column == columns or knows_up_left(up_left, row, above, column * chunk_size))
      }
    }

    if context == amid_repeats {
      first = column
      column += input.ones(
        edit model.repeats[0b111],
        none,
        columns - first,
        k => model.repeated[first + k + 1],
      )
      prove every written: [u8] {
        if has_row(coder.bytes, start, old model, above, written) {
          (input.interval(), model) == put_chunks(start, old model, above, written, column)
            and is_part_way(row, above, written, column * chunk_size)
            and (column == columns or knows_up_left(up_left, row, above, column * chunk_size))
        }
      } by {
        ones_are_repeats(coder.bytes, start, old model, above, written, first, column - first)
        repeats_are_ones(start, old model, above, written, first, column - first)
        repeats_need_no_work(row, above, written, first, column)
      }

      if column == columns { break }
    }

    prove context == context_at(model, column)
    prove every written: [u8] {
      if has_row(coder.bytes, start, old model, above, written) {
        put_chunk(input.interval(), model, above, written, column)
            == put_chunks(start, old model, above, written, column + 1)
          and put_chunk(input.interval(), model, above, written, column).0.holds(coder.bytes)
      }
    } by {
      chunks_nest(coder.bytes, start, old model, above, written, column + 1, columns)
    }

    context = model.next_context(context, column)
    prove every written: [u8] {
      if has_row(coder.bytes, start, old model, above, written) {
        put_bit(input.interval(), model.repeats[context], repeats_above(above, written, column)).0
          .holds(coder.bytes)
      }
    }

    repeats = input.bit(edit model.repeats[context])
    context = model.note_chunk(context, column, repeats)
    prove every written: [u8] {
      if has_row(coder.bytes, start, old model, above, written) {
        repeats == repeats_above(above, written, column)
          and (repeats
            or has_chunk(
              coder.bytes,
              input.interval(),
              model.pixels,
              above,
              written,
              column * chunk_size,
            ))
      }
    }

    up_left = if repeats {
      none
    } else {
      model.pixels.read_chunk(edit input, edit row, column * chunk_size, up_left, proof_only(above))
    }

    column += 1
  }

  input
}

// Returns the alpha that was above its last pixel. `above` is what the row was at first.
inline fn PixelModel.read_chunk(
  edit self,
  edit input: Decoder,
  edit row: [u8],
  left: Size,
  up_left: u8?,
  above: ProofOnly<List<u8>>,
) -> u8 fails Damaged {
  require row.size % 4 == 0, 4 * left < row.size
  spec opening = (old input).interval()
  spec bytes = old input.bytes
  claim never panics
  claim input.bytes == bytes
  claim every written: [u8] {
    if has_chunk(bytes, opening, old self, above, written, left)
        and starts_chunk(old row, above, written, left, up_left) {
      end = chunk_end(written, left)
      succeeds
        and is_part_way(row, above, written, end)
        and result == alpha_at(above, end - 1)
        and (input.interval(), self) == put_pixels(opening, old self, above, written, left, end)
    }
  }

  right = min(left + chunk_size, row.size / 4)
  var around = Neighbors(row, left, row[max(4 * left - 1, 3)]), x = left
  if up_left is some(alpha) { around.up_left = alpha }
  bare = clear_above(row, left, around.up_left)
  prove every written: [u8] {
    if starts_chunk(old row, above, written, left, up_left) {
      every k in 0..chunk_size {
        if has_bit(bare, k) { is_bare(above, left + k) }
      }
    }
  }

  while x < right {
    invariant left <= x <= right and input.bytes == bytes
    invariant every written: [u8] {
      if has_chunk(bytes, opening, old self, above, written, left)
          and starts_chunk(old row, above, written, left, up_left) {
        (input.interval(), self) == put_pixels(opening, old self, above, written, left, x)
          and is_part_way(row, above, written, x)
          and around.are_at(above, written, x)
      }
    }

    if @is_amid_clear(around, bare >> (x - left)) {
      (start, most, last) = (x, bare_run(bare, x - left), @colors[0].last)
      x += input.ones(edit @is_clear[0], @colors[0].is_last[0], most, _ => true)
      spec before = row
      store_clear(edit row, start, x, last)
      prove every written: [u8] {
        if has_chunk(bytes, opening, old self, above, written, left)
            and starts_chunk(old row, above, written, left, up_left) {
          (input.interval(), self) == put_pixels(opening, old self, above, written, left, x)
            and is_part_way(row, above, written, x)
            and around.are_at(above, written, x)
        }
      } by {
        prove every at in start..x { is_bare(above, at) } by { prove has_bit(bare, at - left) }
        ones_are_clear_pixels(bytes, opening, old self, above, written, left, start, x)
        clear_pixels_are_ones(opening, old self, above, written, left, start, x)
        same_pixels_go_further(before, row, above, written, start, x)
        if x > start {
          prove is_bare(above, start)
            and is_bare(above, x - 1)
            and is_clear_with(written, x - 1, last)
        }
      }

      if x == right { break }
    }

    around.look_ahead(row, x)
    up = color_at(row, x)
    prove every written: [u8] {
      if has_chunk(bytes, opening, old self, above, written, left)
          and starts_chunk(old row, above, written, left, up_left) {
        around == neighbors_of(above, written, x)
          and put_pixel(
            input.interval(),
            self,
            around,
            up,
            color_of(written, x),
            alpha_at(written, x),
          ) == put_pixels(opening, old self, above, written, left, x + 1)
          and put_pixels(opening, old self, above, written, left, x + 1).0.holds(bytes)
      }
    } by {
      pixels_nest(bytes, opening, old self, above, written, left, x + 1, right)
      prove up == color_of(above, x)
      prove around == neighbors_of(above, written, x)
    }

    (color, alpha) = @read_pixel(edit input, around, up)
    store(edit row, x, color, alpha)

    around.advance(alpha)
    x += 1
  }

  around.up_left
}

inline fn store(edit row: [u8], x: Size, color: Color, alpha: u8) {
  require 4 * x + 4 <= row.size
  claim color_of(row, x) == color
    and alpha_at(row, x) == alpha
    and differ_only_in(row, old row, x, x + 1)

  row.store_le32(4 * x, color | (u32(alpha) << 24))
}

inline fn store_clear(edit row: [u8], left: Size, right: Size, color: Color) {
  require left <= right, 4 * right <= row.size
  claim differ_only_in(row, old row, left, right)
    and every x in left..right { is_clear_with(row, x, color) }

  for x in left..right { store(edit row, x, color, 0) }
}

inline fn PixelModel.read_pixel(
  edit self,
  edit input: Decoder,
  around: Neighbors,
  above: Color,
) -> (Color, u8) fails Damaged {
  spec start = (old input).interval()
  claim never panics
  claim input.bytes == old input.bytes
  claim every color: Color {
    every alpha: u8 {
      put = put_pixel(start, old self, around, above, color, alpha)
      if put.0.holds(input.bytes) {
        succeeds and result == (color, alpha) and (input.interval(), self) == put
      }
    }
  }

  if input.bit(edit @is_clear[around.shape()]) { return (@colors[0].read(edit input, above), 0) }
  level = if input.bit(edit @is_solid[around.shape()]) {
    pixel.solid
  } else {
    error = input.signed(edit @alpha_error[around.roughness()])
    u8.of(around.guess() + error) else fail Damaged {}
  }

  // A damaged strip can reach an alpha of 0 this way too.
  (@colors[Int(level > 0)].read(edit input, above), level)
}

pub fn decode(bytes: [u8], width: Width, rows: Int) -> List<u8> fails Damaged {
  var reader = Reader(bytes, width), ink = List<u8>()
  for _ in 0..rows {
    reader.advance()
    ink.extend(reader.row)
  }

  reader.finish()
  ink
}

// Whether `decode` would return this ink. It keeps only a row in memory.
pub fn decodes_to(bytes: [u8], width: Width, rows: Size, ink: [u8]) -> Bool fails Damaged {
  spec is_its_code = ink.size == 4 * width * rows and is_coded(bytes, ink, width)
  claim never panics
  claim if succeeds and result { decode(bytes, width, rows) == ink }

  // Any ink reads back from the bytes that `encode` gives it.
  claim if is_its_code { succeeds and result }

  proof if is_its_code {
    division_is_unique(ink.size, 4 * width, rows, 0)
    rows_nest(bytes, ink, width, 0, rows)
  }

  var reader = Reader(bytes, width), at: Size = 0
  for y in 0..rows {
    invariant identical(reader, decode.given(bytes, width, rows).after(y).reader)
    invariant at <= ink.size and ink[..at] == decode.given(bytes, width, rows).after(y).ink
    invariant at == y * (4 * width) and reader.row.size == 4 * width and reader.input.bytes == bytes
    invariant if is_its_code {
      (reader.input.interval(), reader.model) == put_rows(ink, width, y)
        and reader.row == row_of(ink, width, y - 1)
    }

    proof if is_its_code {
      mul_monotonic(y + 1, rows, 4 * width)
      rows_nest(bytes, ink, width, y + 1, rows)
      prove has_row(bytes, reader.input.interval(), reader.model, reader.row, row_of(ink, width, y))
    }

    reader.advance()
    if not ink[at..].starts_with(reader.row) { return false }
    at += reader.row.size
  }

  reader.finish()
  at == ink.size
}

// The pixels of a chunk whose three neighbors above are all clear, or none if the chunk is short.
inline fn clear_above(above: [u8], left: Size, up_left: u8) -> u32 {
  claim result <= 0xffff and (result == 0 or 4 * (left + chunk_size) <= above.size)
  claim every k in 0..chunk_size {
    if has_bit(result, k) {
      (if k == 0 { up_left } else { alpha_at(above, left + k - 1) }) == 0
        and alpha_at(above, left + k) == 0
        and alpha_at(above, left + k + 1) == 0
    }
  }

  if 4 * (left + chunk_size) > above.size { return 0 }
  chunk = above[4 * left..4 * (left + chunk_size)]
  inked = u32(masks.bitmask_x16(k => chunk.load_le32(4 * k) >= 1 << 24))

  is_next_inked = (above.get(4 * (left + chunk_size) + 3) else 0) != 0
  beside = u32(Int(up_left != 0)) | (u32(Int(is_next_inked)) << (chunk_size - 1))
  bare = ~(inked | (inked << 1) | (inked >> 1) | beside) & 0xffff

  bare
}

// How many of the mask's pixels there are in a row, from pixel `first` on.
inline fn bare_run(bare: u32, first: masks.Lane16) -> Size {
  claim if bare <= 0xffff { first + result <= chunk_size }
  claim every k in first..first + result { has_bit(bare, k) }

  (~(bare >> first)).trailing_zeros()
}

// Red is the lowest byte.
type Color = u32 where it < 1 << 24

inline fn color_at(row: [u8], x: Int) -> Color {
  claim result == color_of(row, x)

  word = row.load_le32(4 * x)
  proof word_parts(row, x)
  word & 0xff_ffff
}

// The alphas of the four pixels that are already known. One that's outside the strip is stood in
// for by the one above.
data Neighbors { left: u8, up_left: u8, up: u8, up_right: u8 = 0 }

inline fn Neighbors.new(above: [u8], x: Size, left: u8) -> Neighbors {
  Neighbors { left, up_left: above[max(4 * x - 1, 3)], up: above[4 * x + 3] }
}

inline fn Neighbors.look_ahead(edit self, above: [u8], x: Int) {
  @up_right = above.get(4 * x + 7) else @up
}

inline fn Neighbors.advance(edit self, alpha: u8) {
  (@left, @up_left, @up) = (alpha, @up, @up_right)
}

// An alpha is clear, faint, dark or solid.
type Grade = u8 where it <= 3
const grades: [Grade; 256] = grade_table()

fn grade_table() -> [Grade; 256] {
  var all: [Grade; 256] = [0; 256]
  for alpha in 1..256 { all[alpha] = u8(1 + Int(alpha > 127) + Int(alpha == 255)) }
  all
}

inline fn Neighbors.shape(self) -> Int {
  claim 0 <= result < 256

  64 * Int(grades[@left]) + 16 * Int(grades[@up]) + 4 * Int(grades[@up_left]) + grades[@up_right]
}

inline fn Neighbors.guess(self) -> Int { (Int(@left) + @up - @up_left).clamp(1, 254) }

// From 0 to 10.
inline fn Neighbors.roughness(self) -> Int {
  claim 0 <= result <= 10

  (left, up) = (Int(@left), Int(@up))
  u64((left - @up_left).abs() + (up - @up_left).abs() + (up - @up_right).abs()).bit_width()
}

// All that the encoder and the decoder have both learned so far.
type Model {
  repeats: [Odds; 8] = [Odds(); 8],
  repeated: List<Bool>,  // the latest answer in each column of chunks, and a spare
  pixels: PixelModel = PixelModel {},
}

type PixelModel {
  is_clear: [Odds; 256] = [Odds(); 256],
  is_solid: [Odds; 256] = [Odds(); 256],
  alpha_error: [NumberOdds; 11] = [NumberOdds(); 11],
  colors: [ColorModel; 2] = [ColorModel {}; 2],  // of clear pixels, and of the others
}

type ColorModel {
  last: Color = 0,
  has_changed: Bool = false,
  is_last: [Odds; 2] = [Odds(); 2],
  is_above: Odds = Odds(),
  changes: [NumberOdds; 3] = [NumberOdds(); 3],
}

fn Model.new(width: Width) -> Model {
  claim result == fresh_model(width)

  Model { repeated: List.filled(width.ceil_div(chunk_size) + 1, true) }
}

// Half of the pixels that are coded are clear, amid clear neighbors, and of the last color. Each of
// those takes two 1s, so a run of them has a loop of its own. `bare` starts at this pixel.
inline fn PixelModel.is_amid_clear(self, around: Neighbors, bare: u32) -> Bool {
  (around.left == 0) & (bare & 1 == 1) & (not @colors[0].has_changed)
}

// A bit each for whether the chunks to the left, above, and above to the right repeated. Between
// chunks, it has just the first two for the next one.
type Context = Int where 0 <= it < 8

const amid_repeats: Context = 0b11

inline fn Model.first_context(self) -> Context { 2 + Int(@repeated[0]) }

inline fn Model.next_context(self, context: Context, column: Int) -> Context {
  2 * (context & 3) + Int(@repeated[column + 1])
}

inline fn Model.note_chunk(edit self, context: Context, column: Int, repeats: Bool) -> Context {
  @repeated[column] = repeats
  2 * Int(repeats) + (context & 1)
}

inline fn ColorModel.write(edit self, edit out: Encoder, above: Color, color: Color) {
  claim never panics
  claim (out.interval(), self) == put_color((old out).interval(), old self, above, color)

  if color == @last {
    out.bit(edit @is_last[Int(@has_changed)], true)
    @has_changed = false
  } else {
    out = @write_change(replace(edit out, Encoder()), above, color)
  }
}

// A new color is coded by how each channel changed, less the change in the channel before it.
fn ColorModel.write_change(edit self, take coder: Encoder, above: Color, color: Color) -> Encoder {
  proved require color != @last
  claim never panics
  claim (result.interval(), self) == put_color(coder.interval(), old self, above, color)

  var out = coder
  out.bit(edit @is_last[Int(@has_changed)], false)
  out.bit(edit @is_above, color == above)
  if color != above {
    spec start = out.interval()
    var previous = 0
    for channel in 0..3 {
      invariant previous == change_in(channel - 1, @last, color)
      invariant (out.interval(), @changes)
        == put_changes(start, old @changes, @last, color, channel)

      change = Int(level_of(color, channel)) - level_of(@last, channel)
      out.signed(edit @changes[channel], change - previous)
      previous = change
    }
  }

  (@last, @has_changed) = (color, true)
  out
}

inline fn level_of(color: Color, channel: Channel) -> u8 { u8.wrap(color >> (8 * channel)) }

type Channel = Int where 0 <= it < 3

inline fn ColorModel.read(edit self, edit input: Decoder, above: Color) -> Color {
  claim input.bytes == old input.bytes
  claim every color: Color {
    put = put_color((old input).interval(), old self, above, color)
    if put.0.holds(input.bytes) {
      succeeds and result == color and (input.interval(), self) == put
    }
  }

  if input.bit(edit @is_last[Int(@has_changed)]) {
    @has_changed = false
  } else {
    input = @read_change(input, above)
  }

  @last
}

fn ColorModel.read_change(edit self, coder: Decoder, above: Color) -> Decoder fails Damaged {
  claim never panics
  claim if succeeds { result.bytes == coder.bytes }
  claim every color: Color {
    put = put_change(coder.interval(), old self, above, color)
    if put.0.holds(coder.bytes) { succeeds and (result.interval(), self) == put }
  }

  var input = coder
  @has_changed = true
  if input.bit(edit @is_above) {
    @last = above
  } else {
    @last = read_levels(edit input, edit @changes, @last)
  }

  input
}

inline fn read_levels(edit input: Decoder, edit changes: [NumberOdds; 3], last: Color) -> Color
    fails Damaged {
  spec start = (old input).interval()
  claim input.bytes == old input.bytes
  claim every color: Color {
    put = put_changes(start, old changes, last, color, 3)
    if put.0.holds(input.bytes) {
      succeeds and result == color and (input.interval(), changes) == put
    }
  }

  var levels = [u8(0); 3], change = 0
  for channel in 0..3 {
    invariant input.bytes == old input.bytes and change.abs() <= 255
    invariant every color: Color {
      if put_changes(start, old changes, last, color, 3).0.holds(input.bytes) {
        (input.interval(), changes) == put_changes(start, old changes, last, color, channel)
          and change == change_in(channel - 1, last, color)
          and every c in 0..channel { levels[c] == level_of(color, c) }
      }
    }

    prove every color: Color {
      if put_changes(start, old changes, last, color, 3).0.holds(input.bytes) {
        put_signed(input.interval(), changes[channel], change_in(channel, last, color) - change).0
          .holds(input.bytes)
      }
    } by {
      changes_nest(input.bytes, start, old changes, last, color, channel + 1)
    }

    change += input.signed(edit changes[channel])
    levels[channel] = u8.of(level_of(last, channel) + change) else fail Damaged {}
  }

  u32(levels[0]) + 256 * u32(levels[1]) + 65_536 * u32(levels[2])
}
