// The ink's format, a pixel at a time and with no shortcuts. The encoder is proved to follow it,
// and the decoder to return any ink whose interval has its bytes. See proofs/range_coder.stet.
part of ink

// Whether the bytes stand for this ink, with none left over.
pub spec fn is_coded(bytes: [u8], ink: [u8], width: Width) -> Bool {
  end = put_rows(ink, width, ink.size / (4 * width)).0
  end.holds(bytes) and end.size == bytes.size
}

// ## Rows

spec fn fits(model: Model, row: [u8]) -> Bool {
  4 <= row.size <= 4 * 0xffff
    and row.size % 4 == 0
    and model.repeated.size == (row.size / 4).ceil_div(chunk_size) + 1
}

spec fn fresh_model(width: Width) -> Model {
  Model { repeated: range_list(0, width.ceil_div(chunk_size) + 1).map(_ => true) }
}

// The row above the first is blank.
spec fn row_of(ink: [u8], width: Width, y: Int) -> [u8] {
  claim result.size == 4 * width

  start = y * (4 * width)
  if 0 <= start <= ink.size - 4 * width {
    ink[start..start + 4 * width]
  } else {
    repeated_byte(0, 4 * width)
  }
}

spec fn put_rows(ink: [u8], width: Width, count: Int) -> (Interval, Model) {
  claim result.1.repeated.size == width.ceil_div(chunk_size) + 1

  if count <= 0 { return (range_coder.opening(), fresh_model(width)) }
  before = put_rows(ink, width, count - 1)
  put_row(before.0, before.1, row_of(ink, width, count - 2), row_of(ink, width, count - 1))
}

proof fn rows_nest(bytes: [u8], ink: [u8], width: Width, fewer: Int, count: Int) {
  require 0 <= fewer <= count, put_rows(ink, width, count).0.holds(bytes)
  decreases count
  claim put_rows(ink, width, fewer).0.holds(bytes)

  if fewer < count { rows_nest(bytes, ink, width, fewer, count - 1) }
}

spec fn put_row(at: Interval, model: Model, above: [u8], row: [u8]) -> (Interval, Model) {
  require model.repeated.size > 0
  claim result.0.is_within(at) and result.1.repeated.size == model.repeated.size

  put_chunks(at, model, above, row, model.repeated.size - 1)
}

spec fn has_row(bytes: [u8], at: Interval, model: Model, above: [u8], row: [u8]) -> Bool {
  row.size == above.size
    and model.repeated.size > 0
    and put_row(at, model, above, row).0.holds(bytes)
}

// The decoder's row has the written one's first `count` pixels, and then those of the one above.
spec fn is_part_way(row: [u8], above: [u8], written: [u8], count: Int) -> Bool {
  row.size == above.size and row.size == written.size and every at in 0..row.size {
    row[at] == if at < 4 * count { written[at] } else { above[at] }
  }
}

// ## Chunks

spec fn repeats_above(above: [u8], row: [u8], column: Int) -> Bool {
  start = 4 * chunk_size * column
  every at in max(start, 0)..min(start + 4 * chunk_size, row.size) { row[at] == byte_at(above, at) }
}

spec fn context_at(model: Model, column: Int) -> Int {
  require 0 <= column < model.repeated.size

  2 * Int(column == 0 or model.repeated[column - 1]) + Int(model.repeated[column])
}

spec fn chunk_end(row: [u8], left: Int) -> Int { min(left + chunk_size, row.size / 4) }

spec fn put_chunk(
  at: Interval,
  model: Model,
  above: [u8],
  row: [u8],
  column: Int,
) -> (Interval, Model) {
  require 0 <= column < model.repeated.size - 1
  claim result.0.is_within(at) and result.1.repeated.size == model.repeated.size

  context = 2 * context_at(model, column) + Int(model.repeated[column + 1])
  repeats = repeats_above(above, row, column)
  put = put_bit(at, model.repeats[context], repeats)
  var next = model
  next.repeats[context] = put.1
  next.repeated[column] = repeats
  if repeats { return (put.0, next) }
  left = column * chunk_size
  pixels = put_pixels(put.0, model.pixels, above, row, left, chunk_end(row, left))
  next.pixels = pixels.1
  (pixels.0, next)
}

spec fn put_chunks(
  at: Interval,
  model: Model,
  above: [u8],
  row: [u8],
  count: Int,
) -> (Interval, Model) {
  require 0 <= count < model.repeated.size
  claim result.0.is_within(at) and result.1.repeated.size == model.repeated.size

  if count == 0 { return (at, model) }
  before = put_chunks(at, model, above, row, count - 1)
  put_chunk(before.0, before.1, above, row, count - 1)
}

proof fn chunks_nest(
  bytes: [u8],
  at: Interval,
  model: Model,
  above: [u8],
  row: [u8],
  fewer: Int,
  count: Int,
) {
  require 0 <= fewer <= count < model.repeated.size,
    put_chunks(at, model, above, row, count).0.holds(bytes)
  decreases count
  claim put_chunks(at, model, above, row, fewer).0.holds(bytes)

  if fewer < count { chunks_nest(bytes, at, model, above, row, fewer, count - 1) }
}

// From chunk `first` on, `count` of them have chunks that repeated above them and to their right.
spec fn is_amid_repeats(model: Model, first: Int, count: Int) -> Bool {
  0 <= first <= first + count < model.repeated.size
    and context_at(model, first) == amid_repeats
    and every k in 0..count { model.repeated[first + k + 1] }
}

// Chunks that repeat amid such others are a run of 1s.
proof fn repeats_are_ones(
  at: Interval,
  model: Model,
  above: [u8],
  row: [u8],
  first: Int,
  count: Int,
) {
  require 0 <= first <= first + count < model.repeated.size

  spec start = put_chunks(at, model, above, row, first)
  spec run = put_ones(start.0, start.1.repeats[0b111], none, count)
  spec end = put_chunks(at, model, above, row, first + count)

  require is_amid_repeats(start.1, first, count),
    every k in 0..count { repeats_above(above, row, first + k) }
  decreases count

  claim end.0 == run.0 and end.1.pixels == start.1.pixels and end.1.repeated == start.1.repeated
  claim every c in 0..8 {
    end.1.repeats[c] == if c == 0b111 { run.1 } else { start.1.repeats[c] }
  }

  claim context_at(start.1, first + count) == amid_repeats

  if count > 0 { repeats_are_ones(at, model, above, row, first, count - 1) }
}

// And a run of 1s there can only be such chunks.
proof fn ones_are_repeats(
  bytes: [u8],
  at: Interval,
  model: Model,
  above: [u8],
  row: [u8],
  first: Int,
  count: Int,
) {
  require 0 <= first <= first + count < model.repeated.size, has_row(bytes, at, model, above, row)

  spec start = put_chunks(at, model, above, row, first)

  require is_amid_repeats(start.1, first, count)
  require put_ones(start.0, start.1.repeats[0b111], none, count).0.holds(bytes)
  decreases count

  claim every k in 0..count { repeats_above(above, row, first + k) }

  if count > 0 {
    ones_are_repeats(bytes, at, model, above, row, first, count - 1)
    repeats_are_ones(at, model, above, row, first, count - 1)
    chunks_nest(bytes, at, model, above, row, first + count, model.repeated.size - 1)
    before = put_chunks(at, model, above, row, first + count - 1)
    range_coder.bits_differ(before.0, before.1.repeats[0b111], bytes)
  }
}

proof fn repeats_need_no_work(row: [u8], above: [u8], written: [u8], first: Int, end: Int) {
  require 0 <= first <= end, is_part_way(row, above, written, first * chunk_size)
  require every k in 0..end - first { repeats_above(above, written, first + k) }
  claim is_part_way(row, above, written, end * chunk_size)
  claim if first < end {
    alpha_at(row, end * chunk_size - 1) == alpha_at(above, end * chunk_size - 1)
  }

  prove every at in 4 * chunk_size * first..min(4 * chunk_size * end, row.size) {
    written[at] == above[at]
  } by {
    prove repeats_above(above, written, first + (at / (4 * chunk_size) - first))
  }
}

spec fn knows_up_left(up_left: u8?, row: [u8], above: [u8], left: Int) -> Bool {
  (up_left else alpha_at(row, max(left - 1, 0))) == alpha_at(above, max(left - 1, 0))
}

spec fn starts_chunk(row: [u8], above: [u8], written: [u8], left: Int, up_left: u8?) -> Bool {
  is_part_way(row, above, written, left) and knows_up_left(up_left, row, above, left)
}

spec fn has_chunk(
  bytes: [u8],
  at: Interval,
  model: PixelModel,
  above: [u8],
  row: [u8],
  left: Int,
) -> Bool {
  put_pixels(at, model, above, row, left, chunk_end(row, left)).0.holds(bytes)
}

// ## Pixels

spec fn alpha_at(row: [u8], x: Int) -> u8 { byte_at(row, 4 * x + 3) }

spec fn color_of(row: [u8], x: Int) -> Color {
  u32(
    Int(byte_at(row, 4 * x))
      + 256 * Int(byte_at(row, 4 * x + 1))
      + 65_536 * Int(byte_at(row, 4 * x + 2))
  )
}

proof fn word_parts(row: [u8], x: Int) {
  require 0 <= 4 * x <= row.size - 4
  claim row.load_le32(4 * x) == Int(color_of(row, x)) + (Int(alpha_at(row, x)) << 24)
}

spec fn differ_only_in(one: [u8], other: [u8], left: Int, right: Int) -> Bool {
  one.size == other.size
    and every at in 0..one.size { 4 * left <= at < 4 * right or one[at] == other[at] }
}

proof fn same_pixels_go_further(
  before: [u8],
  row: [u8],
  above: [u8],
  written: [u8],
  left: Int,
  right: Int,
) {
  require 0 <= left <= right,
    is_part_way(before, above, written, left),
    differ_only_in(row, before, left, right)
  require every x in left..right {
    color_of(row, x) == color_of(written, x) and alpha_at(row, x) == alpha_at(written, x)
  }

  claim is_part_way(row, above, written, right)
}

spec fn neighbors_of(above: [u8], row: [u8], x: Int) -> Neighbors {
  last = row.size / 4 - 1
  Neighbors {
    left: if x > 0 { alpha_at(row, x - 1) } else { alpha_at(above, 0) },
    up_left: alpha_at(above, max(x - 1, 0)),
    up: alpha_at(above, min(x, last)),
    up_right: alpha_at(above, min(x + 1, last)),
  }
}

// Before `look_ahead`.
spec fn Neighbors.are_at(self, above: [u8], row: [u8], x: Int) -> Bool {
  known = neighbors_of(above, row, x)
  @left == known.left and @up_left == known.up_left and @up == known.up
}

spec fn put_pixels(
  at: Interval,
  model: PixelModel,
  above: [u8],
  row: [u8],
  left: Int,
  end: Int,
) -> (Interval, PixelModel) {
  decreases max(end - left, 0)
  claim result.0.is_within(at)

  if end <= left { return (at, model) }
  x = end - 1
  before = put_pixels(at, model, above, row, left, x)
  put_pixel(
    before.0,
    before.1,
    neighbors_of(above, row, x),
    color_of(above, x),
    color_of(row, x),
    alpha_at(row, x),
  )
}

proof fn pixels_nest(
  bytes: [u8],
  at: Interval,
  model: PixelModel,
  above: [u8],
  row: [u8],
  left: Int,
  sooner: Int,
  end: Int,
) {
  require left <= sooner <= end, put_pixels(at, model, above, row, left, end).0.holds(bytes)
  decreases end - left
  claim put_pixels(at, model, above, row, left, sooner).0.holds(bytes)

  if sooner < end {
    pixels_nest(bytes, at, model, above, row, left, sooner, end - 1)
  }
}

spec fn is_bare(above: [u8], x: Int) -> Bool {
  alpha_at(above, max(x - 1, 0)) == 0 and alpha_at(above, x) == 0 and alpha_at(above, x + 1) == 0
}

spec fn is_clear_with(row: [u8], x: Int, color: Color) -> Bool {
  alpha_at(row, x) == 0 and color_of(row, x) == color
}

// The pixels from `first` up to `end` are under clear ones, and follow one whose color was the
// last.
spec fn is_amid_clear(model: PixelModel, above: [u8], row: [u8], first: Int, end: Int) -> Bool {
  settled = model.colors[0].is_last[0]
  0 <= first <= end <= row.size / 4
    and neighbors_of(above, row, first).left == 0
    and not model.colors[0].has_changed
    and (first == end or settled.learned(true) == settled)
    and every x in first..end { is_bare(above, x) }
}

// Those that are clear, and of that color too, are a run of 1s.
proof fn clear_pixels_are_ones(
  at: Interval,
  model: PixelModel,
  above: [u8],
  row: [u8],
  left: Int,
  first: Int,
  end: Int,
) {
  spec start = put_pixels(at, model, above, row, left, first)
  spec run = put_ones(start.0, start.1.is_clear[0], start.1.colors[0].is_last[0], end - first)

  require left <= first, is_amid_clear(start.1, above, row, first, end)
  require every x in first..end { is_clear_with(row, x, start.1.colors[0].last) }
  decreases end - first

  claim put_pixels(at, model, above, row, left, end) == (run.0, with_first_odds(start.1, run.1))

  if first < end {
    clear_pixels_are_ones(at, model, above, row, left, first, end - 1)
    prove is_bare(above, end - 1) and is_clear_with(row, end - 1, start.1.colors[0].last)
    prove first == end - 1 or is_clear_with(row, end - 2, start.1.colors[0].last)
    before = put_pixels(at, model, above, row, left, end - 1)
    a_clear_pixel(before.0, before.1, color_of(above, end - 1))
  }
}

spec fn with_first_odds(model: PixelModel, odds: Odds) -> PixelModel {
  var next = model
  next.is_clear[0] = odds
  next
}

const all_clear = Neighbors { left: 0, up_left: 0, up: 0, up_right: 0 }

proof fn a_clear_pixel(at: Interval, model: PixelModel, above: Color) {
  spec settled = model.colors[0].is_last[0]
  spec put = put_bit(at, model.is_clear[0], true)

  require not model.colors[0].has_changed, settled.learned(true) == settled

  claim put_pixel(at, model, all_clear, above, model.colors[0].last, 0)
    == (put_bit(put.0, settled, true).0, with_first_odds(model, put.1))
}

// And a run of 1s there can only be such pixels.
proof fn ones_are_clear_pixels(
  bytes: [u8],
  at: Interval,
  model: PixelModel,
  above: [u8],
  row: [u8],
  left: Int,
  first: Int,
  end: Int,
) {
  spec start = put_pixels(at, model, above, row, left, first)
  spec settled = start.1.colors[0].is_last[0]

  require left <= first, end <= chunk_end(row, left), is_amid_clear(start.1, above, row, first, end)
  require has_chunk(bytes, at, model, above, row, left)
  require put_ones(start.0, start.1.is_clear[0], settled, end - first).0.holds(bytes)
  decreases end - first

  claim every x in first..end { is_clear_with(row, x, start.1.colors[0].last) }

  if first < end {
    ones_are_clear_pixels(bytes, at, model, above, row, left, first, end - 1)
    clear_pixels_are_ones(at, model, above, row, left, first, end - 1)
    pixels_nest(bytes, at, model, above, row, left, end, chunk_end(row, left))
    prove is_bare(above, end - 1)
    prove first == end - 1 or is_clear_with(row, end - 2, start.1.colors[0].last)
    before = put_pixels(at, model, above, row, left, end - 1)
    two_ones_are_a_clear_pixel(
      bytes,
      before.0,
      before.1,
      color_of(above, end - 1),
      color_of(row, end - 1),
      alpha_at(row, end - 1),
    )
  }
}

proof fn two_ones_are_a_clear_pixel(
  bytes: [u8],
  at: Interval,
  model: PixelModel,
  above: Color,
  color: Color,
  alpha: u8,
) {
  spec settled = model.colors[0].is_last[0]
  spec first = put_bit(at, model.is_clear[0], true).0

  require not model.colors[0].has_changed, put_bit(first, settled, true).0.holds(bytes)
  require put_pixel(at, model, all_clear, above, color, alpha).0.holds(bytes)

  claim alpha == 0 and color == model.colors[0].last

  range_coder.bits_differ(at, model.is_clear[0], bytes)
  range_coder.bits_differ(first, settled, bytes)
}

spec fn put_alpha(
  at: Interval,
  model: PixelModel,
  around: Neighbors,
  alpha: u8,
) -> (Interval, PixelModel) {
  claim result.0.is_within(put_bit(at, model.is_clear[around.shape()], alpha == 0).0)

  var next = model
  clear = put_bit(at, model.is_clear[around.shape()], alpha == 0)
  next.is_clear[around.shape()] = clear.1
  if alpha == 0 { return (clear.0, next) }
  solid = put_bit(clear.0, model.is_solid[around.shape()], alpha == pixel.solid)
  next.is_solid[around.shape()] = solid.1
  if alpha == pixel.solid { return (solid.0, next) }
  error = put_signed(solid.0, model.alpha_error[around.roughness()], Int(alpha) - around.guess())
  next.alpha_error[around.roughness()] = error.1
  (error.0, next)
}

spec fn put_pixel(
  at: Interval,
  model: PixelModel,
  around: Neighbors,
  above: Color,
  color: Color,
  alpha: u8,
) -> (Interval, PixelModel) {
  opaque

  claim result.0.is_within(at)

  before = put_alpha(at, model, around, alpha)
  put = put_color(before.0, before.1.colors[Int(alpha > 0)], above, color)
  var next = before.1
  next.colors[Int(alpha > 0)] = put.1
  (put.0, next)
}

// ## Colors

spec fn put_color(
  at: Interval,
  model: ColorModel,
  above: Color,
  color: Color,
) -> (Interval, ColorModel) {
  opaque

  claim result.0.is_within(
    put_bit(at, model.is_last[Int(model.has_changed)], color == model.last).0
  )

  put = put_bit(at, model.is_last[Int(model.has_changed)], color == model.last)
  var next = model
  next.is_last[Int(model.has_changed)] = put.1
  if color != model.last { return put_change(put.0, next, above, color) }
  next.has_changed = false
  (put.0, next)
}

spec fn put_change(
  at: Interval,
  model: ColorModel,
  above: Color,
  color: Color,
) -> (Interval, ColorModel) {
  claim result.0.is_within(put_bit(at, model.is_above, color == above).0) and result.1.last == color

  put = put_bit(at, model.is_above, color == above)
  next = ColorModel { ..model, last: color, has_changed: true, is_above: put.1 }
  if color == above { return (put.0, next) }
  changes = put_changes(put.0, model.changes, model.last, color, 3)
  (changes.0, ColorModel { ..next, changes: changes.1 })
}

spec fn change_in(channel: Int, last: Color, color: Color) -> Int {
  claim result.abs() <= 255

  if 0 <= channel < 3 { Int(level_of(color, channel)) - level_of(last, channel) } else { 0 }
}

spec fn put_changes(
  at: Interval,
  odds: [NumberOdds; 3],
  last: Color,
  color: Color,
  count: Int,
) -> (Interval, [NumberOdds; 3]) {
  require 0 <= count <= 3
  claim result.0.is_within(at)

  if count == 0 { return (at, odds) }
  channel = count - 1
  before = put_changes(at, odds, last, color, channel)
  put = put_signed(
    before.0,
    before.1[channel],
    change_in(channel, last, color) - change_in(channel - 1, last, color),
  )
  var next = before.1
  next[channel] = put.1
  (put.0, next)
}

proof fn changes_nest(
  bytes: [u8],
  at: Interval,
  odds: [NumberOdds; 3],
  last: Color,
  color: Color,
  count: Int,
) {
  require 0 <= count <= 3, put_changes(at, odds, last, color, 3).0.holds(bytes)
  decreases 3 - count
  claim put_changes(at, odds, last, color, count).0.holds(bytes)

  if count < 3 { changes_nest(bytes, at, odds, last, color, count + 1) }
}
