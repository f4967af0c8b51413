// Small pixel patches, which mend whatever the fills leave out of tolerance.
//
// The strip is cut into tiles of 8 by 8, and a bit says whether each has a patch. In those that do,
// a bit says whether each pixel is replaced. A new color is guessed from the pixels to its left and
// above, and corrected in steps that are as large as the tolerance allows.
import masks
import cpu/simd512
import ./blocks { block_bytes, lanes }
import ./canvas { Canvas }
import ./pixel { Rgb }
import ./range_coder { Damaged, Decoder, Encoder, NumberOdds, Odds }
import ./raster { Width }
import ./targets { Targets }

const tile_size = canvas.band_rows
const tiles_in_block = lanes / tile_size

// Neighbors that change by more than this are taken to have an edge through them.
const edge_levels = 48

// And fills that differ by more than this have an edge between them.
const fill_edge_levels = 8

// Writes or reads a strip's patches, a band of tiles at a time.
pub type Patcher { pub readonly width: Width, step: Step, tiles: Tiles, model: Model = Model {} }
  claim @tiles.fit(@width)

pub fn Patcher.new(width: Width, tolerance: u8) -> Patcher {
  claim result.width == width

  padded = width.round_up(lanes)
  Patcher {
    width,
    step: step_size(tolerance),
    tiles: Tiles {
      count: width.ceil_div(tile_size),
      patched: List.filled(padded / tile_size + 1, 0),
      replaced_above: List.filled(padded + 2, 0),
      replaced: List.filled(padded + 2, 0),
    },
  }
}

// Mends the canvas's band so that every target admits it, and writes how.
pub fn Patcher.write(edit self, edit out: Encoder, edit band: Canvas, targets: Targets) {
  misses = missed_columns(band, targets)
  count = @tiles.mark_band(edit @model, (edit odds, column) => {
    is_needed =
      (misses[column / tiles_in_block] >> (column % tiles_in_block * tile_size)) & 0xff != 0
    out.bit(edit odds, is_needed)
    is_needed
  })

  if count == 0 { return }
  for y in band.top..band.bottom {
    band.edit_row(y, (above, edit row) => @write_row(edit out, above, edit row, targets, y))
  }
}

// For each block across the band, the columns that have a pixel that isn't admitted.
simd fn missed_columns(band: Canvas, targets: Targets) -> List<u64> {
  simd512.enable()
  var misses = List.filled(targets.blocks_across, u64(0))
  for y in band.top..band.bottom {
    row = band.padded_row(y)
    for block, edit missed in misses {
      painted = blocks.split(row.chunk(block, block_bytes))
      missed |= targets.refusals(u16(block), y, ~missed, painted)
    }
  }

  misses
}

simd fn Patcher.write_row(
  edit self,
  edit out: Encoder,
  above: [u8],
  edit row: [u8],
  targets: Targets,
  y: u16,
) {
  simd512.enable()
  step = @step
  @tiles.visit_row(
    above,
    edit row,
    targets.width,
    y,
    (block, painted) => ~targets.refusals(block, y, blocks.all_lanes, painted),
    (x, is_admitted, shape, neighbors) => {
      edit odds = @model.is_replaced[shape]
      if is_admitted and not odds.expects_one() {
        out.bit(edit odds, false)
        return none
      }

      // Amid patched pixels it's cheaper to take a good guess than to go back to the fill.
      (guess, window) = (neighbors.guess(), targets.window(x, y))
      is_replaced = not is_admitted or window.admits(guess.color)
      out.bit(edit odds, is_replaced)
      if not is_replaced { return none }
      some(@model.correct(guess, step, (edit steps_odds, channel, level) => {
        steps = steps_into(window.low[channel], window.high[channel], level, step)
        out.signed(edit steps_odds, steps)
        steps
      }))
    },
  )
}

// Lays the patches over the canvas's band, and returns how many there were.
pub fn Patcher.read(edit self, edit input: Decoder, edit band: Canvas) -> Int fails Damaged {
  require band.width == @width
  claim never panics
  claim if succeeds { 0 <= result <= @width }

  count = @tiles.mark_band(edit @model, (edit odds, _) => input.bit(edit odds))
  if count == 0 { return 0 }
  for y in band.top..band.bottom {
    band.edit_row(y, (above, edit row) => @read_row(edit input, above, edit row, y))
  }

  count
}

simd fn Patcher.read_row(edit self, edit input: Decoder, above: [u8], edit row: [u8], y: u16)
    fails Damaged {
  require above.size == row.size,
    row.size >= 3 * (@width + lanes + 2),
    not @model.corrections.is_empty()
  claim never panics

  simd512.enable()
  step = @step
  @tiles.visit_row(
    above,
    edit row,
    @width,
    y,
    (_, _) => 0,
    (_, _, shape, neighbors) => {
      if not input.bit(edit @model.is_replaced[shape]) { return none }
      some(@model.correct(neighbors.guess(), step, (edit odds, _, _) => input.signed(edit odds)))
    },
  )
}

type Flag = u8 where it <= 1

// Where the patches are. Each list is padded to whole blocks, and has a spare after that.
type Tiles {
  count: Size,
  patched: List<u8>,  // the latest answer in each column of tiles

  // Which pixels were replaced in the last row and in this one. These start with a spare too.
  replaced_above: List<Flag>,
  replaced: List<Flag>,
}

spec fn Tiles.fit(self, width: Width) -> Bool {
  padded = width.ceil_div(lanes) * lanes
  @count == width.ceil_div(tile_size)
    and @patched.size == padded / tile_size + 1
    and @replaced_above.size == padded + 2
    and @replaced.size == padded + 2
    and every flag in @patched { flag <= 1 }
}

// Starts a band, and returns how many patches it has. `code` writes or reads whether a tile has
// one.
inline fn Tiles.mark_band<E>(
  edit self,
  edit model: Model,
  code: fn(edit Odds, Int) -> Bool fails E,
) -> Int {
  var count = 0, left = 0
  for column in 0..@count {
    // The tiles to the left, above, and above to the right.
    context = 4 * left + 2 * Int(@patched[column]) + @patched[column + 1]
    left = Int(code(edit model.has_patch[context], column))
    @patched[column] = u8(left)
    count += left
  }

  if count == 0 {
    @replaced.fill(0)
  } else if model.corrections.is_empty() {
    model.corrections = List.filled(roughness_count, [[NumberOdds(); lead_count]; 3])
  }

  count
}

const shape_count = 64

// Whether the fills have an edge at a pixel, and which of four known neighbors were replaced.
type Shape = u8 where it < shape_count

// `to_next` and `to_above` are the distances to the colors on the right and above. `above` has the
// flags of the three pixels above, from left to right.
inline fn shape_of(to_next: u8, to_above: u8, left: Flag, above: [Flag; 3]) -> Shape {
  // A soft edge between two fills usually needs patching.
  edges = (if to_next > fill_edge_levels { u8(32) } else { 0 })
    + (if to_above > fill_edge_levels { u8(16) } else { 0 })
  edges + 8 * left + 4 * above[1] + 2 * above[0] + above[2]
}

// Visits a row's pixels that are in a patch, and replaces those that `visit` returns a color for.
// `mark` makes a mask from each block's colors, and `visit` gets the pixel's bit of that.
// Both rows start with a spare pixel.
inline fn Tiles.visit_row<E>(
  edit self,
  above: [u8],
  edit row: [u8],
  width: Width,
  y: u16,
  mark: fn(u16, blocks.Planes) -> u64,
  visit: fn(u16, Bool, Shape, Neighbors) -> Rgb? fails E,
) {
  swap(edit @replaced_above, edit @replaced)
  @replaced.fill(0)
  (@replaced_above[0], @replaced_above[width + 1]) = (@replaced_above[1], @replaced_above[width])

  // A neighbor that's outside the strip is stood in for by one that's inside.
  @replaced[0] = @replaced_above[0]
  for c in 0..3 {
    row[c] = if y == 0 { row[3 + c] } else { above[c] }
  }

  for block in 0..width.ceil_div(lanes) {
    var patched = @patched.load_le64(block * tiles_in_block)
    if patched == 0 { continue }

    left = block * lanes
    edit here = row[3 * left..3 * left + block_bytes + 6]
    edit replaced = @replaced[left..left + lanes + 1]
    up = above[3 * left..3 * left + block_bytes + 6]
    painted = blocks.split(here[3..block_bytes + 3])
    marks = mark(u16(block), painted)
    to_next = blocks.distances(painted, blocks.split(here[6..]))
    to_above = blocks.distances(painted, blocks.split(up[3..block_bytes + 3]))
    shapes = shapes_of(to_next, to_above, @replaced_above[left..left + lanes + 2])
    while patched != 0 {
      first = masks.first_set_bit(patched)
      patched = masks.clear_first_set_bit(patched)
      for k in first..min(min(first + tile_size, lanes), width - left) {
        var shape = shapes[replaced[k]][k]
        var neighbors = Neighbors { left: here[3 * k..3 * k + 3], above: up[3 * k..3 * k + 9] }
        var stand_ins = [u8(0); 9]
        if y == 0 {
          for i in 0..9 { stand_ins[i] = here[3 * k + i % 3] }
          neighbors.above = stand_ins
          to_left = u8(pixel.distance(rgb(here, k), rgb(here, k + 1)))
          shape = shape_of(to_next[k], to_left, replaced[k], [replaced[k]; 3])
        }

        color = visit(u16(left + k), blocks.has_lane(marks, k), shape, neighbors) else continue
        for c in 0..3 { here[3 * k + 3 + c] = color[c] }
        replaced[k + 1] = 1
      }
    }
  }
}

inline fn rgb(bytes: [u8], x: Int) -> Rgb { [bytes[3 * x], bytes[3 * x + 1], bytes[3 * x + 2]] }

// Whether the pixel to the left is replaced isn't known yet, so each has a shape for both answers.
inline fn shapes_of(
  to_next: [u8; lanes],
  to_above: [u8; lanes],
  above: [Flag],
) -> [[Shape; lanes]; 2] {
  require above.size == lanes + 2

  var shapes: [[Shape; lanes]; 2] = [[0; lanes]; 2]
  for left in 0..2 {
    for k in 0..lanes {
      shapes[left][k] =
        shape_of(to_next[k], to_above[k], u8(left), [above[k], above[k + 1], above[k + 2]])
    }
  }

  shapes
}

type Step = Int where 1 <= it <= 511

// No window is narrower than this, except where it's cut off at 0 or 255.
fn step_size(tolerance: u8) -> Step { 2 * Int(tolerance) + 1 }

inline fn stepped(guess: u8, steps: Int, step: Int) -> u8 {
  u8((guess + steps * step).clamp(0, 255))
}

// The fewest steps from `guess` that reach the range from `low` to `high`.
inline fn steps_into(low: u8, high: u8, guess: u8, step: Int) -> Int {
  require 1 <= step <= 511
  claim if low <= high and (Int(high) - low + 1 >= step or low == 0 or high == 255) {
    low <= stepped(guess, result, step) <= high
  }

  if guess < low {
    Int(u32(Int(low) - guess + step - 1) / u32(step))
  } else if guess > high {
    -Int(u32(Int(guess) - high + step - 1) / u32(step))
  } else {
    0
  }
}

// Roughness is the number of bits in a sum of two distances, which is at most 510.
const roughness_count = 10

// A channel's lead is the steps that the one before it took, counting no more than this either way.
const max_lead = 2
const lead_count = 2 * max_lead + 1

inline fn lead_of(steps: Int) -> Int { steps.clamp(-max_lead, max_lead) + max_lead }

// The odds of a correction's steps at one roughness, by channel and then by lead.
type CorrectionOdds = [[NumberOdds; lead_count]; 3]

// All that the encoder and the decoder have both learned so far.
type Model {
  has_patch: [Odds; 8] = [Odds(); 8],
  is_replaced: [Odds; shape_count] = [Odds(); shape_count],
  corrections: List<CorrectionOdds> = [],  // by roughness, but empty until the strip's first patch
}
  claim @corrections.is_empty() or @corrections.size == roughness_count

// The pixel to the left, and the three above.
data Neighbors { left: [u8], above: [u8] }

data Guess { color: Rgb, roughness: Int }

inline fn Neighbors.guess(self) -> Guess {
  (left, up_left, up, up_right) = (rgb(@left, 0), rgb(@above, 0), rgb(@above, 1), rgb(@above, 2))
  change = pixel.distance(left, up_left) + pixel.distance(up, up_left)
  Guess {
    color: if change > edge_levels {
      median_guess(left, up, up_left)
    } else {
      smooth_guess(left, up, up_left, up_right)
    },
    roughness: u64(change).bit_width(),
  }
}

// The predictor of JPEG-LS, which follows an edge that runs across or down.
inline fn median_guess(left: Rgb, up: Rgb, up_left: Rgb) -> Rgb {
  var guess = left
  for c in 0..3 {
    guess[c] =
      u8((Int(left[c]) + up[c] - up_left[c]).clamp(min(left[c], up[c]), max(left[c], up[c])))
  }

  guess
}

// This follows any slope, and averages out some of the grain and the error in its neighbors.
inline fn smooth_guess(left: Rgb, up: Rgb, up_left: Rgb, up_right: Rgb) -> Rgb {
  var guess = left
  for c in 0..3 {
    quarters = 2 * Int(left[c]) + 2 * Int(up[c]) + up_right[c] - up_left[c]
    guess[c] = u8(((quarters + 2) >> 2).clamp(0, 255))
  }

  guess
}

// Builds a color a channel at a time, green first. `code` writes or reads the steps for one
// channel, given its guess. The channels tend to move together, so each one's steps depend on the
// last's.
inline fn Model.correct<E>(
  edit self,
  guess: Guess,
  step: Step,
  code: fn(edit NumberOdds, Int, u8) -> Int fails E,
) -> Rgb {
  edit odds = @corrections[guess.roughness]
  green = code(edit odds[1][lead_of(0)], 1, guess.color[1])
  red = code(edit odds[0][lead_of(green)], 0, guess.color[0])
  blue = code(edit odds[2][lead_of(red)], 2, guess.color[2])
  [
    stepped(guess.color[0], red, step),
    stepped(guess.color[1], green, step),
    stepped(guess.color[2], blue, step),
  ]
}
