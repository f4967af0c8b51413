// Small pixel patches, which mend whatever the fills leave out of tolerance.
//
// The strip is cut into tiles of 8 by 8, and a bit says whether each has a patch. In those that do,
// a bit says whether each pixel is replaced. A new color is guessed from the pixels to its left and
// above, and corrected in steps that are as large as the tolerance allows.
import ../pixel { Rgb }
import ./range_coder { Damaged, Decoder, Encoder, NumberOdds, Odds }
import ./target { Target }

const tile_size = 8

// Neighbors that change by more than this are taken to have an edge through them.
const edge_levels = 48

// Mends `canvas` so that every target admits it, and writes how.
pub fn write(edit out: Encoder, edit canvas: [Rgb], targets: [Target], width: Int, tolerance: u8) {
  var model = Model(width, canvas.size)
  step = step_size(tolerance)
  for top in 0..canvas.size by width * tile_size {
    bottom = min(top + width * tile_size, canvas.size)
    needed = tiles_with_misses(canvas[top..bottom], targets[top..bottom], width)
    for column, is_needed in needed {
      out.bit(edit model.has_patch[model.tile_context(column)], is_needed)
      model.tiles[column + 1] = is_needed
    }

    for_each_patch_pixel(needed, top, bottom, width, (at, x) => {
      around = model.neighbors(canvas, width, at, x)
      window = targets[at].window

      // Amid patched pixels it's cheaper to take a good guess than to go back to the fill.
      is_replaced = not window.admits(canvas[at])
        or (model.is_replaced[around.shape].expects_one() and window.admits(around.guess))
      out.bit(edit model.is_replaced[around.shape], is_replaced)
      if is_replaced {
        model.replaced[at] = true
        canvas[at] = model.correct(around, step, (edit odds, channel, guess) => {
          steps = steps_into(window.low[channel], window.high[channel], guess, step)
          out.signed(edit odds, steps)
          steps
        })
      }
    })
  }
}

// Lays the patches over `canvas`, and returns how many there were.
pub fn read(edit input: Decoder, edit canvas: [Rgb], width: Int, tolerance: u8) -> Int
    fails Damaged {
  var model = Model(width, canvas.size), count = 0
  step = step_size(tolerance)
  for top in 0..canvas.size by width * tile_size {
    for column in 0..width.ceil_div(tile_size) {
      model.tiles[column + 1] = input.bit(edit model.has_patch[model.tile_context(column)])
    }

    patched = copy model.tiles[1..model.tiles.size - 1]
    count += patched.count(has_patch => has_patch)
    for_each_patch_pixel(
      patched,
      top,
      min(top + width * tile_size, canvas.size),
      width,
      (at, x) => {
        around = model.neighbors(canvas, width, at, x)
        if input.bit(edit model.is_replaced[around.shape]) {
          model.replaced[at] = true
          canvas[at] = model.correct(around, step, (edit odds, _, _) => input.signed(edit odds))
        }
      },
    )
  }

  count
}

fn tiles_with_misses(band: [Rgb], targets: [Target], width: Int) -> List<Bool> {
  var has_miss = List.filled(width.ceil_div(tile_size), false)
  for start in 0..band.size by width {
    wanted = targets[start..start + width]
    for x, color in band[start..start + width] {
      if not wanted[x].window.admits(color) { has_miss[x / tile_size] = true }
    }
  }

  has_miss
}

// Visits a band of tiles in reading order, with each pixel's index and column.
inline fn for_each_patch_pixel<E>(
  has_patch: [Bool],
  top: Int,
  bottom: Int,
  width: Int,
  visit: fn(Int, Int) fails E,
) {
  for start in top..bottom by width {
    for column, is_patched in has_patch {
      if not is_patched { continue }
      for x in column * tile_size..min((column + 1) * tile_size, width) { visit(start + x, x) }
    }
  }
}

// No window is narrower than this, except where it's cut off at 0 or 255.
fn step_size(tolerance: u8) -> Int { 2 * Int(tolerance) + 1 }

inline fn stepped(guess: u8, steps: Int, step: Int) -> u8 {
  u8((guess + steps * step).clamp(0, 255))
}

// The fewest steps from `guess` that reach the range from `low` to `high`.
inline fn steps_into(low: u8, high: u8, guess: u8, step: Int) -> Int {
  require 1 <= step <= 511
  claim if low <= high and (Int(high) - low + 1 >= step or low == 0 or high == 255) {
    low <= stepped(guess, result, step) <= high
  }

  if guess < low {
    (Int(low) - guess + step - 1) / step
  } else if guess > high {
    -((Int(guess) - high + step - 1) / step)
  } else {
    0
  }
}

data Neighbors {
  // which of four known neighbors were replaced, and whether the fills have an edge here
  shape: Int,
  guess: Rgb,
  roughness: Int,  // from 0 to 9
}

// All that the encoder and the decoder have both learned so far.
type Model {
  tiles: List<Bool>,  // the latest answer in each column of tiles, with a spare at each end
  replaced: List<Bool>,
  has_patch: [Odds; 8] = [Odds(); 8],
  is_replaced: [Odds; 64] = [Odds(); 64],
  corrections: List<NumberOdds> = List.filled(10 * 3 * 5, NumberOdds()),
}

fn Model.new(width: Int, pixels: Int) -> Model {
  Model {
    tiles: List.filled(width.ceil_div(tile_size) + 2, false),
    replaced: List.filled(pixels, false),
  }
}

// The tiles to the left, above, and above to the right.
fn Model.tile_context(self, column: Int) -> Int {
  4 * Int(@tiles[column]) + 2 * Int(@tiles[column + 1]) + Int(@tiles[column + 2])
}

// A neighbor that's outside the strip is stood in for by one that's inside.
inline fn Model.neighbors(self, canvas: [Rgb], width: Int, at: Int, x: Int) -> Neighbors {
  has_up = at >= width
  has_right = x + 1 < width
  up = if has_up { at - width } else if x > 0 { at - 1 } else { at }
  left = if x > 0 { at - 1 } else { up }
  up_left = if has_up and x > 0 { up - 1 } else { up }
  up_right = if has_up and has_right { up + 1 } else { up }

  // A soft edge between two fills usually needs patching.
  here = canvas[at]
  is_before_edge = has_right and pixel.distance(here, canvas[at + 1]) > 8
  is_after_edge = pixel.distance(here, canvas[up]) > 8
  change =
    pixel.distance(canvas[left], canvas[up_left]) + pixel.distance(canvas[up], canvas[up_left])
  Neighbors {
    shape: 32 * Int(is_before_edge)
      + 16 * Int(is_after_edge)
      + 8 * Int(@replaced[left])
      + 4 * Int(@replaced[up])
      + 2 * Int(@replaced[up_left])
      + Int(@replaced[up_right]),
    guess: if change > edge_levels {
      median_guess(canvas[left], canvas[up], canvas[up_left])
    } else {
      smooth_guess(canvas[left], canvas[up], canvas[up_left], canvas[up_right])
    },
    roughness: u64(change).bit_width(),
  }
}

// The predictor of JPEG-LS, which follows an edge that runs across or down.
inline fn median_guess(left: Rgb, up: Rgb, up_left: Rgb) -> Rgb {
  var guess = left
  for c in 0..3 {
    guess[c] =
      u8((Int(left[c]) + up[c] - up_left[c]).clamp(min(left[c], up[c]), max(left[c], up[c])))
  }

  guess
}

// This follows any slope, and averages out some of the grain and the error in its neighbors.
inline fn smooth_guess(left: Rgb, up: Rgb, up_left: Rgb, up_right: Rgb) -> Rgb {
  var guess = left
  for c in 0..3 {
    quarters = 2 * Int(left[c]) + 2 * Int(up[c]) + up_right[c] - up_left[c]
    guess[c] = u8(((quarters + 2) >> 2).clamp(0, 255))
  }

  guess
}

// Builds a color a channel at a time, green first. `code` writes or reads the steps for one
// channel, given its guess. The channels tend to move together, so each one's steps depend on the
// last's.
inline fn Model.correct<E>(
  edit self,
  around: Neighbors,
  step: Int,
  code: fn(edit NumberOdds, Int, u8) -> Int fails E,
) -> Rgb {
  var color = around.guess, last_steps = 0
  for channel in [1, 0, 2] {
    context = (3 * around.roughness + channel) * 5 + last_steps.clamp(-2, 2) + 2
    last_steps = code(edit @corrections[context], channel, color[channel])
    color[channel] = stepped(color[channel], last_steps, step)
  }

  color
}
