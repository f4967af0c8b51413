// What the encoder aims for: at each pixel, a color and the window of colors that may stand in for
// it. The search is given only this, and never the artist's color layer.
part proofs/targets

import masks
import cpu/simd512
import ./blocks { Planes, block_bytes, color_in, has_lane, lane_of, lanes, rank }
import ./borders { Span }
import ./brush { Brush }
import ./pixel { Rgb, Rgba, Window, rgb_at, rgba_at }
import ./raster { Width }
import ./visible { ink_in_lane, stored_color }

// Most windows are just the tolerance on each side of the color. The exceptions are the pixels that
// admit every color, and so aren't `choosy`, and the `soft` ones, which are under partly clear ink.
// Those are listed from left to right, starting at `first_soft`.
data Block { choosy: u64, soft: u64, first_soft: u32 }

data Soft { window: Window, clarity: u8 }

pub type Targets {
  pub readonly width: Width,
  pub readonly rows: u16,
  pub readonly blocks_across: u16,
  tolerance: u8,
  planes: List<u8>,  // each block's red, green and blue in turn
  blocks: List<Block>,
  softs: List<Soft>,
}
  claim @blocks_across == @width.ceil_div(lanes)
  claim @blocks.size == @rows * @blocks_across and @planes.size == block_bytes * @blocks.size
  claim only_widens(@blocks, @softs, @planes, @tolerance)

// None if it's a soft pixel that isn't listed.
spec fn window_in(block: Block, softs: [Soft], color: Rgb, k: Int, tolerance: u8) -> Window? {
  if not has_bit(block.choosy, k) { return pixel.any_color }
  if not has_bit(block.soft, k) { return Window.around(color, tolerance) }
  (try softs.get(block.first_soft + rank(block.soft, k))).window
}

// Every pixel has a window, and ink never makes it narrower than the tolerance.
spec fn only_widens(all: [Block], softs: [Soft], planes: [u8], tolerance: u8) -> Bool {
  opaque
  every index, block in all {
    every k in 0..lanes {
      color = stored_color(planes, index, k)
      window_in(block, softs, color, k, tolerance) is some(window) and every other: Rgb {
        if pixel.distance(other, color) <= tolerance { window.admits(other) }
      }
    }
  }
}

// The color and the window in lane `k` of a block.
pub spec fn Targets.color_at(self, block: Int, y: Int, k: Int) -> Rgb {
  stored_color(@planes, y * @blocks_across + block, k)
}

pub spec fn Targets.window_at(self, block: Int, y: Int, k: Int) -> Window {
  known = @blocks.get(y * @blocks_across + block) else return pixel.any_color
  window_in(known, @softs, @color_at(block, y, k), k, @tolerance) else pixel.any_color
}

// Whether the pixel admits the color.
pub spec fn Targets.allows(self, color: Rgb, x: Int, y: Int) -> Bool {
  @window_at(x / lanes, y, x % lanes).admits(color)
}

pub spec fn Targets.all_allow(self, color: Rgb, spans: [Span]) -> Bool {
  every span in spans {
    every x in Int(span.left)..Int(span.right) { @allows(color, x, span.y) }
  }
}

// These are the picture's targets. Each pixel admits just the colors that look like the artist's
// through the ink, and has the artist's own unless that's hidden.
pub spec fn Targets.stand_for(self, colors: [u8], ink: [u8], tolerance: u8) -> Bool {
  every y in 0..Int(@rows) {
    every x in 0..Int(@width) {
      (color, over) = (rgb_at(colors, y * @width + x), rgba_at(ink, y * @width + x))
      (over.alpha == pixel.solid or @color_at(x / lanes, y, x % lanes) == color)
        and every other: Rgb {
          @allows(other, x, y) == pixel.looks_alike(other, color, over, tolerance)
        }
    }
  }
}

// `colors` has three bytes for each pixel, and `ink` has four.
pub fn Targets.new(take colors: List<u8>, ink: [u8], width: Width, tolerance: u8) -> Targets {
  require 4 * colors.size == 3 * ink.size, ink.size % (4 * width) == 0
  claim result.width == width and 4 * width * result.rows == ink.size
  claim result.stand_for(colors, ink, tolerance)

  rows = u16(ink.size / (4 * width))
  spec original = colors
  targets = of_planes(visible.planes(colors, ink, width, rows), ink, width, rows, tolerance)
  prove every y in 0..Int(rows) {
    every x in 0..Int(width) {
      (color, over) = (rgb_at(original, y * width + x), rgba_at(ink, y * width + x))
      (over.alpha == pixel.solid or targets.color_at(x / lanes, y, x % lanes) == color)
        and targets.window_at(x / lanes, y, x % lanes) == Window.of(color, over, tolerance)
    }
  } by {
    visible.block_place(x / lanes, y, width, rows)
  }

  targets
}

simd fn of_planes(
  take planes: List<u8>,
  ink: [u8],
  width: Width,
  rows: u16,
  tolerance: u8,
) -> Targets {
  proved require planes.size == block_bytes * (rows * width.ceil_div(lanes))
  claim result.width == width and result.rows == rows and result.tolerance == tolerance
  claim result.planes == planes
  claim every index, block in result.blocks {
    is_described(block, result.softs, planes, ink, width, index, tolerance)
  }

  simd512.enable()
  blocks_across = width.ceil_div(lanes)
  var all = List<Block>(), softs = List<Soft>()
  all.reserve(rows * blocks_across)
  for y in 0..rows {
    for block in 0..blocks_across {
      invariant all.size == y * blocks_across + block

      under = planes.chunk(all.size, block_bytes)
      over = visible.block_ink(ink, y * width + block * lanes)
      next = describe(under, over, blocks.lanes_between(block, 0, width), tolerance, edit softs)
      proof visible.block_place(block, y, width, rows)
      prove every k in 0..lanes {
        stored_color(under, 0, k) == stored_color(planes, all.size, k)
      }

      prove is_described(next, softs, planes, ink, width, all.size, tolerance)

      all.push(next)
    }
  }

  proof described_blocks_only_widen(all, softs, planes, ink, width, tolerance)
  Targets { width, rows, blocks_across: u16(blocks_across), tolerance, planes, blocks: all, softs }
}

// `inside` has the lanes that aren't padding.
inline fn describe(
  under: [u8],
  over: [u8],
  inside: u64,
  tolerance: u8,
  edit softs: List<Soft>,
) -> Block {
  require under.size == block_bytes, over.size == 4 * lanes
  claim (old softs).is_prefix_of(softs)
  claim every k in 0..lanes {
    window_in(result, softs, stored_color(under, 0, k), k, tolerance)
      == if has_bit(inside, k) { wanted_window(under, over, k, tolerance) } else { pixel.any_color }
  }

  var alpha = [u8(0); lanes]
  for k in 0..lanes { alpha[k] = over[4 * k + 3] }
  clear = masks.bitmask_x64(k => alpha[k] == 0) & inside
  shown = masks.bitmask_x64(k => alpha[k] != pixel.solid) & inside
  prove every k in 0..lanes {
    has_bit(clear, k) == (has_bit(inside, k) and rgba_at(over, k).alpha == 0)
  }

  prove every k in 0..lanes {
    has_bit(shown, k) == (has_bit(inside, k) and rgba_at(over, k).alpha != 255)
  }

  choosy = if tolerance >= 128 { clear & ~middling(load(under), tolerance) } else { clear }
  prove every k in 0..lanes {
    if has_bit(choosy, k) {
      has_bit(clear, k)
    } else {
      not has_bit(clear, k)
        or Window.around(stored_color(under, 0, k), tolerance) == pixel.any_color
    }
  }

  prove every k in 0..lanes {
    if has_bit(clear, k) {
      wanted_window(under, over, k, tolerance)
        == Window.around(stored_color(under, 0, k), tolerance)
    }
  }

  first_soft = u32(softs.size)
  soft = add_softs(edit softs, under, over, shown & ~clear, tolerance)
  Block { choosy: choosy | soft, soft, first_soft }
}

// The lanes that are within the tolerance of every color.
inline fn middling(colors: Planes, tolerance: u8) -> u64 {
  claim every k in 0..lanes {
    if has_bit(result, k) {
      Window.around(color_in(colors, k), tolerance) == pixel.any_color
    }
  }

  within(colors, [[0; lanes]; 3], tolerance) & within(colors, [[255; lanes]; 3], tolerance)
}

inline fn load(stored: [u8]) -> Planes {
  require stored.size == block_bytes
  claim every k in 0..lanes { color_in(result, k) == stored_color(stored, 0, k) }

  var planes = [[u8(0); lanes]; 3]
  for c in 0..3 {
    for k in 0..lanes { planes[c][k] = stored[c * lanes + k] }
  }

  planes
}

// Gives back the list that the colors came in, to be used again.
pub fn Targets.into_buffer(take self) -> List<u8> { take @planes }

inline fn within(first: Planes, second: Planes, tolerance: u8) -> u64 {
  claim every k in 0..lanes {
    has_bit(result, k) == (pixel.distance(color_in(first, k), color_in(second, k)) <= tolerance)
  }

  distances = blocks.distances(first, second)
  masks.bitmask_x64(k => distances[k] <= tolerance)
}

// Lists those of the lanes that don't admit every color, and returns them.
inline fn add_softs(
  edit softs: List<Soft>,
  under: [u8],
  over: [u8],
  inked: u64,
  tolerance: u8,
) -> u64 {
  require under.size == block_bytes, over.size == 4 * lanes
  claim (old softs).is_prefix_of(softs)
  claim every k in 0..lanes {
    has_bit(result, k)
      == (has_bit(inked, k) and wanted_window(under, over, k, tolerance) != pixel.any_color)
  }

  claim lists(softs, (old softs).size, result, lanes, under, over, tolerance)

  var listed = inked, left = inked
  spec var from = 0
  while left != 0 {
    invariant 0 <= from <= lanes and (old softs).is_prefix_of(softs)
    invariant every j in 0..lanes { has_bit(left, j) == (j >= from and has_bit(inked, j)) }
    invariant every j in 0..lanes {
      has_bit(listed, j)
        == (has_bit(inked, j)
          and (j >= from or wanted_window(under, over, j, tolerance) != pixel.any_color))
    }

    invariant softs.size == (old softs).size + rank(listed, from)
    invariant lists(softs, (old softs).size, listed, from, under, over, tolerance)

    k = masks.first_set_bit(left)
    left = masks.clear_first_set_bit(left)
    prove every j in from..k + 1 { rank(listed, j) == rank(listed, from) }
    ink = Rgba { color: [over[4 * k], over[4 * k + 1], over[4 * k + 2]], alpha: over[4 * k + 3] }
    window = Window.of([under[k], under[lanes + k], under[2 * lanes + k]], ink, tolerance)
    prove window == wanted_window(under, over, k, tolerance)
    if window == pixel.any_color {
      spec before = listed
      listed &= ~(u64(1) << k)
      prove every j in 0..k + 1 { rank(listed, j) == rank(before, j) }
    } else {
      softs.push(Soft { window, clarity: 255 - ink.alpha })
    }

    spec from = k + 1
  }

  listed
}

inline fn Targets.index(self, block: u16, y: u16) -> Size { Int(y) * @blocks_across + block }

inline fn Targets.soft(self, block: Block, x: Int) -> Soft {
  claim @softs.get(block.first_soft + rank(block.soft, lane_of(x))) == result

  @softs[block.first_soft + blocks.count_before(block.soft, x)]
}

// The block's pixels that don't admit every color.
pub inline fn Targets.choosy(self, block: u16, y: u16) -> u64 { @blocks[@index(block, y)].choosy }

pub inline fn Targets.block_colors(self, block: u16, y: u16) -> Planes {
  claim every k in 0..lanes { color_in(result, k) == @color_at(block, y, k) }

  load(@planes.chunk(@index(block, y), block_bytes))
}

// Those of the `wanted` pixels of a block that don't admit the colors that are tried.
pub inline fn Targets.refusals(self, block: u16, y: u16, wanted: u64, tried: Planes) -> u64 {
  claim every k in 0..lanes {
    has_bit(result, k)
      == (has_bit(wanted, k) and not @window_at(block, y, k).admits(color_in(tried, k)))
  }

  // Ink only widens a window, so a soft pixel needs a closer look only if it fails this.
  known = @blocks[@index(block, y)]
  var refused = wanted & known.choosy & ~within(@block_colors(block, y), tried, @tolerance)
  var doubtful = refused & known.soft
  proof near_colors_are_admitted(self, block, y)
  prove every k in 0..lanes {
    has_bit(refused, k)
      == (has_bit(wanted, k)
        and (has_bit(doubtful, k) or not @window_at(block, y, k).admits(color_in(tried, k))))
  }

  if doubtful == 0 { return refused }

  var levels = [u8(0); block_bytes]
  for c in 0..3 {
    for k in 0..lanes { levels[c * lanes + k] = tried[c][k] }
  }

  prove every k in 0..lanes {
    [levels[k], levels[lanes + k], levels[2 * lanes + k]] == color_in(tried, k)
  }

  while doubtful != 0 {
    invariant every j in 0..lanes {
      if has_bit(doubtful, j) {
        has_bit(wanted, j) and has_bit(known.choosy, j) and has_bit(known.soft, j)
      }
    }

    invariant every j in 0..lanes {
      has_bit(refused, j)
        == (has_bit(wanted, j)
          and (has_bit(doubtful, j) or not @window_at(block, y, j).admits(color_in(tried, j))))
    }

    k = masks.first_set_bit(doubtful)
    doubtful = masks.clear_first_set_bit(doubtful)
    is_admitted =
      @soft(known, k).window.admits([levels[k], levels[lanes + k], levels[2 * lanes + k]])
    prove is_admitted == @window_at(block, y, k).admits(color_in(tried, k))
    spec before = refused
    refused ^= u64(Int(is_admitted)) << k
    prove every j in 0..lanes {
      has_bit(refused, j) == (has_bit(before, j) != (j == k and is_admitted))
    }
  }

  refused
}

pub simd fn Targets.refusals_of(self, brush: Brush, block: u16, y: u16, wanted: u64) -> u64 {
  simd512.enable()
  @refusals(block, y, wanted, brush.colors(block * lanes, y))
}

// The colors that all of the spans' pixels admit.
pub simd fn Targets.shared_window(self, spans: [Span]) -> Window {
  claim every color: Rgb { result.admits(color) == @all_allow(color, spans) }

  simd512.enable()
  var lightest = [[u8(0); lanes]; 3], darkest = [[u8(255); lanes]; 3], shared = pixel.any_color
  for index, span in spans {
    for block in span.first_block()..span.last_block() + 1 {
      invariant every color: Rgb {
        (shared.admits(color) and suits(color, lightest, darkest, @tolerance))
          == (@all_allow(color, spans[..index])
            and @row_allows(color, span.y, span.left, min(Int(block) * lanes, span.right)))
      }

      inside = blocks.lanes_between(block, span.left, span.right)
      @take_in(block, span.y, inside, edit lightest, edit darkest, edit shared)
      prove every color: Rgb {
        @row_allows(color, span.y, span.left, min((Int(block) + 1) * lanes, span.right))
          == (@row_allows(color, span.y, span.left, min(Int(block) * lanes, span.right))
            and @lanes_allow(color, block, span.y, inside))
      } by {
        row_grows(self, color, span, block, inside)
      }
    }
  }

  shared.overlap(window_between(lightest, darkest, @tolerance))
}

// Narrows the limits by some of a block's pixels. The soft ones go into `shared`.
inline fn Targets.take_in(
  self,
  block: u16,
  y: u16,
  inside: u64,
  edit lightest: Planes,
  edit darkest: Planes,
  edit shared: Window,
) {
  claim every color: Rgb {
    (shared.admits(color) and suits(color, lightest, darkest, @tolerance))
      == ((old shared).admits(color)
        and suits(color, old lightest, old darkest, @tolerance)
        and @lanes_allow(color, block, y, inside))
  }

  known = @blocks[@index(block, y)]
  (clear, soft) = (inside & known.choosy & ~known.soft, inside & known.choosy & known.soft)
  colors = @block_colors(block, y)
  stretch(edit lightest, edit darkest, colors, clear)
  prove every color: Rgb {
    every k in 0..lanes {
      is_between(color, color_in(lightest, k), color_in(darkest, k), @tolerance)
        == (is_between(color, color_in(old lightest, k), color_in(old darkest, k), @tolerance)
          and (not has_bit(clear, k) or @window_at(block, y, k).admits(color)))
    }
  }

  prove every color: Rgb {
    suits(color, lightest, darkest, @tolerance)
      == (suits(color, old lightest, old darkest, @tolerance)
        and @lanes_allow(color, block, y, clear))
  }

  var left = soft
  spec var from = 0
  while left != 0 {
    invariant every j in 0..lanes { has_bit(left, j) == (j >= from and has_bit(soft, j)) }
    invariant every color: Rgb {
      shared.admits(color)
        == ((old shared).admits(color) and every j in 0..from {
          if has_bit(soft, j) { @window_at(block, y, j).admits(color) }
        })
    }

    k = masks.first_set_bit(left)
    window = @soft(known, k).window
    prove has_bit(soft, k) and window == @window_at(block, y, k)
    shared = shared.overlap(window)
    left = masks.clear_first_set_bit(left)
    spec from = k + 1
  }

  prove every color: Rgb {
    shared.admits(color) == ((old shared).admits(color) and @lanes_allow(color, block, y, soft))
  }
}

inline fn stretch(edit lightest: Planes, edit darkest: Planes, colors: Planes, mask: u64) {
  claim every c in 0..3 {
    every k in 0..lanes {
      lightest[c][k]
          == (if has_bit(mask, k) {
            max((old lightest)[c][k], colors[c][k])
          } else {
            (old lightest)[c][k]
          })
        and darkest[c][k]
          == (if has_bit(mask, k) {
            min((old darkest)[c][k], colors[c][k])
          } else {
            (old darkest)[c][k]
          })
    }
  }

  for c in 0..3 {
    for k in 0..lanes {
      is_in = (mask >> k) & 1 == 1
      lightest[c][k] = if is_in { max(lightest[c][k], colors[c][k]) } else { lightest[c][k] }
      darkest[c][k] = if is_in { min(darkest[c][k], colors[c][k]) } else { darkest[c][k] }
    }
  }
}

inline fn window_between(lightest: Planes, darkest: Planes, tolerance: u8) -> Window {
  claim every color: Rgb {
    result.admits(color) == suits(color, lightest, darkest, tolerance)
  }

  (red, green, blue) = (
    levels_between(lightest[0], darkest[0], tolerance),
    levels_between(lightest[1], darkest[1], tolerance),
    levels_between(lightest[2], darkest[2], tolerance),
  )
  prove every color: Rgb {
    if suits(color, lightest, darkest, tolerance) {
      red.0 <= color[0] <= red.1 and green.0 <= color[1] <= green.1 and blue.0 <= color[2] <= blue.1
    }
  } by {
    if suits(color, lightest, darkest, tolerance) {
      prove every k in 0..lanes {
        lightest[0][k] - tolerance <= color[0] <= darkest[0][k] + tolerance
      }

      prove every k in 0..lanes {
        lightest[1][k] - tolerance <= color[1] <= darkest[1][k] + tolerance
      }

      prove every k in 0..lanes {
        lightest[2][k] - tolerance <= color[2] <= darkest[2][k] + tolerance
      }
    }
  }

  Window { low: [red.0, green.0, blue.0], high: [red.1, green.1, blue.1] }
}

inline fn levels_between(lightest: [u8; lanes], darkest: [u8; lanes], tolerance: u8) -> (u8, u8) {
  claim every level: u8 {
    (result.0 <= level <= result.1)
      == every k in 0..lanes { lightest[k] - tolerance <= level <= darkest[k] + tolerance }
  }

  var most: u8 = 0, least: u8 = 255
  for k in 0..lanes {
    (most, least) = (max(most, lightest[k]), min(least, darkest[k]))
  }

  (most.saturating_sub(tolerance), least.saturating_add(tolerance))
}

pub inline fn Targets.color(self, x: u16, y: u16) -> Rgb {
  claim result == @color_at(x / lanes, y, x % lanes)

  (stored, k) = (@planes.chunk(@index(x / lanes, y), block_bytes), lane_of(x))
  [stored[k], stored[lanes + k], stored[2 * lanes + k]]
}

pub inline fn Targets.window(self, x: u16, y: u16) -> Window {
  claim result == @window_at(x / lanes, y, x % lanes)

  known = @blocks[@index(x / lanes, y)]
  if not has_lane(known.choosy, x) { return pixel.any_color }
  if has_lane(known.soft, x) { return @soft(known, x).window }
  Window.around(@color(x, y), @tolerance)
}

// The same as asking the window, which is seldom needed.
pub inline fn Targets.admits(self, color: Rgb, x: u16, y: u16) -> Bool {
  claim result == @allows(color, x, y)

  own = @color(x, y)
  pixel.distance(color, own) <= @tolerance or @window(x, y).admits(color)
}

// How much of a choosy pixel's color shows, from 1 to 255.
pub inline fn Targets.clarity(self, x: u16, y: u16) -> u8 {
  known = @blocks[@index(x / lanes, y)]
  if has_lane(known.soft, x) { @soft(known, x).clarity } else { 255 }
}

pub inline fn Targets.is_choosy(self, x: u16, y: u16) -> Bool { has_lane(@choosy(x / lanes, y), x) }
