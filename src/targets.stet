// What the encoder aims for: at each pixel, a color and the window of colors that may stand in for
// it. The search is given only this, and never the artist's color layer.
import masks
import cpu/simd512
import ./blocks { Planes, block_bytes, has_lane, lane_of, lanes }
import ./borders { Span }
import ./brush { Brush }
import ./netpbm { Width }
import ./pixel { Rgb, Rgba, Window }
import ./visible

// Most windows are just the tolerance on each side of the color. The exceptions are the pixels that
// admit every color, and so aren't `choosy`, and the `soft` ones, which are under partly clear ink.
// Those are listed from left to right, starting at `first_soft`.
data Block { choosy: u64, soft: u64, first_soft: u32 }

data Soft { window: Window, clarity: u8 }

pub type Targets {
  pub readonly width: Width,
  pub readonly rows: u16,
  pub readonly blocks_across: u16,
  tolerance: u8,
  planes: List<u8>,  // each block's red, green and blue in turn
  blocks: List<Block>,
  softs: List<Soft>,
}

// `colors` has three bytes for each pixel, and `ink` has four.
pub fn Targets.new(take colors: List<u8>, ink: [u8], width: Width, tolerance: u8) -> Targets {
  require 4 * colors.size == 3 * ink.size, ink.size % (4 * width) == 0

  rows = u16(ink.size / (4 * width))
  of_planes(visible.planes(colors, ink, width, rows), ink, width, rows, tolerance)
}

simd fn of_planes(
  take planes: List<u8>,
  ink: [u8],
  width: Width,
  rows: u16,
  tolerance: u8,
) -> Targets {
  simd512.enable()
  blocks_across = width.ceil_div(lanes)
  var all = List<Block>(), softs = List<Soft>()
  all.reserve(rows * blocks_across)
  for y in 0..rows {
    for block in 0..blocks_across {
      under = planes.chunk(y * blocks_across + block, block_bytes)
      over = visible.block_ink(ink, y * width + block * lanes)
      all.push(describe(under, over, blocks.lanes_between(block, 0, width), tolerance, edit softs))
    }
  }

  Targets { width, rows, blocks_across: u16(blocks_across), tolerance, planes, blocks: all, softs }
}

// `inside` has the lanes that aren't padding.
inline fn describe(
  under: [u8],
  over: [u8],
  inside: u64,
  tolerance: u8,
  edit softs: List<Soft>,
) -> Block {
  require under.size == block_bytes, over.size == 4 * lanes

  var alpha = [u8(0); lanes]
  for k in 0..lanes { alpha[k] = over[4 * k + 3] }
  clear = masks.bitmask_x64(k => alpha[k] == 0) & inside
  shown = masks.bitmask_x64(k => alpha[k] != pixel.solid) & inside
  var choosy = clear
  if tolerance >= 128 {
    colors = load(under)
    choosy &= ~(near(colors, 0, tolerance) & near(colors, 255, tolerance))
  }

  first_soft = u32(softs.size)
  soft = add_softs(edit softs, under, over, shown & ~clear, tolerance)
  Block { choosy: choosy | soft, soft, first_soft }
}

inline fn load(stored: [u8]) -> Planes {
  require stored.size == block_bytes

  var planes = [[u8(0); lanes]; 3]
  for c in 0..3 {
    for k in 0..lanes { planes[c][k] = stored[c * lanes + k] }
  }

  planes
}

// Gives back the list that the colors came in, to be used again.
pub fn Targets.into_buffer(take self) -> List<u8> { take @planes }

inline fn near(colors: Planes, gray: u8, tolerance: u8) -> u64 {
  within(colors, [[gray; lanes]; 3], tolerance)
}

inline fn within(first: Planes, second: Planes, tolerance: u8) -> u64 {
  distances = blocks.distances(first, second)
  masks.bitmask_x64(k => distances[k] <= tolerance)
}

// Lists those of the lanes that don't admit every color, and returns them.
inline fn add_softs(
  edit softs: List<Soft>,
  under: [u8],
  over: [u8],
  inked: u64,
  tolerance: u8,
) -> u64 {
  require under.size == block_bytes, over.size == 4 * lanes

  var listed = inked, left = inked
  while left != 0 {
    k = masks.first_set_bit(left)
    left = masks.clear_first_set_bit(left)
    ink = Rgba { color: [over[4 * k], over[4 * k + 1], over[4 * k + 2]], alpha: over[4 * k + 3] }
    window = Window.of([under[k], under[lanes + k], under[2 * lanes + k]], ink, tolerance)
    if window == pixel.any_color {
      listed &= ~(u64(1) << k)
    } else {
      softs.push(Soft { window, clarity: 255 - ink.alpha })
    }
  }

  listed
}

inline fn Targets.index(self, block: u16, y: u16) -> Size { Int(y) * @blocks_across + block }

inline fn Targets.soft(self, block: Block, x: Int) -> Soft {
  @softs[block.first_soft + (block.soft & ~blocks.lanes_from(x)).count_ones()]
}

// The block's pixels that don't admit every color.
pub inline fn Targets.choosy(self, block: u16, y: u16) -> u64 { @blocks[@index(block, y)].choosy }

pub inline fn Targets.block_colors(self, block: u16, y: u16) -> Planes {
  load(@planes.chunk(@index(block, y), block_bytes))
}

// Those of the `wanted` pixels of a block that don't admit the colors that are tried.
pub inline fn Targets.refusals(self, block: u16, y: u16, wanted: u64, tried: Planes) -> u64 {
  // Ink only widens a window, so a soft pixel needs a closer look only if it fails this.
  known = @blocks[@index(block, y)]
  var refused = wanted & known.choosy & ~within(@block_colors(block, y), tried, @tolerance)
  var doubtful = refused & known.soft
  if doubtful == 0 { return refused }

  var levels = [u8(0); block_bytes]
  for c in 0..3 {
    for k in 0..lanes { levels[c * lanes + k] = tried[c][k] }
  }

  while doubtful != 0 {
    k = masks.first_set_bit(doubtful)
    doubtful = masks.clear_first_set_bit(doubtful)
    is_admitted =
      @soft(known, k).window.admits([levels[k], levels[lanes + k], levels[2 * lanes + k]])
    refused ^= u64(Int(is_admitted)) << k
  }

  refused
}

pub simd fn Targets.refusals_of(self, brush: Brush, block: u16, y: u16, wanted: u64) -> u64 {
  simd512.enable()
  @refusals(block, y, wanted, brush.colors(block * lanes, y))
}

// The colors that all of the spans' pixels admit.
pub simd fn Targets.shared_window(self, spans: [Span]) -> Window {
  simd512.enable()
  var lightest = [[u8(0); lanes]; 3], darkest = [[u8(255); lanes]; 3], shared = pixel.any_color
  for span in spans {
    for block in span.first_block()..=span.last_block() {
      (known, colors) = (@blocks[@index(block, span.y)], @block_colors(block, span.y))
      inside = blocks.lanes_between(block, span.left, span.right) & known.choosy
      clear = inside & ~known.soft
      for c in 0..3 {
        for k in 0..lanes {
          is_clear = (clear >> k) & 1 == 1
          lightest[c][k] = if is_clear { max(lightest[c][k], colors[c][k]) } else { lightest[c][k] }
          darkest[c][k] = if is_clear { min(darkest[c][k], colors[c][k]) } else { darkest[c][k] }
        }
      }

      var soft = inside & known.soft
      while soft != 0 {
        shared = shared.overlap(@soft(known, masks.first_set_bit(soft)).window)
        soft = masks.clear_first_set_bit(soft)
      }
    }
  }

  var of_clear = pixel.any_color
  for c in 0..3 {
    var most: u8 = 0, least: u8 = 255
    for k in 0..lanes {
      (most, least) = (max(most, lightest[c][k]), min(least, darkest[c][k]))
    }

    of_clear.low[c] = most.saturating_sub(@tolerance)
    of_clear.high[c] = least.saturating_add(@tolerance)
  }

  shared.overlap(of_clear)
}

pub inline fn Targets.color(self, x: u16, y: u16) -> Rgb {
  (stored, k) = (@planes.chunk(@index(x / lanes, y), block_bytes), lane_of(x))
  [stored[k], stored[lanes + k], stored[2 * lanes + k]]
}

pub inline fn Targets.window(self, x: u16, y: u16) -> Window {
  known = @blocks[@index(x / lanes, y)]
  if not has_lane(known.choosy, x) { return pixel.any_color }
  if has_lane(known.soft, x) { return @soft(known, x).window }
  color = @color(x, y)
  var window = Window { low: color, high: color }
  for c in 0..3 {
    window.low[c] = color[c].saturating_sub(@tolerance)
    window.high[c] = color[c].saturating_add(@tolerance)
  }

  window
}

// The same as asking the window, which is seldom needed.
pub inline fn Targets.admits(self, color: Rgb, x: u16, y: u16) -> Bool {
  pixel.distance(color, @color(x, y)) <= @tolerance or @window(x, y).admits(color)
}

// How much of a choosy pixel's color shows, from 1 to 255.
pub inline fn Targets.clarity(self, x: u16, y: u16) -> u8 {
  known = @blocks[@index(x / lanes, y)]
  if has_lane(known.soft, x) { @soft(known, x).clarity } else { 255 }
}

pub inline fn Targets.is_choosy(self, x: u16, y: u16) -> Bool { has_lane(@choosy(x / lanes, y), x) }

// For a picture that's given a pixel at a time.
pub fn of_pixels(colors: [Rgb], ink: [Rgba], width: Width, tolerance: u8) -> Targets {
  Targets(netpbm.from_rgb(colors), netpbm.from_rgba(ink), width, tolerance)
}
