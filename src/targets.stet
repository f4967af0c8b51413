// What the encoder aims for: at each pixel, a color and the window of colors that may stand in for
// it. The search is given only this, and the colors under solid ink are blacked out here, which is
// how they're kept out of every choice that it makes.
import masks
import cpu/simd512
import ./blocks { Planes, all_lanes, block_bytes, block_of, lane_of, lanes }
import ./brush { Brush }
import ./fill { Fill }
import ./netpbm { Width }
import ./pixel { Rgb, Rgba, Window }

// How far a block's windows reach below and above its colors, and the alpha of its ink.
data Slack { below: Planes, above: Planes, alpha: [u8; lanes] }

pub type Targets {
  pub readonly width: Width,
  pub readonly rows: u16,
  pub readonly blocks_across: u16,

  // Three bytes for each pixel, and a spare block, so that the last one can be loaded whole.
  pub readonly colors: List<u8>,

  // For each block, the pixels that don't admit every color.
  pub readonly choosy: List<u64>,

  // For each block, an index into `slacks`. The blocks that have no ink share the first.
  slack_indexes: List<u32>,
  slacks: List<Slack>,
}

// `colors` has three bytes for each pixel, and `ink` has four.
pub simd fn Targets.new(take colors: List<u8>, ink: [u8], width: Width, tolerance: u8) -> Targets {
  require 4 * colors.size == 3 * ink.size, ink.size % (4 * width) == 0

  simd512.enable()
  (rows, blocks_across) = (ink.size / (4 * width), width.ceil_div(lanes))
  bare = Slack { below: [[tolerance; lanes]; 3], above: [[tolerance; lanes]; 3], alpha: [0; lanes] }
  var visible = colors, slacks: List<Slack> = [bare], last_block = [u8(0); 4 * lanes]
  var choosy = List<u64>(), slack_indexes = List<u32>()
  visible.grow_by(block_bytes, 0)
  for y in 0..rows {
    for left in 0..width by lanes {
      at = y * width + left
      inside = blocks.lanes_through(min(left + lanes, width) - 1)
      is_last = 4 * (at + lanes) > ink.size
      if is_last { last_block[..ink.size - 4 * at].copy_from(ink[4 * at..]) }
      over = if is_last { last_block[..] } else { ink[4 * at..4 * (at + lanes)] }
      edit under = visible[3 * at..3 * at + block_bytes]

      var alpha = [u8(0); lanes]
      for k in 0..lanes { alpha[k] = over[4 * k + 3] }
      inked = masks.bitmask_x64(k => alpha[k] != 0) & inside
      var easy = if tolerance < 128 { u64(0) } else { easy_lanes(blocks.split(under), bare) }
      if inked == 0 {
        slack_indexes.push(0)
      } else {
        slack_indexes.push(u32(slacks.size))
        hidden = masks.bitmask_x64(k => alpha[k] == pixel.solid) & inside
        var reach = [u8(0); lanes]
        for k in 0..lanes {
          reach[k] = if alpha[k] == pixel.solid { 255 } else { tolerance }
        }

        slacks.push(Slack { below: [reach; 3], above: [reach; 3], alpha })
        easy |= hidden
          | widen(edit slacks[slacks.size - 1], under, over, inked & ~hidden, tolerance)
        black_out(edit under, hidden)
      }

      choosy.push(inside & ~easy)
    }
  }

  Targets {
    width,
    rows: u16(rows),
    blocks_across: u16(blocks_across),
    colors: visible,
    choosy,
    slack_indexes,
    slacks,
  }
}

// The pixels that admit every color.
inline fn easy_lanes(colors: Planes, slack: Slack) -> u64 {
  admitted_by(colors, slack, [[0; lanes]; 3]) & admitted_by(colors, slack, [[255; lanes]; 3])
}

// Widens the windows under partly clear ink, and returns those that now admit every color.
inline fn widen(edit slack: Slack, under: [u8], over: [u8], soft: u64, tolerance: u8) -> u64 {
  require under.size == block_bytes, over.size == 4 * lanes

  var easy: u64 = 0, left = soft
  while left != 0 {
    k = masks.first_set_bit(left)
    left = masks.clear_first_set_bit(left)
    var is_easy = true
    for c in 0..3 {
      level = under[3 * k + c]
      (low, high) = pixel.allowed_levels(level, over[4 * k + c], over[4 * k + 3], tolerance)
      (slack.below[c][k], slack.above[c][k]) = (level - low, high - level)
      is_easy = is_easy & (low == 0) & (high == 255)
    }

    easy |= u64(Int(is_easy)) << k
  }

  easy
}

inline fn black_out(edit colors: [u8], hidden: u64) {
  require colors.size == block_bytes

  var planes = blocks.split(colors)
  for c in 0..3 {
    for k in 0..lanes {
      planes[c][k] = if (hidden >> k) & 1 == 1 { 0 } else { planes[c][k] }
    }
  }

  blocks.join(planes, edit colors)
}

inline fn admitted_by(colors: Planes, slack: Slack, tried: Planes) -> u64 {
  var excess = [u8(0); lanes]
  for c in 0..3 {
    for k in 0..lanes {
      excess[k] |= colors[c][k].saturating_sub(tried[c][k]).saturating_sub(slack.below[c][k])
        | tried[c][k].saturating_sub(colors[c][k]).saturating_sub(slack.above[c][k])
    }
  }

  masks.bitmask_x64(k => excess[k] == 0)
}

inline fn Targets.slack(self, block: Int, y: u16) -> read Slack {
  @slacks[@slack_indexes[Int(y) * @blocks_across + block]]
}

pub inline fn Targets.block_colors(self, block: u16, y: u16) -> Planes {
  start = 3 * (y * @width + Int(block) * lanes)
  blocks.split(@colors[start..start + block_bytes])
}

// The block's pixels that admit these colors. Lanes past the end of the row mean nothing.
pub inline fn Targets.admitted(self, block: u16, y: u16, tried: Planes) -> u64 {
  admitted_by(@block_colors(block, y), @slack(block, y), tried)
}

pub simd fn Targets.admitted_from(self, brush: Brush, block: u16, y: u16) -> u64 {
  simd512.enable()
  @admitted(block, y, brush.colors(block * lanes, y))
}

// The lowest and highest colors that the block's pixels admit.
pub inline fn Targets.block_windows(self, block: u16, y: u16) -> (Planes, Planes) {
  (colors, slack) = (@block_colors(block, y), @slack(block, y))
  var low = [[u8(0); lanes]; 3], high = [[u8(0); lanes]; 3]
  for c in 0..3 {
    for k in 0..lanes {
      low[c][k] = colors[c][k].saturating_sub(slack.below[c][k])
      high[c][k] = colors[c][k].saturating_add(slack.above[c][k])
    }
  }

  (low, high)
}

pub inline fn Targets.color(self, x: u16, y: u16) -> Rgb {
  bytes = @colors[3 * (y * @width + x)..][..3]
  [bytes[0], bytes[1], bytes[2]]
}

pub inline fn Targets.window(self, x: u16, y: u16) -> Window {
  (color, k) = (@color(x, y), lane_of(x))
  slack = @slack(block_of(x), y)
  var window = Window { low: color, high: color }
  for c in 0..3 {
    window.low[c] = color[c].saturating_sub(slack.below[c][k])
    window.high[c] = color[c].saturating_add(slack.above[c][k])
  }

  window
}

pub inline fn Targets.admits(self, fill: Fill, x: u16, y: u16) -> Bool {
  @window(x, y).admits(fill.color_at(x, y))
}

// How much of the color shows, from 0 to 255.
pub inline fn Targets.clarity(self, x: u16, y: u16) -> u8 {
  255 - @slack(block_of(x), y).alpha[lane_of(x)]
}

pub inline fn Targets.is_choosy(self, x: u16, y: u16) -> Bool {
  blocks.has_lane(@choosy[Int(y) * @blocks_across + block_of(x)], x)
}

// For a picture that's given a pixel at a time.
pub fn of_pixels(colors: [Rgb], ink: [Rgba], width: Width, tolerance: u8) -> Targets {
  Targets(netpbm.from_rgb(colors), netpbm.from_rgba(ink), width, tolerance)
}
