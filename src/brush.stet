// Works out a fill's colors for a block of pixels at once. They're exactly those of
// `Fill.color_at`.
part proofs/brush

import masks
import cpu/simd512
import ./blocks { Planes, block_bytes, color_in, lanes }
import ./fill { Fill, Offset, Ramp, Shape, distance, is_root, unit }
import ./pixel { Rgb }

pub type Brush = flat(Rgb) | graded(Box<Gradient>)

// A ramp counts the gaps between its stops in 4,096ths, and that count is called `along` here. Most
// ramps are gentle enough that, from the start of the nearest gap, it fits a 16-bit lane.
pub type Gradient {
  shape: Shape,
  start: fill.Place,
  scale: fill.Scale,
  last_gap: Gap,
  from: [[i16; max_gaps]; 3],  // each channel's level at the start of each gap
  rise: [[i16; max_gaps]; 3],  // 8 times its change over the gap
  reach: Size,                 // at most how far `along` is from the block's anchor
  whole_steps: [i16; lanes],   // what each lane adds to a straight gradient's `along`
  part_steps: [i32; lanes],    // and the 22 bits after the point
}
  claim are_gaps(@from, @rise)
  claim are_steps(@whole_steps, @part_steps, @reach, @shape, @scale)

const max_gaps = fill.max_stops - 1
type Gap = Int where 0 <= it < max_gaps

// A glow's distances are in 32nds of a pixel. None in a block is further than this from that of
// its middle pixel.
const max_spread = 32 * lanes / 2 + 2

pub simd fn Brush.new(fill: Fill) -> Brush {
  claim never panics
  claim result.paints(fill)

  (shape, ramp) = match fill {
    :flat(color) => return :flat(color)
    :graded(shape, ramp) => (shape, ramp)
  }

  var from = [[i16(0); max_gaps]; 3], rise = [[i16(0); max_gaps]; 3]
  for gap in 0..ramp.stops.size - 1 {
    invariant are_gaps(from, rise) and has_stops(from, rise, ramp.stops, gap)

    for c in 0..3 {
      from[c][gap] = ramp.stops[gap][c]
      rise[c][gap] = 8 * (i16(ramp.stops[gap + 1][c]) - ramp.stops[gap][c])
    }
  }

  step = ramp.scale * slope_of(shape)
  var whole_steps = [i16(0); lanes], part_steps = [i32(0); lanes]
  for k in 0..lanes {
    whole_steps[k] = i16.wrap((step * k) >> 22)
    part_steps[k] = i32((step * k) & 0x3f_ffff)
  }

  spread = if shape is :round(_, _) {
    32 * max_spread * Int(ramp.scale)
  } else {
    step.abs() * lanes
  }

  :graded(Box.of(Gradient {
    shape,
    start: ramp.start,
    scale: ramp.scale,
    last_gap: ramp.stops.size - 2,
    from,
    rise,
    reach: (spread >> 22) + 2,
    whole_steps,
    part_steps,
  }))
}

// What a step to the right adds to a straight gradient's position.
inline fn slope_of(shape: Shape) -> fill.Lean {
  match shape {
    :down(lean) => lean
    :across(_) => unit
    :round(_, _) => 0
  }
}

// Whether this is the fill's brush.
pub spec fn Brush.paints(self, fill: Fill) -> Bool {
  match (self, fill) {
    (:flat(color), :flat(own)) => color == own
    (:graded(gradient), :graded(shape, ramp)) => gradient.shape == shape
      and gradient.start == ramp.start
      and gradient.scale == ramp.scale
      and gradient.last_gap == ramp.stops.size - 2
      and has_stops(gradient.from, gradient.rise, ramp.stops, ramp.stops.size - 1)
    else => false
  }
}

// The block that starts at column `left`. Its lanes may go past the last column that a u16 holds.
pub inline fn Brush.colors(self, left: u16, y: u16) -> Planes {
  claim every k in 0..lanes { color_in(result, k) == @color_at(left + k, y) }

  match self {
    :flat(color) => [[color[0]; lanes], [color[1]; lanes], [color[2]; lanes]]
    :graded(gradient) => gradient.colors(left, y)
  }
}

// Paints row `y` from `left` up to `right`, and may spill over less than a block beyond it.
pub simd fn Brush.paint(self, edit row: [u8], left: u16, right: u16, y: u16) {
  require row.size >= 3 * (Int(right) + lanes)
  claim never panics

  simd512.enable()
  match self {
    :flat(color) => {
      var pattern = [u8(0); block_bytes]
      blocks.join([[color[0]; lanes], [color[1]; lanes], [color[2]; lanes]], edit pattern)
      for x in Int(left)..Int(right) by lanes {
        edit bytes = row[3 * x..3 * x + block_bytes]
        for k in 0..block_bytes { bytes[k] = pattern[k] }
      }
    }
    :graded(gradient) => for x in Int(left)..Int(right) by lanes {
      blocks.join(gradient.colors(u16(x), y), edit row[3 * x..3 * x + block_bytes])
    }
  }
}

inline fn Gradient.colors(self, left: u16, y: u16) -> Planes {
  claim every k in 0..lanes { color_in(result, k) == @color_along(@along(left + k, y)) }

  var offsets = [i16(0); lanes]
  anchor = if @shape is :round(center_x, center_y) {
    @round_offsets(2 * Int(left) - center_x, 2 * Int(y) - center_y, edit offsets)
      else return @wide_colors(left, y)
  } else {
    @straight_offsets(left, y, edit offsets)
  }

  gap = (anchor >> 12).clamp(0, @last_gap)
  share = anchor - 4096 * gap
  if share.abs() + @reach > 0x7fff { return @wide_colors(left, y) }
  var alongs = [i16(0); lanes]
  for k in 0..lanes { alongs[k] = offsets[k] +% i16(share) }
  prove every k in 0..lanes { 4096 * gap + alongs[k] == @along(left + k, y) }
  @narrow_colors(i16(gap), alongs)
}

// These two return an anchor, and find how far each lane's `along` is from it.
inline fn Gradient.straight_offsets(self, left: u16, y: u16, edit offsets: [i16; lanes]) -> Int {
  proved require @shape is not :round(_, _)
  claim every k in 0..lanes { is_offset(offsets[k], @along(left + k, y) - result, @reach) }

  fine = (@shape.position(left, y) - @start * unit) * @scale
  part = i32(fine & 0x3f_ffff)
  for k in 0..lanes {
    offsets[k] = @whole_steps[k] +% i16.wrap((@part_steps[k] +% part) >> 22)
  }

  spec step = @scale * slope_of(@shape)
  prove every k in 0..lanes {
    is_offset(offsets[k], @along(left + k, y) - (fine >> 22), @reach)
  } by {
    prove @along(left + k, y) == (fine + step * k) >> 22
    steps_add_up(fine, step, k, @reach)
  }

  fine >> 22
}

// Returns none if the glow is too steep or too far away.
inline fn Gradient.round_offsets(self, dx: Near, dy: Offset, edit offsets: [i16; lanes]) -> Int? {
  proved require @shape is :round(_, _)
  claim if result is some(anchor) {
    every k in 0..lanes {
      is_offset(
        offsets[k],
        (((distance(dx + 2 * k, dy) - 32 * @start) * @scale) >> 17) - anchor,
        @reach,
      )
    }
  }

  // A float holds these squares exactly, and `max_spread` times the scale fits 32 bits.
  if (dx.abs() + 2 * lanes).pow(2) + dy * dy >= 1 << 24 or @scale >= 1 << 20 { return none }
  var roots = [u32(0); lanes]
  if not narrow_distances(dx, dy, edit roots) { return none }

  // Only the distance from the middle counts, so the rest of the product may wrap.
  middle = distance(dx + lanes, dy)
  fine = (middle - 32 * @start) * @scale
  bias = i32.wrap((fine & 0x1_ffff) - middle * @scale)
  for k in 0..lanes {
    offsets[k] = i16.wrap((i32.wrap(roots[k]) *% i32(@scale) +% bias) >> 17)
  }

  prove every k in 0..lanes {
    is_offset(
      offsets[k],
      (((distance(dx + 2 * k, dy) - 32 * @start) * @scale) >> 17) - (fine >> 17),
      @reach,
    )
  } by {
    stays_near(dx + 2 * k, dx + lanes, dy)
    stays_near(dx + lanes, dx + 2 * k, dy)
    wrapping_cancels(roots[k], middle, @start, @scale, @reach)
  }

  fine >> 17
}

// The offset of a block's first lane.
type Near = Int where -fill.max_place <= it <= fill.max_place + (1 << 17)

// The distances are found with floats and then checked, so that no proof rests on their rounding.
// Returns false if one is wrong.
inline fn narrow_distances(dx: Near, dy: Offset, edit roots: [u32; lanes]) -> Bool {
  proved require (dx.abs() + 2 * lanes) * (dx.abs() + 2 * lanes) + dy * dy < 1 << 24
  claim if result {
    every k in 0..lanes { roots[k] == distance(dx + 2 * k, dy) }
  }

  (first, down) = (F32(16 * dx), F32(256 * dy * dy))
  for k in 0..lanes {
    across = first + F32(32 * k)
    roots[k] = root_bits(across.mul_add(across, down)) & 0xffff
  }

  var excess = [u32(0); lanes]
  for k in 0..lanes {
    excess[k] = excess_over(roots[k], u32.wrap(16 * dx) +% u32(32 * k), u32.wrap(256 * dy * dy))
  }

  misses = masks.bitmask_x64(k => excess[k] > 2 *% roots[k])
  prove every k in 0..lanes {
    if not has_bit(misses, k) { roots[k] == distance(dx + 2 * k, dy) }
  } by {
    checked_root_is_exact(roots[k], dx, dy, k)
  }

  misses == 0
}

inline fn excess_over(root: u32, across: u32, down: u32) -> u32 {
  across *% across +% down -% root *% root
}

// Adding this rounds a small float to a whole number, which is then in the low bits of the sum.
const rounder: F32 = 8_388_608.0

// The low bits are the square root, rounded down.
inline fn root_bits(square: F32) -> u32 {
  shifted = square.sqrt() + rounder
  nearest = shifted - rounder
  is_above = nearest.mul_add(nearest, -square) > 0.0
  shifted.bits() -% (if is_above { u32(1) } else { 0 })
}

// Each pixel's `along` is counted from the start of `base_gap`.
inline fn Gradient.narrow_colors(self, base_gap: i16, alongs: [i16; lanes]) -> Planes {
  proved require 0 <= base_gap <= @last_gap
  claim every c in 0..3 {
    every k in 0..lanes { result[c][k] == @level_along(c, 4096 * base_gap + alongs[k]) }
  }

  var planes = [[u8(0); lanes]; 3]
  if @last_gap == 0 {
    for c in 0..3 {
      for k in 0..lanes { planes[c][k] = mix(@from[c][0], @rise[c][0], alongs[k]) }
    }

    return planes
  }

  var gaps = [i16(0); lanes], shares = [i16(0); lanes]
  for k in 0..lanes {
    (gaps[k], shares[k]) = narrow_gap(alongs[k], base_gap, @last_gap)
  }

  for c in 0..3 {
    (from, rise) = (@from[c], @rise[c])
    for k in 0..lanes {
      gap = Int(gaps[k] & 15)
      planes[c][k] = mix(from[gap], rise[gap], shares[k])
    }
  }

  planes
}

// The gap that a pixel is in or nearest to, and how far along that it is.
inline fn narrow_gap(along: i16, base_gap: i16, last_gap: Gap) -> (i16, i16) {
  claim if 0 <= base_gap <= last_gap {
    result.0 == gap_of(4096 * base_gap + along, last_gap)
      and 4096 * result.0 + result.1 == 4096 * base_gap + along
  }

  gap = min(max((along >> 12) +% base_gap, 0), i16(last_gap))
  (gap, along -% ((gap -% base_gap) <<% 12))
}

// This has the form of one instruction, which multiplies and keeps the high half, rounded.
inline fn mix(from: i16, rise: i16, share: i16) -> u8 {
  claim if is_gap(from, rise) { result == mixed(from, rise, share) }

  u8((from +% i16.wrap((i32(rise) * i32(share) + 16_384) >> 15)).clamp(0, 255))
}

// By this far past either end of a ramp, every channel that changes at all has reached 0 or 255.
const max_along = 1 << 21

// For a steep ramp, or a block that's far from it.
simd fn Gradient.wide_colors(self, left: u16, y: u16) -> Planes {
  claim every k in 0..lanes { color_in(result, k) == @color_along(@along(left + k, y)) }

  simd512.enable()
  var positions = [i32(0); lanes]
  if @shape is :round(center_x, center_y) {
    roots = wide_distances(2 * Int(left) - center_x, 2 * Int(y) - center_y)
    for k in 0..lanes { positions[k] = 32 *% i32.wrap(roots[k]) }
  } else {
    (first, slope) = (i32(@shape.position(left, y)), i32(slope_of(@shape)))
    for k in 0..lanes { positions[k] = first + slope * i32(k) }
  }

  var gaps = [i32(0); lanes], shares = [i32(0); lanes]
  for k in 0..lanes {
    along = i32((((Int(positions[k]) - @start * unit) * @scale) >> 22).clamp(-max_along, max_along))
    gaps[k] = min(max(along >> 12, 0), i32(@last_gap))
    shares[k] = along - 4096 * gaps[k]
  }

  planes = @mix_wide(gaps, shares)
  prove every c in 0..3 {
    every k in 0..lanes { planes[c][k] == @level_along(c, @along(left + k, y)) }
  } by {
    gap = Int(gaps[k])
    far_is_far_enough(@from[c][gap], @rise[c][gap], @along(left + k, y), gap)
  }

  planes
}

inline fn Gradient.mix_wide(self, gaps: [i32; lanes], shares: [i32; lanes]) -> Planes {
  proved require every k in 0..lanes {
    0 <= gaps[k] < max_gaps and -2 * max_along <= shares[k] <= max_along
  }

  claim every c in 0..3 {
    every k in 0..lanes {
      result[c][k] == mixed(@from[c][gaps[k]], @rise[c][gaps[k]], shares[k])
    }
  }

  var planes = [[u8(0); lanes]; 3]
  for c in 0..3 {
    var from = [i32(0); max_gaps], rise = [i32(0); max_gaps]
    for gap in 0..max_gaps { (from[gap], rise[gap]) = (@from[c][gap], @rise[c][gap]) }

    for k in 0..lanes {
      gap = Int(gaps[k] & 15)
      planes[c][k] = wide_mix(from[gap], rise[gap], shares[k])
    }
  }

  planes
}

inline fn wide_mix(from: i32, rise: i32, share: i32) -> u8 {
  claim if is_gap(from, rise) and -2 * max_along <= share <= max_along {
    result == mixed(from, rise, share)
  }

  u8((from +% (((rise >> 3) *% share +% 2048) >> 12)).clamp(0, 255))
}

// These are checked too.
inline fn wide_distances(dx: Near, dy: Offset) -> [u32; lanes] {
  claim every k in 0..lanes { result[k] == distance(dx + 2 * k, dy) }

  var roots = [u32(0); lanes]
  for k in 0..lanes {
    across = F64(16 * dx) + F64(32 * k)
    roots[k] = u32((across * across + F64(256 * dy * dy)).sqrt().to_int_clamped(0, 1 << 25))
  }

  misses = masks.bitmask_x64(k => not is_distance(roots[k], dx + 2 * k, dy))
  if misses != 0 {
    for k in 0..lanes { roots[k] = u32(distance(dx + 2 * k, dy)) }
  }

  roots
}

inline fn is_distance(guess: u32, dx: Offset, dy: Offset) -> Bool {
  claim if result { guess == distance(dx, dy) }

  root = Int(guess & 0x1ff_ffff)
  excess = 256 * (dx * dx + dy * dy) - root * root
  (root == guess) & (excess >= 0) & (excess <= 2 * root)
}
