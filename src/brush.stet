// Works out a fill's colors for a block of pixels at once. They're exactly those of
// `Fill.color_at`.
import cpu/simd512
import ./blocks { Planes, block_bytes, lanes }
import ./fill { Fill, Ramp, Shape, unit }
import ./pixel { Rgb }

pub type Brush = flat(Rgb) | graded(Box<Gradient>)

// A ramp counts the gaps between its stops in 4,096ths, and that count is called `along` here. Most
// ramps are gentle enough that, from the start of the nearest gap, it fits a 16-bit lane.
pub type Gradient {
  shape: Shape,
  start: fill.Place,
  scale: fill.Scale,
  last_gap: Gap,
  from: [[i16; max_gaps]; 3],  // each channel's level at the start of each gap
  rise: [[i16; max_gaps]; 3],  // 8 times its change over the gap
  reach: Size,                 // at most how far `along` is from the block's anchor
  whole_steps: [i16; lanes],   // what each lane adds to a straight gradient's `along`
  part_steps: [i32; lanes],    // and the 22 bits after the point
}

const max_gaps = fill.max_stops - 1
type Gap = Int where 0 <= it < max_gaps

// A glow's distances are in 32nds of a pixel. None in a block is further than this from that of
// its middle pixel.
const max_spread = 32 * lanes / 2 + 2

pub simd fn Brush.new(fill: Fill) -> Brush {
  (shape, ramp) = match fill {
    :flat(color) => return :flat(color)
    :graded(shape, ramp) => (shape, ramp)
  }

  var from = [[i16(0); max_gaps]; 3], rise = [[i16(0); max_gaps]; 3]
  for gap in 0..ramp.stops.size - 1 {
    for c in 0..3 {
      from[c][gap] = ramp.stops[gap][c]
      rise[c][gap] = 8 * (i16(ramp.stops[gap + 1][c]) - ramp.stops[gap][c])
    }
  }

  step = Int(ramp.scale) * match shape {
    :down(lean) => lean
    :across(_) => unit
    :round(_, _) => 0
  }

  var whole_steps = [i16(0); lanes], part_steps = [i32(0); lanes]
  for k in 0..lanes {
    whole_steps[k] = i16.wrap((step * k) >> 22)
    part_steps[k] = i32((step * k) & 0x3f_ffff)
  }

  spread = if shape is :round(_, _) {
    32 * max_spread * Int(ramp.scale)
  } else {
    step.abs() * lanes
  }

  :graded(Box.of(Gradient {
    shape,
    start: ramp.start,
    scale: ramp.scale,
    last_gap: ramp.stops.size - 2,
    from,
    rise,
    reach: (spread >> 22) + 2,
    whole_steps,
    part_steps,
  }))
}

// The block that starts at column `left`. Its lanes may go past the last column that a u16 holds.
pub inline fn Brush.colors(self, left: u16, y: u16) -> Planes {
  match self {
    :flat(color) => [[color[0]; lanes], [color[1]; lanes], [color[2]; lanes]]
    :graded(gradient) => gradient.colors(left, y)
  }
}

// Paints row `y` from `left` up to `right`, and may spill over less than a block beyond it.
pub simd fn Brush.paint(self, edit row: [u8], left: u16, right: u16, y: u16) {
  simd512.enable()
  match self {
    :flat(color) => {
      var pattern = [u8(0); block_bytes]
      blocks.join([[color[0]; lanes], [color[1]; lanes], [color[2]; lanes]], edit pattern)
      for x in Int(left)..Int(right) by lanes {
        edit bytes = row[3 * x..3 * x + block_bytes]
        for k in 0..block_bytes { bytes[k] = pattern[k] }
      }
    }
    :graded(gradient) => for x in Int(left)..Int(right) by lanes {
      blocks.join(gradient.colors(u16(x), y), edit row[3 * x..3 * x + block_bytes])
    }
  }
}

inline fn Gradient.colors(self, left: u16, y: u16) -> Planes {
  var offsets = [i16(0); lanes], anchor = 0
  if @shape is :round(center_x, center_y) {
    // A float holds these squares exactly, and `max_spread` times the scale fits 32 bits.
    (dx, dy) = (2 * Int(left) - center_x, 2 * Int(y) - center_y)
    if (dx.abs() + 2 * lanes).pow(2) + dy * dy >= 1 << 24 or @scale >= 1 << 20 {
      return @wide_colors(left, y)
    }

    middle = F32(256 * ((dx + lanes) * (dx + lanes) + dy * dy)).sqrt().to_int_clamped(0, 1 << 17)
    fine = (middle - 32 * @start) * @scale
    anchor = fine >> 17

    // Only the distance from the middle counts, so the rest of the product may wrap.
    bias = i32.wrap((fine & 0x1_ffff) - (middle + rounder_bits) * @scale)
    (first, down) = (F32(16 * dx), F32(256 * dy * dy))
    for k in 0..lanes {
      across = first + F32(32 * k)
      offsets[k] = i16.wrap((root_bits(across.mul_add(across, down)) *% i32(@scale) +% bias) >> 17)
    }
  } else {
    fine = (@shape.position(left, y) - @start * unit) * @scale
    anchor = fine >> 22
    part = i32(fine & 0x3f_ffff)
    for k in 0..lanes {
      offsets[k] = @whole_steps[k] +% i16.wrap((@part_steps[k] +% part) >> 22)
    }
  }

  gap = (anchor >> 12).clamp(0, @last_gap)
  share = anchor - 4096 * gap
  if share.abs() + @reach > 0x7fff { return @wide_colors(left, y) }
  for k in 0..lanes { offsets[k] = offsets[k] +% i16(share) }
  @narrow_colors(i16(gap), offsets)
}

// Adding this rounds a small float to a whole number, which is then in the low bits of the sum.
const rounder: F32 = 8_388_608.0
const rounder_bits = 0x4b00_0000

// `rounder_bits` plus the square root, rounded down.
inline fn root_bits(square: F32) -> i32 {
  shifted = square.sqrt() + rounder
  nearest = shifted - rounder
  is_above = nearest.mul_add(nearest, -square) > 0.0
  i32.wrap(shifted.bits()) -% (if is_above { i32(1) } else { 0 })
}

// Each pixel's `along` is counted from the start of `base_gap`.
inline fn Gradient.narrow_colors(self, base_gap: i16, alongs: [i16; lanes]) -> Planes {
  var planes = [[u8(0); lanes]; 3]
  if @last_gap == 0 {
    for c in 0..3 {
      for k in 0..lanes { planes[c][k] = mix(@from[c][0], @rise[c][0], alongs[k]) }
    }

    return planes
  }

  var gaps = [i16(0); lanes], shares = [i16(0); lanes]
  for k in 0..lanes {
    gaps[k] = min(max((alongs[k] >> 12) +% base_gap, 0), i16(@last_gap))
    shares[k] = alongs[k] -% ((gaps[k] -% base_gap) <<% 12)
  }

  for c in 0..3 {
    (from, rise) = (@from[c], @rise[c])
    for k in 0..lanes {
      gap = Int(gaps[k] & 15)
      planes[c][k] = mix(from[gap], rise[gap], shares[k])
    }
  }

  planes
}

// This has the form of one instruction, which multiplies and keeps the high half, rounded.
inline fn mix(from: i16, rise: i16, share: i16) -> u8 {
  u8((from +% i16.wrap((i32(rise) * i32(share) + 16_384) >> 15)).clamp(0, 255))
}

// By this far past either end of a ramp, every channel that changes at all has reached 0 or 255.
const max_along = 1 << 21

// For a steep ramp, or a block that's far from it. A double is exact as far as `max_along`.
simd fn Gradient.wide_colors(self, left: u16, y: u16) -> Planes {
  simd512.enable()
  var positions = [0.0; lanes]
  if @shape is :round(center_x, center_y) {
    (dx, dy) = (2 * Int(left) - center_x, 2 * Int(y) - center_y)
    for k in 0..lanes {
      across = F64(16 * dx) + F64(32 * k)
      positions[k] = 32.0 * (across * across + F64(256 * dy * dy)).sqrt().floor()
    }
  } else {
    step = @shape.position(1, 0)
    for k in 0..lanes {
      positions[k] = F64(@shape.position(left, y)) + F64(step) * F64(k)
    }
  }

  var gaps = [i32(0); lanes], shares = [i32(0); lanes]
  (origin, scale) = (F64(@start * unit), F64(@scale) / F64(1 << 22))
  for k in 0..lanes {
    along = i32(((positions[k] - origin) * scale).floor().to_int_clamped(-max_along, max_along))
    gaps[k] = min(max(along >> 12, 0), i32(@last_gap))
    shares[k] = along - 4096 * gaps[k]
  }

  var planes = [[u8(0); lanes]; 3]
  for c in 0..3 {
    var from = [i32(0); max_gaps], rise = [i32(0); max_gaps]
    for gap in 0..max_gaps {
      (from[gap], rise[gap]) = (@from[c][gap], i32(@rise[c][gap]) >> 3)
    }

    for k in 0..lanes {
      gap = Int(gaps[k] & 15)
      planes[c][k] = u8((from[gap] +% ((rise[gap] *% shares[k] +% 2048) >> 12)).clamp(0, 255))
    }
  }

  planes
}
