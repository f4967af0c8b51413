// Finds the connected pixels that a fill passes for, a span at a time. The order of the spans
// decides which pixels are sampled, and so it shows in the file.
import ./blocks { all_lanes, block_of, lane_of, lanes, lanes_between, lanes_from }
import ./borders { Span }
import ./brush { Brush }
import ./fill { Fill }
import ./targets { Targets }

// A flood jumps over this many closed pixels, so that a line doesn't cut a region in two.
const max_hop = 12

// A pixel is closed if it needs no region, because any color will do or it's been dealt with.
// Those that are `free` are open, admit the fill and haven't been reached yet. That's worked out
// when a flood first comes to the block, which it then stamps with its number.
data Block { open: u64 = 0, free: u64 = 0, stamp: Int = 0 }

// Each row has a closed block before it and after it.
pub type Flooder {
  targets: read Targets,
  stride: u16,
  blocks: List<Block>,
  floods: Int = 0,
  probes: List<Probe> = [],
}

pub fn Flooder.new(targets: read Targets) -> Flooder {
  stride = targets.blocks_across + 2
  var all = List<Block>()
  all.reserve(Int(stride) * targets.rows)
  for y in 0..targets.rows {
    all.push(Block {})
    for block in 0..targets.blocks_across { all.push(Block { open: targets.choosy(block, y) }) }
    all.push(Block {})
  }

  Flooder { targets, stride, blocks: all }
}

inline fn Flooder.index(self, block: Int, y: u16) -> Int { Int(y) * @stride + block + 1 }

pub inline fn Flooder.open_lanes(self, block: Int, y: u16) -> u64 { @blocks[@index(block, y)].open }

pub fn Flooder.close(edit self, span: Span) {
  for block in span.first_block()..=span.last_block() {
    @blocks[@index(block, span.y)].open &= ~lanes_between(block, span.left, span.right)
  }
}

inline fn Flooder.free_lanes(edit self, brush: Brush, block: Int, y: u16) -> u64 {
  edit known = @blocks[@index(block, y)]
  if known.stamp != @floods {
    known.stamp = @floods
    known.free = if known.open == 0 {
      0
    } else {
      known.open & ~@targets.refusals_of(brush, u16(block), y, known.open)
    }
  }

  known.free
}

// Pixels to look at, which were reached by going up (-1) or down (1) over `hops` closed rows.
data Probe { y: u16, left: u16, right: u16, heading: i8, hops: u8 }

// Returns the open pixels that admit the fill, and can be reached through such pixels from
// `starts`.
pub simd fn Flooder.flood(edit self, fill: Fill, starts: [Span]) -> List<Span> {
  brush = Brush(fill)
  @floods += 1
  var found = List<Span>()
  found.reserve(2 * starts.size)
  for start in reverse starts {
    var probe = Probe {
      y: start.y,
      left: start.left,
      right: start.right,
      heading: 1,
      hops: max_hop,
    }

    loop {
      @explore(brush, probe, edit found)
      probe = @probes.pop() else break
    }
  }

  found
}

// Takes each span that the probe touches, and hops over each of its closed stretches.
inline fn Flooder.explore(edit self, brush: Brush, probe: Probe, edit found: List<Span>) {
  (y, right) = (probe.y, Int(probe.right))
  hoppable = if probe.hops < max_hop { all_lanes } else { 0 }
  var x = Int(probe.left)
  while x < right {
    block = block_of(x)
    (wanted, open) = (lanes_between(block, x, right), @open_lanes(block, y))
    free = if open & wanted == 0 { 0 } else { @free_lanes(brush, block, y) }
    stops = (free | (~open & hoppable)) & wanted
    if stops == 0 {
      x = (block + 1) * lanes
      continue
    }

    left = block * lanes + stops.trailing_zeros()
    if blocks.has_lane(free, left) {
      span = @take_span(brush, left, y)
      found.push(span)
      @probe_around(brush, span)
      x = span.right
    } else {
      x = @next_open(left, right, y)
      @hop(brush, Probe { ..probe, left: u16(left), right: u16(x) })
    }
  }
}

// The first open column from `left` on, or `right` if there's none before that.
inline fn Flooder.next_open(self, left: Int, right: Int, y: u16) -> Int {
  var block = block_of(left)
  var open = @open_lanes(block, y) & lanes_from(left)
  while open == 0 and (block + 1) * lanes < right {
    block += 1
    open = @open_lanes(block, y)
  }

  min(block * lanes + open.trailing_zeros(), right)
}

// Takes all the free pixels on either side of the one at `x`, as far as they go.
inline fn Flooder.take_span(edit self, brush: Brush, x: Int, y: u16) -> Span {
  home = block_of(x)
  blocked = ~@blocks[@index(home, y)].free
  var last = home, after = blocked & lanes_from(x), first = home, before = blocked & ~lanes_from(x)

  // The lanes from the first that's blocked after `x`, and up to the last that's blocked before it.
  @blocks[@index(home, y)].free &= from_lowest(after) | through_highest(before)
  while after == 0 {
    last += 1
    after = ~@free_lanes(brush, last, y)
    @blocks[@index(last, y)].free &= from_lowest(after)
  }

  while before == 0 {
    first -= 1
    before = ~@free_lanes(brush, first, y)
    @blocks[@index(first, y)].free &= through_highest(before)
  }

  left = (first + 1) * lanes - before.leading_zeros()
  Span { y, left: u16(left), right: u16(last * lanes + after.trailing_zeros()) }
}

inline fn from_lowest(mask: u64) -> u64 { mask | (0 -% mask) }

inline fn through_highest(mask: u64) -> u64 {
  if mask == 0 { 0 } else { all_lanes >> mask.leading_zeros() }
}

// A pixel that isn't free never becomes so, and so a probe that has none to find is left out.
inline fn Flooder.probe_around(edit self, brush: Brush, span: Span) {
  Span { y, left, right } = span
  if y > 0 {
    @probes.push(Probe { y: y - 1, left, right, heading: -1, hops: 0 })
  }

  // These have the 64 pixels on each side, with the nearest at the top and at the bottom.
  (first, last) = (Int(span.first_block()), Int(span.last_block()))
  (first_lane, last_lane) = (lane_of(left), lane_of(right - 1))
  before =
    (@open_lanes(first, y) <<% 1 <<% (63 - first_lane)) | (@open_lanes(first - 1, y) >> first_lane)
  after = (@open_lanes(last, y) >> 1 >> last_lane) | (@open_lanes(last + 1, y) <<% (63 - last_lane))
  if 1 <= before.leading_zeros() <= max_hop { @land(brush, left - 1 - before.leading_zeros(), y) }
  if y + 1 < @targets.rows {
    @probes.push(Probe { y: y + 1, left, right, heading: 1, hops: 0 })
  }

  if 1 <= after.trailing_zeros() <= max_hop { @land(brush, right + after.trailing_zeros(), y) }
}

inline fn Flooder.land(edit self, brush: Brush, x: Int, y: u16) {
  if blocks.has_lane(@free_lanes(brush, block_of(x), y), x) {
    @probes.push(Probe { y, left: u16(x), right: u16(x + 1), heading: 1, hops: max_hop })
  }
}

// Carries a probe of closed pixels on to the next row, if any of them leads to a free one.
inline fn Flooder.hop(edit self, brush: Brush, probe: Probe) {
  room = if probe.heading < 0 { Int(probe.y) } else { @targets.rows - 1 - Int(probe.y) }
  for block in block_of(probe.left)..=block_of(probe.right - 1) {
    var hopping = lanes_between(block, probe.left, probe.right)
    for step in 1..=min(max_hop - Int(probe.hops), room) {
      y = u16(probe.y + step * probe.heading)
      landed = @open_lanes(block, y) & hopping
      if landed == 0 { continue }
      if landed & @free_lanes(brush, block, y) != 0 {
        @probes.push(Probe { ..probe, y: u16(Int(probe.y) + probe.heading), hops: probe.hops + 1 })
        return
      }

      hopping &= ~landed
      if hopping == 0 { break }
    }
  }
}
