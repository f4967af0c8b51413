// Finds the connected pixels that a fill passes for, a span at a time. The order of the spans
// decides which pixels are sampled, and so it shows in the file.
import cpu/simd512
import ./blocks { all_lanes, block_of, has_lane, lane_of, lanes, lanes_from, lanes_through }
import ./borders { Span }
import ./brush { Brush }
import ./fill { Fill }
import ./targets { Targets }

// A flood jumps over this many closed pixels, so that a line doesn't cut a region in two.
const max_hop = 12

// A pixel is closed if it needs no region, because any color will do or it's been dealt with. It's
// free if it's open, admits the fill and hasn't been reached yet. Until a flood has tested a block,
// all of its open pixels count as free.
data Block { open: u64, free: u64 }

// Walls surround the strip, so that a flood stops there with no test of its own.
const wall = Block { open: all_lanes, free: 0 }
const wall_rows = 2

// Pixels are numbered in reading order, along with the walls. The widest and tallest strip fits.
type Place = Int where 0 <= it < 1 << 28

pub type Flooder {
  targets: read Targets,
  row_shift: RowShift,
  blocks: List<Block>,
  is_tested: List<Bool>,
  tested: List<Refusals> = [],
  probes: List<Probe> = [],
}

// The open pixels of a block that didn't admit a fill.
pub type Refusals { index: u32, lanes: u64 }

// `rim` has every open pixel that's a step or a hop from the spans and isn't in them, and some
// more.
pub data Flood { spans: List<Span>, rim: List<Refusals> }

// A row takes up this power of two of places.
type RowShift = Int where 6 <= it <= 17

pub fn Flooder.new(targets: read Targets) -> Flooder {
  row_shift = (Int(targets.blocks_across) * lanes).bit_width()
  count = block_of((Int(targets.rows) + 2 * wall_rows) << row_shift)
  var flooder = Flooder {
    targets,
    row_shift,
    blocks: List.filled(count, wall),
    is_tested: List.filled(count, false),
  }

  for y in 0..targets.rows {
    for block in 0..targets.blocks_across {
      (open, index) = (targets.choosy(block, y), flooder.index(block, y))
      flooder.blocks[index] = Block { open, free: open }
    }
  }

  flooder
}

inline fn Flooder.place(self, x: u16, y: u16) -> Place { ((Int(y) + wall_rows) << @row_shift) + x }
inline fn Flooder.index(self, block: u16, y: u16) -> Int { block_of(@place(0, y)) + block }
inline fn Flooder.x_of(self, place: Int) -> u16 { u16(place & ((1 << @row_shift) - 1)) }
inline fn Flooder.y_of(self, place: Int) -> u16 { u16((place >> @row_shift) - wall_rows) }

pub inline fn Flooder.open_lanes(self, block: u16, y: u16) -> u64 { @blocks[@index(block, y)].open }

pub fn Flooder.close(edit self, span: Span) {
  for block in span.first_block()..=span.last_block() {
    edit known = @blocks[@index(block, span.y)]
    known.open &= ~blocks.lanes_between(block, span.left, span.right)
    known.free = known.open
  }
}

// Tests the block first, unless none of the `wanted` pixels can be free.
inline fn Flooder.free_lanes(edit self, brush: Brush, index: Int, wanted: u64) -> u64 {
  if (@blocks[index].free & wanted != 0) & (not @is_tested[index]) { @test_block(brush, index) }

  @blocks[index].free
}

simd fn Flooder.test_block(edit self, brush: Brush, index: Int) {
  simd512.enable()
  (left, y) = (@x_of(index * lanes), @y_of(index * lanes))
  edit known = @blocks[index]
  refused = @targets.refusals(left / lanes, y, known.free, brush.colors(left, y))
  known.free &= ~refused
  @is_tested[index] = true
  @tested.push(Refusals { index: u32(index), lanes: refused })
}

// Places to look at, which were reached over `hops` closed rows. `heading` leads to the next row.
data Probe { left: u32, right: u32, heading: i32, hops: u32 }

// Returns the open pixels that admit the fill, and can be reached through such pixels from
// `starts`.
pub simd fn Flooder.flood(edit self, fill: Fill, starts: [Span]) -> Flood {
  brush = Brush(fill)
  var found = List<Span>()
  found.reserve(starts.size + starts.size / 4 + 64)
  for start in reverse starts {
    (left, right) = (@place(start.left, start.y), @place(start.right, start.y))
    if block_of(left) == block_of(right - 1)
        and @blocks[block_of(left)].free & lanes_from(left) & lanes_through(right - 1) == 0 {
      continue
    }

    var probe = Probe { left: u32(left), right: u32(right), heading: 0, hops: max_hop }
    loop {
      @explore(brush, probe, edit found)
      probe = @probes.pop() else break
    }
  }

  for Refusals { index, .. } in @tested {
    @blocks[index].free = @blocks[index].open
    @is_tested[index] = false
  }

  rim = @tested.filter(refusals => refusals.lanes != 0)
  @tested.clear()
  Flood { spans: found, rim }
}

// If this is false, a flood with the fill from an earlier one's spans would find no other pixels.
pub fn Flooder.crosses(self, fill: Fill, rim: [Refusals]) -> Bool {
  brush = Brush(fill)
  rim.any(earlier => {
    (left, y) = (@x_of(Int(earlier.index) * lanes), @y_of(Int(earlier.index) * lanes))
    @targets.refusals_of(brush, left / lanes, y, earlier.lanes) != earlier.lanes
  })
}

// Takes each span that the probe touches, and hops over each of its closed stretches.
inline fn Flooder.explore(edit self, brush: Brush, probe: Probe, edit found: List<Span>) {
  hoppable = if probe.hops < max_hop { all_lanes } else { 0 }
  var at = Int(probe.left)
  while at < probe.right {
    var index = block_of(at)
    var stops = @blocks[index].stops(hoppable) & lanes_from(at)
    while (stops == 0) & ((index + 1) * lanes < probe.right) {
      index += 1
      stops = @blocks[index].stops(hoppable)
    }

    at = index * lanes + stops.trailing_zeros()
    if at >= probe.right { return }
    if not has_lane(@blocks[index].open, at) {
      end = @next_open(at, probe.right)
      @hop(brush, Probe { ..probe, left: u32(at), right: u32(end) })
      at = end
    } else if @is_tested[index] {
      at = @take_span(brush, at, edit found)
    } else {
      @test_block(brush, index)
    }
  }
}

inline fn Block.stops(self, hoppable: u64) -> u64 { @free | (~@open & hoppable) }

// The first open place from `left` on, or `right` if there's none before that.
inline fn Flooder.next_open(self, left: Int, right: Int) -> Int {
  var index = block_of(left)
  var open = @blocks[index].open & lanes_from(left)
  while open == 0 and (index + 1) * lanes < right {
    index += 1
    open = @blocks[index].open
  }

  min(index * lanes + open.trailing_zeros(), right)
}

// Takes the free pixels on both sides of the one at `at`, probes around them, and returns where
// they end. A pixel that isn't free never becomes so, and so a probe with nothing to find is left
// out.
inline fn Flooder.take_span(edit self, brush: Brush, at: Int, edit found: List<Span>) -> Int {
  (home, down) = (block_of(at), 1 << @row_shift)
  blocked = ~@blocks[home].free
  var last = home, after = blocked & lanes_from(at)
  var first = home, before = blocked & ~lanes_from(at)
  var near = @take_lanes(home, below_lowest(after) & above_highest(before))
  while after == 0 {
    last += 1
    after = ~@free_lanes(brush, last, 1)
    near = near.with(@take_lanes(last, below_lowest(after)))
  }

  while before == 0 {
    first -= 1
    before = ~@free_lanes(brush, first, 1 << 63)
    near = near.with(@take_lanes(first, above_highest(before)))
  }

  left = (first + 1) * lanes - before.leading_zeros()
  right = last * lanes + after.trailing_zeros()
  found.push(Span { y: @y_of(left), left: @x_of(left), right: @x_of(right) })
  if near.above != 0 { @probe_row(left, right, -down) }
  if not has_lane(@blocks[first].open, left - 1) { @hop_left(brush, left) }
  if near.below != 0 { @probe_row(left, right, down) }
  if not has_lane(@blocks[last].open, right) { @hop_right(brush, right) }
  right
}

// The lanes beside some pixels that a probe would stop at.
data Stops { above: u64, below: u64 }

inline fn Stops.with(self, other: Stops) -> Stops {
  Stops { above: @above | other.above, below: @below | other.below }
}

inline fn Flooder.take_lanes(edit self, index: Int, taken: u64) -> Stops {
  down = block_of(1 << @row_shift)
  @blocks[index].free &= ~taken
  Stops {
    above: @blocks[index - down].stops(all_lanes) & taken,
    below: @blocks[index + down].stops(all_lanes) & taken,
  }
}

// The lanes before the first that's in the mask, or after the last.
inline fn below_lowest(mask: u64) -> u64 { ~mask & (mask -% 1) }

inline fn above_highest(mask: u64) -> u64 {
  if mask == 0 { all_lanes } else { ~(all_lanes >> mask.leading_zeros()) }
}

inline fn Flooder.probe_row(edit self, left: Int, right: Int, heading: Int) {
  @probes.push(Probe {
    left: u32(left + heading),
    right: u32(right + heading),
    heading: i32(heading),
    hops: 0,
  })
}

inline fn Flooder.hop_left(edit self, brush: Brush, left: Int) {
  (index, lane) = (block_of(left - 1), lane_of(left - 1))
  open = (@blocks[index].open <<% (63 - lane)) | (@blocks[index - 1].open >> 1 >> lane)
  if open.leading_zeros() <= max_hop { @land(brush, left - 1 - open.leading_zeros()) }
}

inline fn Flooder.hop_right(edit self, brush: Brush, right: Int) {
  (index, lane) = (block_of(right), lane_of(right))
  open = (@blocks[index].open >> lane) | (@blocks[index + 1].open <<% 1 <<% (63 - lane))
  if open.trailing_zeros() <= max_hop { @land(brush, right + open.trailing_zeros()) }
}

inline fn Flooder.land(edit self, brush: Brush, at: Int) {
  if has_lane(@free_lanes(brush, block_of(at), u64(1) << lane_of(at)), at) {
    @probes.push(Probe { left: u32(at), right: u32(at + 1), heading: 0, hops: max_hop })
  }
}

// Carries a probe of closed pixels on. If they're all in one block, as they usually are, it skips
// the rows that are closed too, and is dropped unless it leads to a free pixel.
inline fn Flooder.hop(edit self, brush: Brush, probe: Probe) {
  var skipped = 0
  if block_of(probe.left) == block_of(probe.right - 1) {
    all = lanes_from(probe.left) & lanes_through(probe.right - 1)
    var index = block_of(probe.left), hopping = all, hops = Int(probe.hops)
    loop {
      index += block_of(probe.heading)
      hops += 1
      if @free_lanes(brush, index, hopping) & hopping != 0 { break }
      hopping &= ~@blocks[index].open
      if (hopping == 0) | (hops == max_hop) { return }
      skipped += Int(hopping == all)
    }
  }

  jump = (skipped + 1) * probe.heading
  @probes.push(Probe {
    left: u32(probe.left + jump),
    right: u32(probe.right + jump),
    heading: probe.heading,
    hops: u32(probe.hops + skipped + 1),
  })
}
