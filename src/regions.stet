// Finds a strip's regions. Each starts as a small cell that one fill passes for, and takes in all
// the connected pixels that the fill passes for too. What's left over is painted effects.
import masks
import ./blocks { lanes }
import ./borders { Run, Span }
import ./fill { Fill }
import ./fit { Fitter }
import ./flood { Flooder }
import ./pixel { Rgb }
import ./reading_order
import ./samples { Samples }
import ./targets { Targets }

const cell_size = 4

// A smaller region costs more in borders than it would as patches.
const min_area = 32

// And it needs this many more pixels for each loose end.
const loose_end_area = 6

// A gap in a region's row that's no wider than this is taken for a speck of grain, so the ends on
// either side of it aren't loose.
const max_speck = 3

// Neighbors that differ by more than this many levels have an edge between them.
const edge_levels = 16

// Beside a flat color, it only takes more than this. No color passes for both sides of such an edge
// at the usual tolerance, and brushwork that's so steep is seldom flat.
const flat_edge_levels = 4

// A region is refitted and flooded again at most this many times. Each round floods all of it, so
// one that kept gaining a few pixels would otherwise take very long.
const max_rounds = 16

// `owned` has the pixels that are in a region, in reading order. The first fill is paper.
pub data Survey { fills: List<Fill>, owned: List<Run> }

data Region { fill: Fill, spans: List<Span>, rim: List<flood.Refusals>, area: Int }

type Finder { flooder: Flooder, sampled: Samples, fitter: Fitter = Fitter() }

pub fn find(targets: Targets) -> Survey {
  var finder = Finder { flooder: Flooder(targets), sampled: Samples(targets) }
  var survey = Survey { fills: [:flat(pixel.paper)], owned: [] }, cell = List<Span>()
  for top in 0..Int(targets.rows) by cell_size {
    bottom = min(top + cell_size, targets.rows)
    for block in 0..Int(targets.blocks_across) {
      var unvisited = blocks.all_lanes
      while finder.next_cell(targets, block, u16(top), u16(bottom), edit unvisited, edit cell) {
        region = finder.grow(cell, targets) else continue

        // Even a region that's left to the patches is closed, so that it's never flooded again.
        for span in region.spans { finder.flooder.close(span) }
        if not is_worth_keeping(region, targets) { continue }
        for span in region.spans {
          survey.owned.push(Run { span, fill: u32(survey.fills.size) })
        }

        survey.fills.push(region.fill)
      }
    }
  }

  survey.owned = reading_order.sorted(survey.owned, targets.rows)
  survey
}

// Finds the next of a block's cells in which at least half of the choosy pixels are open, and puts
// those in `cell`. The others don't count, or no region could start under a dark screentone.
inline fn Finder.next_cell(
  self,
  targets: Targets,
  block: Int,
  top: u16,
  bottom: u16,
  edit unvisited: u64,
  edit cell: List<Span>,
) -> Bool {
  var open = [u64(0); cell_size], choosy = [u64(0); cell_size]
  for y in top..bottom {
    open[y - top] = @flooder.open_lanes(u16(block), y)
    choosy[y - top] = targets.choosy(u16(block), y)
  }

  loop {
    candidates = (open[0] | open[1] | open[2] | open[3]) & unvisited
    if candidates == 0 { return false }
    columns = u64(0b1111) << (masks.first_set_bit(candidates) / cell_size * cell_size)
    unvisited &= ~columns
    if 2 * count_in(open, columns) < count_in(choosy, columns) { continue }

    cell.clear()
    for y in top..bottom {
      var left_over = open[y - top] & columns
      while left_over != 0 {
        first = masks.first_set_bit(left_over)
        size = (~(left_over >> first)).trailing_zeros()
        cell.push(Span {
          y,
          left: u16(block * lanes + first),
          right: u16(block * lanes + first + size),
        })

        left_over &= ~blocks.lanes_through(first + size - 1)
      }
    }

    return true
  }
}

inline fn count_in(rows: [u64; cell_size], columns: u64) -> Int {
  rows.sum(row => (row & columns).count_ones())
}

// In a painted effect, a fill passes for a ragged band that follows the brush's contours. Its rows
// have loose ends, which stop at neither ink nor an edge, and those are costly to draw.
fn is_worth_keeping(region: Region, targets: Targets) -> Bool {
  if region.area < min_area { return false }
  if region.area >= min_area + loose_end_area * 2 * region.spans.size { return true }

  var spans = copy region.spans, loose_ends = 0
  spans.sort_by_int(span => span.start(targets.width))
  for index, span in spans {
    if span.left > 0 and not (index > 0 and is_speck_between(spans[index - 1], span)) {
      loose_ends += Int(is_smooth(targets, span.left, span.left - 1, span.y))
    }

    if span.right < targets.width
        and not (spans.get(index + 1) is some(next) and is_speck_between(span, next)) {
      loose_ends += Int(is_smooth(targets, span.right - 1, span.right, span.y))
    }
  }

  region.area >= min_area + loose_end_area * loose_ends
}

// A speck of grain gets a patch, and needs no border around it.
fn is_speck_between(first: Span, second: Span) -> Bool {
  first.y == second.y and second.left - first.right <= max_speck
}

fn is_smooth(targets: Targets, inside: u16, outside: u16, y: u16) -> Bool {
  if not targets.is_choosy(outside, y) { return false }
  step = pixel.distance(targets.color(inside, y), targets.color(outside, y))
  if step <= flat_edge_levels { return true }
  step <= edge_levels
    and goes_on_changing(targets, inside, outside, y)
    and goes_on_changing(targets, outside, inside, y)
}

// Whether the pixel that's next after `from` and `to` is seen to have another color than `to`.
fn goes_on_changing(targets: Targets, from: u16, to: u16, y: u16) -> Bool {
  next = u16.of(2 * Int(to) - from) else return false
  next < targets.width
    and targets.is_choosy(next, y)
    and targets.color(next, y) != targets.color(to, y)
}

// A fill that's fitted to part of a gradient passes a little way beyond that part. So fitting and
// flooding take turns, until the region stops growing.
fn Finder.grow(edit self, cell: [Span], targets: Targets) -> Region? {
  if is_bent(cell, targets) { return none }
  var region = @flooded(try @first_fill(cell), cell)
  for _ in 0..max_rounds { region = @larger(region) else break }
  region
}

// A cell's windows, in rows of this many, with a border of windows that admit anything.
const grid_width = 8
const grid_lanes = cell_size * grid_width

// Whether no flat color or straight gradient with two stops can pass for the cell, as none can for
// most of a painted effect. Of three evenly spaced pixels, such a fill gives the middle one the
// mean of the others to within a level, unless one of those has stopped at 0 or 255.
simd fn is_bent(cell: [Span], targets: Targets) -> Bool {
  var lows = [[i16(0); 2 * grid_lanes]; 3], highs = [[i16(255); 2 * grid_lanes]; 3]
  for span in cell {
    for x in span.left..span.right {
      (window, at) =
        (targets.window(x, span.y), (span.y % cell_size + 2) * grid_width + x % cell_size)
      for c in 0..3 {
        (lows[c][at], highs[c][at]) = (window.low[c], window.high[c])
      }
    }
  }

  var bends = [i16(0); grid_lanes]
  for c in 0..3 {
    for step in [1, grid_width - 1, grid_width, grid_width + 1] {
      for k in 0..grid_lanes {
        at = k + 2 * grid_width
        (low, high) = (lows[c][at - step], highs[c][at - step])
        (other_low, other_high) = (lows[c][at + step], highs[c][at + step])
        is_peak = (max(high, other_high) < 255) & (2 *% lows[c][at] > high +% other_high +% 2)
        is_dip = (min(low, other_low) > 0) & (2 *% highs[c][at] < low +% other_low -% 2)
        bends[k] |= if is_peak | is_dip { 1 } else { 0 }
      }
    }
  }

  masks.bitmask_x32(k => bends[k] != 0) != 0
}

fn Finder.first_fill(edit self, cell: [Span]) -> Fill? {
  @sampled.spread(cell)
  if @sampled.flat() is some(color) { return :flat(color) }
  if is_two_flats(@sampled.colors[..@sampled.count]) or not @fitter.load(@sampled) { return none }
  fill = try @fitter.graded(try @fitter.straight(), 2)
  if @sampled.admit(fill) { fill } else { none }
}

// A gradient may pass for a cell that has a low edge in it, but would join two flat regions.
fn is_two_flats(colors: [Rgb]) -> Bool {
  other = colors.first_where(color => color != colors[0]) else return false
  pixel.distance(colors[0], other) > flat_edge_levels
    and colors.all(color => color == colors[0] or color == other)
}

// Tries the closest guess first, and the others if that one gets nowhere.
fn Finder.larger(edit self, region: Region) -> Region? {
  @sampled.spread_along(region.fill, region.spans)
  if @sampled.has_one_color() or not @fitter.load(@sampled) { return none }
  round = if region.fill is :graded(shape, _) and shape is :round(_, _) {
    @fitter.refined(shape)
  } else {
    @fitter.round()
  }

  var guesses = [@fitter.straight(), round].filter_map(shape => @fitter.best_graded(try shape))
  guesses.sort_by(guess => guess.1)
  for (fill, _) in guesses {
    if not @sampled.admit(fill, @sampled.count / 4) { continue }
    if not @flooder.crosses(fill, region.rim) { continue }
    grown = @flooded(fill, region.spans)

    // A costlier fill has to win a pixel for each byte that it adds.
    added_bytes = fill.bytes().size - region.fill.bytes().size
    if grown.area - region.area >= max(added_bytes, 1) { return grown }
  }

  none
}

fn Finder.flooded(edit self, fill: Fill, starts: [Span]) -> Region {
  flood.Flood { spans, rim } = @flooder.flood(fill, starts)
  Region { fill, area: spans.sum(span => span.size()), spans, rim }
}
