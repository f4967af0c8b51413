// Finds how much room each border has. A border is free to cross any pixel that doesn't mind which
// of the two fills it gets: one under solid ink, one that a patch will cover, or one where both
// fills are within tolerance.
import ./blocks { lanes, lanes_between }
import ./borders { Corridor, Gap, Run, Span }
import ./brush { Brush }
import ./fill { Fill }
import ./targets { Targets }

// A border that would have to jump further than this is cheaper to start again.
const max_jump = 40

// Any borders through these corridors give each owned pixel a fill that it admits. They're in order
// of their tops, and no two overlap. `owned` is in reading order, and each run admits its fill.
pub fn corridors(targets: Targets, owned: [Run], fills: [Fill]) -> List<Corridor> {
  palette = Palette { targets, fills, brushes: fills.map(fill => Brush(fill)) }
  var all = List<Corridor>(), above = List<OpenEnd>(), here = List<OpenEnd>()
  var crossings = List<Crossing>(), end = 0
  for y in 0..targets.rows {
    start = end
    while end < owned.size and owned[end].span.y == y { end += 1 }
    palette.find_crossings(owned[start..end], edit crossings)
    here.clear()
    for crossing in crossings {
      corridor = take_nearest(edit above, crossing) else all.size
      if corridor == all.size { all.push(Corridor { fill: crossing.fill, top: y, gaps: [] }) }
      all[corridor].gaps.push(crossing.gap)
      here.push(OpenEnd { crossing, corridor, is_taken: false })
    }

    swap(edit above, edit here)
  }

  all
}

// Somewhere in `gap`, a row has to change to `fill`.
data Crossing { fill: Int, gap: Gap }

// The last row of a corridor that the next row may continue.
data OpenEnd { crossing: Crossing, corridor: Int, is_taken: Bool }

fn take_nearest(edit ends: [OpenEnd], crossing: Crossing) -> Int? {
  gap = crossing.gap
  var nearest: Int? = none, shortest = max_jump + 1
  for index in ends.partition_point(
    end => end.crossing.gap.last < gap.first - max_jump
  )..ends.size {
    other = ends[index].crossing
    if other.gap.first > gap.last + max_jump { break }
    jump = max(other.gap.first - gap.last, gap.first - other.gap.last)
    if other.fill == crossing.fill and not ends[index].is_taken and jump < shortest {
      (nearest, shortest) = (index, jump)
    }
  }

  edit end = ends[try nearest]
  end.is_taken = true
  end.corridor
}

type Palette { targets: read Targets, fills: [Fill], brushes: List<Brush> }

// Keeps each fill for as long as it will do, so that the row changes fills as seldom as it can.
fn Palette.find_crossings(self, row: [Run], edit found: List<Crossing>) {
  var current = 0
  found.clear()
  for index, run in row {
    if run.fill == current { continue }
    var last = @first_refusal(current, run.span) else continue
    current = run.fill

    var first = 0
    for earlier in reverse row[..index] {
      if earlier.fill != current and @last_refusal(current, earlier.span) is some(x) {
        first = x + 1
        break
      }
    }

    // The new fill may reach back so far that it makes the ones before it needless.
    while found.last() is some(previous) and previous.gap.last >= first {
      last = previous.gap.last
      _ = found.pop()
    }

    found.push(Crossing { fill: current, gap: Gap { first, last } })
  }
}

// The first column of the span that doesn't admit the fill. It's usually the first of all.
inline fn Palette.first_refusal(self, fill: Int, span: Span) -> Int? {
  if not @admits(fill, span.left, span.y) { return span.left }
  for block in span.first_block()..=span.last_block() {
    refusals = @refusals(fill, span, block)
    if refusals != 0 { return Int(block) * lanes + refusals.trailing_zeros() }
  }

  none
}

inline fn Palette.last_refusal(self, fill: Int, span: Span) -> Int? {
  if not @admits(fill, span.right - 1, span.y) { return span.right - 1 }
  for block in reverse span.first_block()..=span.last_block() {
    refusals = @refusals(fill, span, block)
    if refusals != 0 { return Int(block) * lanes + refusals.bit_width() - 1 }
  }

  none
}

inline fn Palette.refusals(self, fill: Int, span: Span, block: u16) -> u64 {
  @targets.refusals_of(@brushes[fill], block, span.y, lanes_between(block, span.left, span.right))
}

inline fn Palette.admits(self, fill: Int, x: u16, y: u16) -> Bool {
  @targets.admits(@fills[fill].color_at(x, y), x, y)
}
