// Finds how much room each border has. A border is free to cross any pixel that doesn't mind which
// of the two fills it gets: one under solid ink, one that a patch will cover, or one where both
// fills are within tolerance.
import ./borders { Corridor, Gap }
import ../fill { Fill }
import ./target { Target }

// The owner of a pixel that's in no region. Every other pixel's owner is a fill that it admits.
pub const nobody: u32 = 0xffff_ffff

// A border that would have to jump further than this is cheaper to start again.
const max_jump = 40

// Any borders through these corridors give each owned pixel a fill that it admits. They're in order
// of their tops, and no two overlap.
pub fn corridors(targets: [Target], owners: [u32], fills: [Fill], width: Int) -> List<Corridor> {
  var all = List<Corridor>(), above = List<OpenEnd>()
  for y in 0..targets.size / width {
    (start, end) = (y * width, (y + 1) * width)
    row = Row { y: u16(y), targets: targets[start..end], owners: owners[start..end] }
    var here = List<OpenEnd>()
    for crossing in row.crossings(fills) {
      corridor = take_nearest(edit above, crossing) else all.size
      if corridor == all.size { all.push(Corridor { fill: crossing.fill, top: y, gaps: [] }) }
      all[corridor].gaps.push(crossing.gap)
      here.push(OpenEnd { crossing, corridor, is_taken: false })
    }

    above = here
  }

  all
}

// Somewhere in `gap`, a row has to change to `fill`.
data Crossing { fill: Int, gap: Gap }

// The last row of a corridor that the next row may continue.
data OpenEnd { crossing: Crossing, corridor: Int, is_taken: Bool }

fn take_nearest(edit ends: [OpenEnd], crossing: Crossing) -> Int? {
  gap = crossing.gap
  var nearest: Int? = none, shortest = max_jump + 1
  for index in ends.partition_point(
    end => end.crossing.gap.last < gap.first - max_jump
  )..ends.size {
    other = ends[index].crossing
    if other.gap.first > gap.last + max_jump { break }
    jump = max(other.gap.first - gap.last, gap.first - other.gap.last)
    if other.fill == crossing.fill and not ends[index].is_taken and jump < shortest {
      (nearest, shortest) = (index, jump)
    }
  }

  edit end = ends[try nearest]
  end.is_taken = true
  end.corridor
}

type Row { y: u16, targets: [Target], owners: [u32] }

// Keeps each fill for as long as it will do, so that the row changes fills as seldom as it can.
fn Row.crossings(self, fills: [Fill]) -> List<Crossing> {
  var found = List<Crossing>(), current = 0
  for x, owner in @owners {
    if @accepts(x, current, fills) { continue }
    current = owner

    // The new fill may reach back so far that it makes the one before it needless.
    var first = x, last = x
    while first > 0 and @accepts(first - 1, current, fills) {
      first -= 1
      if found.last() is some(previous) and previous.gap.last == first {
        _ = found.pop()
        last = first
      }
    }

    found.push(Crossing { fill: current, gap: Gap { first, last } })
  }

  found
}

inline fn Row.accepts(self, x: Int, fill: Int, fills: [Fill]) -> Bool {
  owner = @owners[x]
  owner == fill or owner == nobody or @targets[x].window.admits(fills[fill].color_at(u16(x), @y))
}
