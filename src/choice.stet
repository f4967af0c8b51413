// Gives a region its final fill: the cheapest that passes, of all those that are tested.
import cpu/simd512
import ./blocks { lanes, lanes_between }
import ./borders { Span }
import ./brush { Brush }
import ./fill { Fill }
import ./fit { Fitter }
import ./pixel { Rgb }
import ./samples { Samples }
import ./targets { Targets }

// The pixels that a region's fill has to pass for. None of them is hidden.
pub data Region { spans: [Span], targets: read Targets }

// `cost` is the bytes that the fill would add to the file.
data Candidate { fill: Fill, cost: Int }

// `grown` is the fill that the region was found with, and `stored` are some that the strip has
// already, which are free to use again.
pub fn choose(region: Region, grown: Fill, stored: [Fill]) -> Fill {
  if stored.first_where(fill => test_fill(region, fill)) is some(free) { return free }

  // With the cheapest first, none after one that passes has to be tested.
  var candidates =
    fresh_fills(region, grown).map(fill => Candidate { fill, cost: fill.bytes().size })
  candidates.sort_by(candidate => candidate.cost)
  best =
    cheapest_passing(region, candidates) else panic("a region passes the fill that it grew with")
  candidates[best].fill
}

fn cheapest_passing(region: Region, candidates: [Candidate]) -> Int? {
  claim match result {
    some(best) => 0 <= best < candidates.size
      and test_fill(region, candidates[best].fill)
      and every other in candidates {
        if test_fill(region, other.fill) { candidates[best].cost <= other.cost }
      }
    none => every other in candidates { not test_fill(region, other.fill) }
  }

  var best: Int? = none
  for index, candidate in candidates {
    is_cheaper = if best is some(so_far) { candidate.cost < candidates[so_far].cost } else { true }
    if is_cheaper and test_fill(region, candidate.fill) { best = index }
  }

  best
}

spec fn passes(region: Region, fill: Fill) -> Bool {
  every span in region.spans {
    every x in span.left..span.right { region.targets.admits(fill.color_at(x, span.y), x, span.y) }
  }
}

spec fn is_in_every_window(region: Region, color: Rgb) -> Bool {
  every span in region.spans {
    every x in span.left..span.right { region.targets.window(x, span.y).admits(color) }
  }
}

simd fn test_fill(region: Region, fill: Fill) -> Bool {
  tested claim result == passes(region, fill)

  // Most fills fail at once, and aren't worth making a brush for.
  simd512.enable()
  if region.spans.first() is some(Span { y, left, .. })
      and not region.targets.admits(fill.color_at(left, y), left, y) {
    return false
  }

  brush = Brush(fill)
  for span in region.spans {
    var refusals: u64 = 0
    for block in span.first_block()..=span.last_block() {
      inside = lanes_between(block, span.left, span.right)
      refusals |= region.targets.refusals(
        block,
        span.y,
        inside,
        brush.colors(block * lanes, span.y),
      )
    }

    if refusals != 0 { return false }
  }

  true
}

// A flat fill if any will do, since nothing new is cheaper. Otherwise each shape with each count of
// stops that could beat the fill that's known to pass, and last that one.
fn fresh_fills(region: Region, grown: Fill) -> List<Fill> {
  var sampled = Samples(region.targets)
  sampled.spread_along(grown, region.spans)
  if flat_color(region, sampled.typical_color()) is some(color) { return [:flat(color)] }

  var fitter = Fitter(), shapes = List<fill.Shape>(), fills = List<Fill>()
  if grown is :graded(shape, _) { shapes.push(shape) }
  if fitter.load(sampled) {
    for guess in [fitter.straight(), fitter.round()] {
      if guess is some(shape) { shapes.push_unique(shape) }
    }
  }

  for stop_count in fit.stop_counts {
    if fill.least_bytes(stop_count) > grown.bytes().size { break }
    for shape in shapes {
      guess = fitter.graded(shape, stop_count) else continue

      // The samples are a quick way to rule most of these out.
      if sampled.admit(guess) { fills.push(guess) }
    }
  }

  fills + [grown]
}

// The flat color nearest to `typical` that passes. This tests every color at once.
fn flat_color(region: Region, typical: Rgb) -> Rgb? {
  tested claim match result {
    some(color) => is_in_every_window(region, color)
    none => every color: Rgb { not is_in_every_window(region, color) }
  }

  var shared = pixel.any_color
  for spans in region.spans.chunks(32) {
    shared = shared.overlap(region.targets.shared_window(spans))
    if shared.nearest(typical) is none { return none }
  }

  shared.nearest(typical)
}
