// Gives a region its final fill: the cheapest that passes, of all those that are tested.
part proofs/choice

import cpu/simd512
import ./blocks { lanes, lanes_between }
import ./borders { Span }
import ./brush { Brush, a_brush_has_its_fills_colors }
import ./fill { Fill }
import ./fit { Fitter }
import ./pixel { Rgb }
import ./samples { Samples }
import ./targets { Targets }

// The pixels that a region's fill has to pass for. None of them is hidden.
pub data Region { spans: [Span], targets: read Targets }

// `cost` is the bytes that the fill would add to the file.
data Candidate { fill: Fill, cost: Int }

// `grown` is the fill that the region was found with, and `stored` are some that the strip has
// already, which are free to use again.
pub fn choose(region: Region, grown: Fill, stored: [Fill]) -> Fill {
  claim passes(region, result)

  // No fill that's tested and passes is cheaper.
  claim every other in stored + fresh_fills(region, grown) {
    if passes(region, other) { cost(result, stored) <= cost(other, stored) }
  }

  // Whichever are tested, the choice is never worse than the fill that it replaces, or than any
  // flat.
  claim if passes(region, grown) { cost(result, stored) <= cost(grown, stored) }
  claim every color: Rgb {
    if passes(region, :flat(color)) { cost(result, stored) <= 4 }
  }

  for free in stored {
    if test_fill(region, free) { return free }
  }

  // With the cheapest first, none after one that passes has to be tested.
  fresh = fresh_fills(region, grown)
  var candidates = fresh.map(fill => Candidate { fill, cost: fill.bytes().size })
  prove every index, fill in fresh {
    candidates[index].fill == fill and candidates[index].cost == fill.spelling().size
  }

  spec unsorted = candidates
  candidates.sort_by(candidate => candidate.cost)
  best =
    cheapest_passing(region, candidates) else panic("a region passes the fill that it grew with")
  prove every other in unsorted {
    if passes(region, other.fill) { candidates[best].cost <= other.cost }
  }

  prove every other in fresh {
    if passes(region, other) {
      candidates[best].fill.spelling().size <= other.spelling().size
    }
  }

  candidates[best].fill
}

// The bytes that the fill would add to the file.
pub spec fn cost(fill: Fill, stored: [Fill]) -> Int {
  if stored.has(fill) { 0 } else { fill.spelling().size }
}

fn cheapest_passing(region: Region, candidates: [Candidate]) -> Int? {
  claim match result {
    some(best) => 0 <= best < candidates.size
      and passes(region, candidates[best].fill)
      and every other in candidates {
        if passes(region, other.fill) { candidates[best].cost <= other.cost }
      }
    none => every other in candidates { not passes(region, other.fill) }
  }

  var best: Int? = none
  for index, candidate in candidates {
    is_cheaper = if best is some(so_far) { candidate.cost < candidates[so_far].cost } else { true }
    if is_cheaper and test_fill(region, candidate.fill) { best = index }
  }

  best
}

// Whether each of the region's pixels admits the color that the fill gives it.
pub spec fn passes(region: Region, fill: Fill) -> Bool {
  every span in region.spans { passes_up_to(region.targets, fill, span, span.right) }
}

spec fn passes_up_to(targets: Targets, fill: Fill, span: Span, end: Int) -> Bool {
  every x in Int(span.left)..min(end, span.right) {
    targets.allows(fill.color_at(u16(x), span.y), x, span.y)
  }
}

simd fn test_fill(region: Region, fill: Fill) -> Bool {
  claim result == passes(region, fill)

  // Most fills fail at once, and aren't worth making a brush for.
  simd512.enable()
  if region.spans.first() is some(first)
      and not region.targets.admits(fill.color_at(first.left, first.y), first.left, first.y) {
    return false
  }

  brush = Brush(fill)
  for span in region.spans {
    var refusals: u64 = 0
    for block in span.first_block()..span.last_block() + 1 {
      invariant (refusals == 0) == passes_up_to(region.targets, fill, span, block * lanes)

      (inside, colors) =
        (lanes_between(block, span.left, span.right), brush.colors(block * lanes, span.y))
      refused = region.targets.refusals(block, span.y, inside, colors)
      proof another_block(region.targets, brush, fill, span, block, refused)
      refusals |= refused
    }

    if refusals != 0 { return false }
  }

  true
}

// A flat fill if any will do, since nothing new is cheaper. Otherwise each shape with each count of
// stops that could beat the fill that's known to pass, and last that one.
fn fresh_fills(region: Region, grown: Fill) -> List<Fill> {
  claim (result is [:flat(color)] and passes(region, :flat(color)))
    or (result.has(grown) and every color: Rgb { not passes(region, :flat(color)) })

  var sampled = Samples(region.targets)
  sampled.spread_along(grown, region.spans)
  if flat_color(region, sampled.typical_color()) is some(color) { return [:flat(color)] }

  var fitter = Fitter(), shapes = List<fill.Shape>(), fills = List<Fill>()
  if grown is :graded(shape, _) { shapes.push(shape) }
  if fitter.load(sampled) {
    for guess in [fitter.straight(), fitter.round()] {
      if guess is some(shape) { shapes.push_unique(shape) }
    }
  }

  for stop_count in fit.stop_counts {
    if fill.least_bytes(stop_count) > grown.bytes().size { break }
    for shape in shapes {
      guess = fitter.graded(shape, stop_count) else continue

      // The samples are a quick way to rule most of these out.
      if sampled.admit(guess) { fills.push(guess) }
    }
  }

  fills + [grown]
}

// The flat color nearest to `typical` that passes. This tests every color at once.
fn flat_color(region: Region, typical: Rgb) -> Rgb? {
  claim match result {
    some(color) => passes(region, :flat(color))
    none => every color: Rgb { not passes(region, :flat(color)) }
  }

  var shared = pixel.any_color, done: Size = 0
  while done < region.spans.size {
    invariant done <= region.spans.size
    invariant every color: Rgb {
      shared.admits(color) == region.targets.all_allow(color, region.spans[..done])
    }

    end = min(done + 32, region.spans.size)
    shared = shared.overlap(region.targets.shared_window(region.spans[done..end]))

    if shared.nearest(typical) is none { return none }
    done = end
  }

  shared.nearest(typical)
}
