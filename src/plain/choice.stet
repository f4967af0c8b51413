// Gives a region its final fill: the cheapest that passes, of all those that are tested.
import ./borders { Span }
import ../fill { Fill }
import ./fit
import ../pixel { Rgb, Window }
import ./target { Target }

// The pixels that a region's fill has to pass for. None of them is hidden.
pub data Region { spans: [Span], targets: [Target], width: Int }

// `cost` is the bytes that the fill would add to the file.
data Candidate { fill: Fill, cost: Int }

// `grown` is the fill that the region was found with, and `stored` are some that the strip has
// already, which are free to use again.
pub fn choose(region: Region, grown: Fill, stored: [Fill]) -> Fill {
  var candidates = stored.map(fill => Candidate { fill, cost: 0 })
  for fill in fresh_fills(region, grown) {
    candidates.push(Candidate { fill, cost: fill.bytes().size })
  }

  best =
    cheapest_passing(region, candidates) else panic("a region passes the fill that it grew with")
  candidates[best].fill
}

fn cheapest_passing(region: Region, candidates: [Candidate]) -> Int? {
  claim match result {
    some(best) => 0 <= best < candidates.size
      and passes(region, candidates[best].fill)
      and every other in candidates {
        if passes(region, other.fill) { candidates[best].cost <= other.cost }
      }
    none => every other in candidates { not passes(region, other.fill) }
  }

  var best: Int? = none
  for index, candidate in candidates {
    is_cheaper = if best is some(so_far) { candidate.cost < candidates[so_far].cost } else { true }
    if is_cheaper and test_fill(region, candidate.fill) { best = index }
  }

  best
}

spec fn passes(region: Region, fill: Fill) -> Bool {
  every span in region.spans {
    every x in span.left..span.right { admits(region, x, span.y, fill.color_at(x, span.y)) }
  }
}

spec fn admits(region: Region, x: Int, y: Int, color: Rgb) -> Bool {
  region.targets.get(y * region.width + x) is some(target) and target.window.admits(color)
}

fn test_fill(region: Region, fill: Fill) -> Bool {
  claim result == passes(region, fill)

  for span in region.spans {
    for x in span.left..span.right {
      window = region.targets[span.y * region.width + x].window
      if not window.admits(fill.color_at(x, span.y)) { return false }
    }
  }

  true
}

// A flat fill if any will do, since nothing new is cheaper. Otherwise each shape with each count of
// stops, and last the fill that's known to pass.
fn fresh_fills(region: Region, grown: Fill) -> List<Fill> {
  samples = fit.samples_along(grown, region.spans, region.targets, region.width)
  if flat_color(region, fit.typical_color(samples)) is some(color) { return [:flat(color)] }

  var shapes = List<fill.Shape>(), fills = List<Fill>()
  if grown is :graded(shape, _) { shapes.push(shape) }
  if fit.shading(samples) is some(shading) {
    for guess in [shading.straight(), shading.round()] {
      if guess is some(shape) { shapes.push_unique(shape) }
    }
  }

  for stop_count in fit.stop_counts {
    for shape in shapes {
      (guess, _) = fit.graded(samples, shape, stop_count) else continue

      // The samples are a quick way to rule most of these out.
      if samples.all(sample => sample.admits(guess)) { fills.push(guess) }
    }
  }

  fills + [grown]
}

// The flat color nearest to `typical` that passes. This tests every color at once.
fn flat_color(region: Region, typical: Rgb) -> Rgb? {
  claim match result {
    some(color) => passes(region, :flat(color))
    none => every color: Rgb { not passes(region, :flat(color)) }
  }

  var shared = pixel.any_color
  for index, span in region.spans {
    invariant every color: Rgb {
      shared.admits(color) == every done in region.spans[..index] {
        every x in done.left..done.right { admits(region, x, done.y, color) }
      }
    }

    shared = shared.overlap(shared_window(region, span))
    if shared.nearest(typical) is none { return none }
  }

  shared.nearest(typical)
}

fn shared_window(region: Region, span: Span) -> Window {
  claim every color: Rgb {
    result.admits(color) == every x in span.left..span.right { admits(region, x, span.y, color) }
  }

  var shared = pixel.any_color
  for x in span.left..span.right {
    shared = shared.overlap(region.targets[span.y * region.width + x].window)
  }

  shared
}
