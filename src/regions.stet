// Finds a strip's regions. Each starts as a small cell that one fill passes for, and takes in all
// the connected pixels that the fill passes for too. What's left over is painted effects.
import ./borders { Span }
import ./fill { Fill }
import ./fit { Sample }
import ./flood { Flooder }
import ./pixel
import ./target { Target }
import ./tracing

const cell_size = 4

// A smaller region costs more in borders than it would as patches.
const min_area = 96

const max_rounds = 16

// `owners` has an index into `fills` for each pixel, or `tracing.nobody`. The first fill is paper.
pub data Survey { fills: List<Fill>, owners: List<u32> }

data Region { fill: Fill, spans: List<Span>, area: Int }

pub fn find(targets: [Target], width: Int) -> Survey {
  rows = targets.size / width
  var flooder = Flooder(targets, width)
  var fills: List<Fill> = [:flat(pixel.paper)], owners = List.filled(targets.size, tracing.nobody)

  // The pixels of a region that was too small aren't worth starting from again.
  var is_tried = List.filled(targets.size, false)
  for top in 0..rows by cell_size {
    for left in 0..width by cell_size {
      if not flooder.is_open(top * width + left) or is_tried[top * width + left] { continue }
      cell = List.filled_by(min(cell_size, rows - top), row => {
        Span { y: u16(top + row), left: u16(left), right: u16(min(left + cell_size, width)) }
      })

      region = grow(edit flooder, cell, targets, width) else continue
      if region.area < min_area {
        for span in region.spans { is_tried[span.start(width)..span.end(width)].fill(true) }
        continue
      }

      for span in region.spans {
        flooder.close(span)
        owners[span.start(width)..span.end(width)].fill(u32(fills.size))
      }

      fills.push(region.fill)
    }
  }

  Survey { fills, owners }
}

// A fill that's fitted to part of a gradient passes a little way beyond that part. So fitting and
// flooding take turns, until the region stops growing.
fn grow(edit flooder: Flooder, cell: [Span], targets: [Target], width: Int) -> Region? {
  if not cell.all(span => flooder.is_all_open(span)) { return none }
  var region = flooded(edit flooder, try first_fill(fit.samples(cell, targets, width)), cell)
  for _ in 0..max_rounds {
    if region.area == 0 { break }
    samples = fit.samples_along(region.fill, region.spans, targets, width)
    region = larger(edit flooder, region, samples) else break
  }

  region
}

fn first_fill(samples: [Sample]) -> Fill? {
  if fit.flat(samples) is some(color) { return :flat(color) }
  (fill, _) = try fit.graded(samples, try (try fit.shading(samples)).straight(), 2)
  if samples.all(sample => sample.admits(fill)) { fill } else { none }
}

// Tries the closest guess first, and the others if that one gets nowhere.
fn larger(edit flooder: Flooder, region: Region, samples: [Sample]) -> Region? {
  shading = try fit.shading(samples)
  round = if region.fill is :graded(shape, _) and shape is :round(_, _) {
    shading.refined(shape)
  } else {
    shading.round()
  }

  var guesses = [shading.straight(), round].filter_map(shape => fit.best_graded(samples, try shape))
  guesses.sort_by(guess => guess.1)
  for (fill, _) in guesses {
    if 4 * samples.count(sample => not sample.admits(fill)) > samples.size { continue }
    grown = flooded(edit flooder, fill, region.spans)

    // A costlier fill has to win a pixel for each byte that it adds.
    added_bytes = fill.bytes().size - region.fill.bytes().size
    if grown.area - region.area >= max(added_bytes, 1) { return grown }
  }

  none
}

fn flooded(edit flooder: Flooder, fill: Fill, starts: [Span]) -> Region {
  spans = flooder.flood(fill, starts)
  Region { fill, area: spans.sum(span => span.size()), spans }
}
