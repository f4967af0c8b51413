// Finds a strip's regions. Each starts as a small cell that one fill passes for, and takes in all
// the connected pixels that the fill passes for too. What's left over is painted effects.
import ./borders { Span }
import ../fill { Fill }
import ./fit { Sample }
import ./flood { Flooder }
import ../pixel
import ./target { Target }
import ./tracing

const cell_size = 4

// A smaller region costs more in borders than it would as patches.
const min_area = 32

// And it needs this many more pixels for each loose end.
const loose_end_area = 6

const max_speck = 3

// Neighbors that differ by more than this many levels have an edge between them.
const edge_levels = 16

// Beside a flat color, it only takes more than this. No color passes for both sides of such an edge
// at the usual tolerance, and brushwork that's so steep is seldom flat.
const flat_edge_levels = 4

const max_rounds = 16

// `owners` has an index into `fills` for each pixel, or `tracing.nobody`. The first fill is paper.
pub data Survey { fills: List<Fill>, owners: List<u32> }

data Region { fill: Fill, spans: List<Span>, area: Int }

pub fn find(targets: [Target], width: Int) -> Survey {
  rows = targets.size / width
  var flooder = Flooder(targets, width)
  var fills: List<Fill> = [:flat(pixel.paper)], owners = List.filled(targets.size, tracing.nobody)
  for top in 0..rows by cell_size {
    for left in 0..width by cell_size {
      (right, bottom) = (min(left + cell_size, width), min(top + cell_size, rows))
      var choosy = 0
      for y in top..bottom {
        choosy += targets[y * width..][left..right].count(each => each.window != pixel.any_color)
      }

      cell = flooder.open_spans(left, top, right, bottom)
      if cell.is_empty() or 2 * area_of(cell) < choosy { continue }
      region = grow(edit flooder, cell, targets, width) else continue

      // Even a region that's left to the patches is closed, so that it's never flooded again.
      for span in region.spans { flooder.close(span) }
      if not is_worth_keeping(region, targets, width) { continue }
      for span in region.spans {
        owners[span.start(width)..span.end(width)].fill(u32(fills.size))
      }

      fills.push(region.fill)
    }
  }

  Survey { fills, owners }
}

// In a painted effect, a fill passes for a ragged band that follows the brush's contours. Its rows
// have loose ends, which stop at neither ink nor an edge, and those are costly to draw.
fn is_worth_keeping(region: Region, targets: [Target], width: Int) -> Bool {
  var spans = copy region.spans, loose_ends = 0
  spans.sort_by_int(span => span.start(width))
  for index, span in spans {
    row = targets[span.y * width..][..width]
    if span.left > 0 and not (index > 0 and is_speck_between(spans[index - 1], span)) {
      loose_ends += Int(is_smooth(row, span.left))
    }

    if span.right < width
        and not (spans.get(index + 1) is some(next) and is_speck_between(span, next)) {
      loose_ends += Int(is_smooth(row, span.right))
    }
  }

  region.area >= min_area + loose_end_area * loose_ends
}

// A speck of grain gets a patch, and needs no border around it.
fn is_speck_between(first: Span, second: Span) -> Bool {
  first.y == second.y and second.left - first.right <= max_speck
}

// Whether there's neither ink nor an edge between the pixel at `x` and the one before it.
fn is_smooth(row: [Target], x: Int) -> Bool {
  step = step_before(row, x) else return false
  has_flat_side = [x - 1, x + 1].any(side => (step_before(row, side) else 0) == 0)
  step <= if has_flat_side { flat_edge_levels } else { edge_levels }
}

// Returns none unless both pixels are in the row and their colors matter.
fn step_before(row: [Target], x: Int) -> Int? {
  (before, after) = (try row.get(x - 1), try row.get(x))
  if before.window == pixel.any_color or after.window == pixel.any_color { return none }
  pixel.distance(before.color, after.color)
}

// A fill that's fitted to part of a gradient passes a little way beyond that part. So fitting and
// flooding take turns, until the region stops growing.
fn grow(edit flooder: Flooder, cell: [Span], targets: [Target], width: Int) -> Region? {
  first = try first_fill(fit.samples(cell, targets, width))
  if first is not :flat(_) and is_two_flats(cell, targets, width) { return none }
  var region = flooded(edit flooder, first, cell)
  for _ in 0..max_rounds {
    samples = fit.samples_along(region.fill, region.spans, targets, width)
    region = larger(edit flooder, region, samples) else break
  }

  region
}

fn first_fill(samples: [Sample]) -> Fill? {
  if fit.flat(samples) is some(color) { return :flat(color) }
  (fill, _) = try fit.graded(samples, try (try fit.shading(samples)).straight(), 2)
  if samples.all(sample => sample.admits(fill)) { fill } else { none }
}

// A gradient may pass for a cell that has a low edge in it, but would join two flat regions.
fn is_two_flats(cell: [Span], targets: [Target], width: Int) -> Bool {
  colors =
    cell.flat_map(span => targets[span.start(width)..span.end(width)].map(each => each.color))
  [first, second] = Set.of(colors).keys() else return false
  pixel.distance(first, second) > flat_edge_levels
}

// Tries the closest guess first, and the others if that one gets nowhere.
fn larger(edit flooder: Flooder, region: Region, samples: [Sample]) -> Region? {
  shading = try fit.shading(samples)
  round = if region.fill is :graded(shape, _) and shape is :round(_, _) {
    shading.refined(shape)
  } else {
    shading.round()
  }

  var guesses = [shading.straight(), round].filter_map(shape => fit.best_graded(samples, try shape))
  guesses.sort_by(guess => guess.1)
  for (fill, _) in guesses {
    if 4 * samples.count(sample => not sample.admits(fill)) > samples.size { continue }
    grown = flooded(edit flooder, fill, region.spans)

    // A costlier fill has to win a pixel for each byte that it adds.
    added_bytes = fill.bytes().size - region.fill.bytes().size
    if grown.area - region.area >= max(added_bytes, 1) { return grown }
  }

  none
}

fn flooded(edit flooder: Flooder, fill: Fill, starts: [Span]) -> Region {
  spans = flooder.flood(fill, starts)
  Region { fill, area: area_of(spans), spans }
}

fn area_of(spans: [Span]) -> Int { spans.sum(span => span.size()) }
