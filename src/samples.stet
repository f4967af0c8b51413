// A sample of a region's pixels, for fills to be guessed from.
import ./borders { Span }
import ./curve { capacity }
import ./fill { Fill }
import ./pixel { Rgb }
import ./targets { Targets }

const max_spread = 192

// Each list has a lane for each sample. One set is filled again for every region.
pub type Samples {
  targets: read Targets,
  pub readonly count: curve.Count = 0,
  pub readonly xs: [u16; capacity] = [0; capacity],
  pub readonly ys: [u16; capacity] = [0; capacity],
  pub readonly colors: [Rgb; capacity] = [[0; 3]; capacity],
  pub readonly weights: [F64; capacity] = [0.0; capacity],
}

pub fn Samples.new(targets: read Targets) -> Samples { Samples { targets } }

// Spreads up to `max_spread` evenly over the spans, none of whose pixels may be hidden.
pub fn Samples.spread(edit self, spans: [Span]) {
  stride = max(spans.sum(span => span.size()).ceil_div(max_spread), 1)
  var passed = 0, next = 0, count = 0
  for span in spans {
    while next < passed + span.size() {
      (@xs[count], @ys[count]) = (u16(span.left + next - passed), span.y)
      count += 1

      // Stepping by the golden ratio within each stride keeps the samples from lining up.
      next = count * stride + ((((count * 40_503) & 0xffff) * stride) >> 16)
    }

    passed += span.size()
  }

  // With no branches between them, the loads that miss the cache overlap.
  @count = 0
  for i in 0..count { @add(@xs[i], @ys[i]) }
}

// Samples for fitting a region's fill again. An even spread would miss the core of a glow and the
// far corners, so these include the two pixels that are at the very ends of its ramp.
pub fn Samples.spread_along(edit self, fill: Fill, spans: [Span]) {
  @spread(spans)
  :graded(shape, _) = fill else return

  var first = End { position: Int.max_value() }, last = End { position: Int.min_value() }
  if shape is :round(center_x, center_y) {
    // Only a pixel that's nearer or further than any so far is worth a square root.
    var nearest = Int.max_value(), furthest = -1
    for span in spans {
      dy = 2 * Int(span.y) - center_y
      for x in [span.left, span.right - 1, u16((center_x / 2).clamp(span.left, span.right - 1))] {
        dx = 2 * Int(x) - center_x
        squared = dx * dx + dy * dy
        if nearest <= squared <= furthest { continue }
        (nearest, furthest) = (min(nearest, squared), max(furthest, squared))
        stretch(edit first, edit last, End { position: shape.position(x, span.y), x, y: span.y })
      }
    }
  } else {
    (across, down) = (shape.position(1, 0), shape.position(0, 1))
    for span in spans {
      for x in [span.left, span.right - 1] {
        stretch(edit first, edit last, End { position: across * x + down * span.y, x, y: span.y })
      }
    }
  }

  for end in [first, last] { @add(end.x, end.y) }
}

data End { position: Int, x: u16 = 0, y: u16 = 0 }

inline fn stretch(edit first: End, edit last: End, other: End) {
  if other.position < first.position { first = other }
  if other.position > last.position { last = other }
}

// A color counts for less the more that ink covers it.
const weights_by_clarity: List<F64> = List.filled_by(256, clarity => (F64(clarity) / 255.0).powi(2))

inline fn Samples.add(edit self, x: u16, y: u16) {
  (@xs[@count], @ys[@count]) = (x, y)
  @colors[@count] = @targets.color(x, y)
  @weights[@count] = weights_by_clarity[@targets.clarity(x, y)]
  @count += 1
}

pub fn Samples.has_one_color(self) -> Bool { @colors[..@count].all(color => color == @colors[0]) }

pub fn Samples.mean_color(self) -> curve.Values {
  var total = [0.0; 4], weight = 0.0
  for i in 0..@count {
    total = curve.plus(total, @weights[i], values_of(@colors[i]))
    weight += @weights[i]
  }

  curve.plus([0.0; 4], 1.0 / weight, total)
}

pub inline fn values_of(color: Rgb) -> curve.Values {
  [F64(color[0]), F64(color[1]), F64(color[2]), 0.0]
}

pub fn to_rgb(color: curve.Values) -> Rgb {
  [to_level(color[0]), to_level(color[1]), to_level(color[2])]
}

fn to_level(level: F64) -> u8 { u8((level + 0.5).to_int_clamped(0, 255)) }

pub fn Samples.typical_color(self) -> Rgb {
  if @has_one_color() { @colors[0] } else { to_rgb(@mean_color()) }
}

// The color nearest to the samples' mean that they all admit, if there is one.
pub fn Samples.flat(self) -> Rgb? {
  var shared = pixel.any_color
  for i in 0..@count { shared = shared.overlap(@targets.window(@xs[i], @ys[i])) }
  if shared.admits(shared.low) { shared.nearest(@typical_color()) } else { none }
}

// Whether all but at most `spare` of the samples admit the fill.
pub fn Samples.admit(self, fill: Fill, spare: Int = 0) -> Bool {
  var misses = 0
  for i in 0..@count {
    (x, y) = (@xs[i], @ys[i])
    if not @targets.admits(fill.color_at(x, y), x, y) {
      misses += 1
      if misses > spare { return false }
    } else if misses + @count - i - 1 <= spare {
      break
    }
  }

  true
}
