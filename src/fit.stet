// Guesses fills from a sample of a region's pixels. Nothing here is trusted: whether a fill passes
// is always tested on the pixels themselves.
import ./borders { Span }
import ./pixel { Rgb, Window }
import ./target { Target }

const max_samples = 192

type Color = [F64; 3]

pub data Sample { x: u16, y: u16, color: Color, window: Window, weight: F64 }

// Spreads up to `max_samples` evenly over the spans, none of whose pixels may be hidden.
pub fn samples(spans: [Span], targets: [Target], width: Int) -> List<Sample> {
  stride = max(spans.sum(span => span.size()).ceil_div(max_samples), 1)
  var found = List<Sample>(), passed = 0, next = 0
  for span in spans {
    while next < passed + span.size() {
      x = span.left + next - passed
      found.push(sample_at(u16(x), span.y, targets[span.y * width + x]))

      // Stepping by the golden ratio within each stride keeps the samples from lining up.
      next = found.size * stride + (found.size * 40_503 % 65_536) * stride / 65_536
    }

    passed += span.size()
  }

  found
}

// A color counts for less the more that ink covers it.
fn sample_at(x: u16, y: u16, target: Target) -> Sample {
  require target.clarity > 0

  color = [F64(target.color[0]), F64(target.color[1]), F64(target.color[2])]
  Sample { x, y, color, window: target.window, weight: (F64(target.clarity) / 255.0).powi(2) }
}

fn mean_color(samples: [Sample]) -> Color {
  var total = [0.0; 3], weight = 0.0
  for sample in samples {
    for channel in 0..3 { total[channel] += sample.weight * sample.color[channel] }
    weight += sample.weight
  }

  [total[0] / weight, total[1] / weight, total[2] / weight]
}

fn to_rgb(color: Color) -> Rgb { [to_level(color[0]), to_level(color[1]), to_level(color[2])] }

fn to_level(level: F64) -> u8 { u8((level + 0.5).to_int_clamped(0, 255)) }

// The color nearest to the samples' mean that they all admit, if there is one.
pub fn flat(samples: [Sample]) -> Rgb? {
  var shared = pixel.any_color
  for sample in samples { shared = shared.overlap(sample.window) }
  shared.nearest(to_rgb(mean_color(samples)))
}
