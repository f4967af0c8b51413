// A strip's colors, as bytes. They decode without the ink, and without any other strip.
//
// First comes the count of fills, in LEB128, and then those fills. Paper is fill 0 in every strip,
// and isn't stored. The rest is range coded: the borders, and then the patches.
import cursor
import leb128
import ./borders { Border, Run, Span }
import ./choice
import ../fill { Fill }
import ./patches
import ../pixel { Rgb }
import ./range_coder { Damaged, Decoder, Encoder }
import ./regions
import ./target { Target }
import ./tracing

const paper = Fill.flat(pixel.paper)

// How many of a strip's latest fills are tested on each new region, besides paper.
const max_reused = 64

pub data Drawing { fills: List<Fill>, borders: List<Border> }

pub fn encode(targets: [Target], width: Int, tolerance: u8) -> List<u8> {
  rows = targets.size / width
  drawing = draw(targets, width)

  var bytes = List<u8>()
  leb128.put(edit bytes, u64(drawing.fills.size - 1))
  for each in drawing.fills[1..] { bytes.extend(each.bytes()) }

  var out = Encoder(), canvas = drawing.paint(width, rows)
  borders.write(edit out, drawing.borders, rows)
  patches.write(edit out, edit canvas, targets, width, tolerance)
  bytes + out.finish()
}

// Moving the borders changes which pixels a region has, so its fill is only chosen after that.
fn draw(targets: [Target], width: Int) -> Drawing {
  survey = regions.find(targets, width)
  corridors = tracing.corridors(targets, survey.owners, survey.fills, width)
  var lines = corridors.map(corridor => borders.simplify(corridor))
  spans = owned_spans(survey, borders.runs(lines, width, targets.size / width), width)

  var fills: List<Fill> = [paper], chosen = Map.of_pairs([(0, 0)])
  for edit border in lines {
    found = border.fill
    border.fill = chosen.get_or_insert_by(found, () => {
      region = choice.Region { spans: spans[found], targets, width }
      add_fill(edit fills, region, survey.fills[found])
    })
  }

  Drawing { fills, borders: lines }
}

// For each of the survey's fills, the pixels that it paints and that no patch is meant to cover.
fn owned_spans(survey: regions.Survey, runs: [Run], width: Int) -> List<List<Span>> {
  var spans = List.filled(survey.fills.size, List<Span>())
  for Run { span, fill: index } in runs {
    owners = survey.owners[span.y * width..]
    var x = span.left
    while x < span.right {
      left = x
      while x < span.right and owners[x] != tracing.nobody { x += 1 }
      if x > left { spans[index].push(Span { y: span.y, left, right: x }) } else { x += 1 }
    }
  }

  spans
}

// Returns the index of the region's fill, which may be one that's there already.
fn add_fill(edit fills: List<Fill>, region: choice.Region, grown: Fill) -> Int {
  first_recent = max(fills.size - max_reused, 0)
  best = choice.choose(region, grown, [paper] + copy fills[first_recent..])
  if best == paper { return 0 }
  if fills[first_recent..].find(best) is some(offset) { return first_recent + offset }
  fills.push(best)
  fills.size - 1
}

pub fn Drawing.paint(self, width: Int, rows: Int) -> List<Rgb> {
  var canvas = List.filled(width * rows, pixel.paper)
  for Run { span, fill: index } in borders.runs(@borders, width, rows) {
    for x in span.left..span.right {
      canvas[span.y * width + x] = @fills[index].color_at(x, span.y)
    }
  }

  canvas
}

pub data Decoded { pixels: List<Rgb>, drawing: Drawing, patch_count: Int }

pub fn decode(bytes: [u8], width: Int, rows: Int, tolerance: u8) -> Decoded fails Damaged {
  var head = cursor.new(bytes)
  fills = parse_fills(edit head) catch _ { fail Damaged {} }

  var input = Decoder(head.rest)
  drawing = Drawing { borders: borders.read(edit input, width, rows, fills.size), fills }
  var pixels = drawing.paint(width, rows)
  patch_count = patches.read(edit input, edit pixels, width, tolerance)
  input.finish()
  Decoded { pixels, drawing, patch_count }
}

fn parse_fills(edit input: cursor.Cursor) -> List<Fill> {
  var fills: List<Fill> = [paper]
  for _ in 0..input.varint_size() { fills.push(fill.parse(edit input)) }
  fills
}
