// A strip's colors, as bytes. They decode without the ink, and without any other strip.
//
// First comes the count of fills, in LEB128, and then those fills. Paper is fill 0 in every strip,
// and isn't stored. The rest is range coded: the borders, and then the patches.
import cursor
import leb128
import ./borders { Border, Run }
import ./fill { Fill }
import ./patches
import ./pixel { Rgb }
import ./range_coder { Damaged, Decoder, Encoder }
import ./regions
import ./target { Target }
import ./tracing

pub data Drawing { fills: List<Fill>, borders: List<Border> }

pub fn encode(targets: [Target], width: Int, tolerance: u8) -> List<u8> {
  rows = targets.size / width
  drawing = draw(targets, width)

  var bytes = List<u8>()
  leb128.put(edit bytes, u64(drawing.fills.size - 1))
  for each in drawing.fills[1..] { bytes.extend(each.bytes()) }

  var out = Encoder(), canvas = drawing.paint(width, rows)
  borders.write(edit out, drawing.borders, rows)
  patches.write(edit out, edit canvas, targets, width, tolerance)
  bytes + out.finish()
}

fn draw(targets: [Target], width: Int) -> Drawing {
  survey = regions.find(targets, width)
  corridors = tracing.corridors(targets, survey.owners, survey.fills, width)
  Drawing { fills: survey.fills, borders: corridors.map(corridor => borders.simplify(corridor)) }
}

fn Drawing.paint(self, width: Int, rows: Int) -> List<Rgb> {
  var canvas = List.filled(width * rows, pixel.paper)
  for Run { span, fill: index } in borders.runs(@borders, width, rows) {
    @fills[index].paint(edit canvas[span.start(width)..span.end(width)], span.left, span.y)
  }

  canvas
}

pub data Decoded { pixels: List<Rgb>, drawing: Drawing, patch_count: Int }

pub fn decode(bytes: [u8], width: Int, rows: Int, tolerance: u8) -> Decoded fails Damaged {
  var head = cursor.new(bytes)
  fills = parse_fills(edit head) catch _ { fail Damaged {} }

  var input = Decoder(head.rest)
  drawing = Drawing { borders: borders.read(edit input, width, rows, fills.size), fills }
  var pixels = drawing.paint(width, rows)
  patch_count = patches.read(edit input, edit pixels, width, tolerance)
  input.finish()
  Decoded { pixels, drawing, patch_count }
}

fn parse_fills(edit input: cursor.Cursor) -> List<Fill> {
  var fills: List<Fill> = [:flat(pixel.paper)]
  for _ in 0..input.varint_size() { fills.push(fill.parse(edit input)) }
  fills
}
