// A strip's colors, as bytes. They decode without the ink, and without any other strip.
//
// First comes the count of fills, in LEB128, and then those fills. Paper is fill 0 in every strip,
// and isn't stored. The rest is range coded: the borders, and then the patches.
import cursor
import leb128
import ./borders { Border, Run, Span }
import ./canvas { Canvas }
import ./choice
import ./fill { Fill }
import ./patches { Patcher }
import ./pixel { Rgb }
import ./range_coder { Damaged, Decoder, Encoder }
import ./raster { Width }
import ./regions
import ./targets { Targets }
import ./tracing

const paper = Fill.flat(pixel.paper)

// How many of a strip's latest fills are tested on each new region, besides paper.
const max_reused = 64

pub data Drawing { fills: List<Fill>, borders: List<Border> }

// Whether each border is inside the strip, and has one of the fills.
pub spec fn Drawing.is_inside(self, width: Width, rows: u16) -> Bool {
  0 < @fills.size < 1 << 32 and every border in @borders {
    border.is_inside(width, rows) and 0 <= border.fill < @fills.size
  }
}

pub fn encode(targets: Targets, tolerance: u8) -> List<u8> {
  drawing = draw(targets)

  var bytes = List<u8>()
  leb128.put(edit bytes, u64(drawing.fills.size - 1))
  for each in drawing.fills[1..] { bytes.extend(each.bytes()) }

  var out = Encoder(), band = drawing.canvas(targets.width, targets.rows)
  var patcher = Patcher(targets.width, tolerance)
  borders.write(edit out, drawing.borders, targets.rows)
  while band.advance() { patcher.write(edit out, edit band, targets) }
  bytes + out.finish()
}

// Moving the borders changes which pixels a region has, so its fill is only chosen after that.
fn draw(targets: Targets) -> Drawing {
  survey = regions.find(targets)
  corridors = tracing.corridors(targets, survey.owned, survey.fills)
  var lines = corridors.map(corridor => borders.simplify(corridor))
  spans =
    owned_spans(survey, borders.runs(lines, targets.width, targets.rows, u32(survey.fills.size)))

  var fills: List<Fill> = [paper], chosen = Map.of_pairs([(0, 0)])
  for edit border in lines {
    found = border.fill
    border.fill = chosen.get_or_insert_by(found, () => {
      region = choice.Region { spans: spans[found], targets }
      add_fill(edit fills, region, survey.fills[found])
    })
  }

  Drawing { fills, borders: lines }
}

// For each of the survey's fills, the pixels that it paints and that no patch is meant to cover.
fn owned_spans(survey: regions.Survey, runs: [Run]) -> List<List<Span>> {
  var spans = List.filled(survey.fills.size, List<Span>()), next = 0
  for Run { span: painted, fill: index } in runs {
    edit found = spans[index]
    first = found.size
    while survey.owned.get(next) is some(Run { span: owned, .. })
        and owned.y == painted.y
        and owned.left < painted.right {
      (left, right) = (max(owned.left, painted.left), min(owned.right, painted.right))
      if found.size > first and found[found.size - 1].right == left {
        found[found.size - 1].right = right
      } else {
        found.push(Span { y: painted.y, left, right })
      }

      if owned.right > painted.right { break }
      next += 1
    }
  }

  spans
}

// Returns the index of the region's fill, which may be one that's there already.
fn add_fill(edit fills: List<Fill>, region: choice.Region, grown: Fill) -> Int {
  proved require fills.first() == paper
  spec free = [paper] + old fills[max(old fills.size - max_reused, 0)..]

  // The region gets the fill that was chosen, and one that was taken as free adds nothing.
  claim 0 <= result < fills.size and fills[result] == choice.choose(region, grown, free)
  claim fills == if free.has(fills[result]) { old fills } else { old fills + [fills[result]] }

  first_recent = max(fills.size - max_reused, 0)
  best = choice.choose(region, grown, [paper] + copy fills[first_recent..])
  if best == paper { return 0 }
  if fills[first_recent..].find(best) is some(offset) { return first_recent + offset }
  fills.push(best)
  fills.size - 1
}

pub inline fn Drawing.runs(self, width: Width, rows: u16) -> List<Run> {
  borders.runs(@borders, width, rows, u32(@fills.size))
}

inline fn Drawing.canvas(self, width: Width, rows: u16) -> Canvas {
  Canvas(@fills, @runs(width, rows), width, rows)
}

// The fills alone, without their patches.
pub inline fn Drawing.paint(self, width: Width, rows: u16) -> List<Rgb> {
  claim result.size == width * rows

  var band = @canvas(width, rows), bytes = List<u8>()
  while band.advance() {
    invariant band.width == width and band.rows == rows and bytes.size == 3 * (band.bottom * width)

    for y in band.top..band.bottom {
      invariant bytes.size == 3 * (y * width)

      bytes.extend(band.row(y))
    }
  }

  raster.to_rgb(bytes, :rgb)
}

// Decodes a band of rows at a time.
pub type Reader {
  pub readonly drawing: Drawing,
  pub readonly band: Canvas,
  pub readonly patch_count: Int = 0,
  input: Decoder,
  patcher: Patcher,
}
  claim @drawing.is_inside(@band.width, @band.rows)
  claim @patcher.width == @band.width and 0 <= @patch_count <= 0xffff * @band.bottom

pub fn Reader.new(bytes: [u8], width: Width, rows: u16, tolerance: u8) -> Reader fails Damaged {
  require rows <= borders.max_rows
  claim never panics
  claim if succeeds {
    result.band.width == width and result.band.rows == rows and result.band.bottom == 0
  }

  var head = cursor.new(bytes)
  fills = parse_fills(edit head) catch _ { fail Damaged {} }

  var input = Decoder(head.rest)
  drawing = Drawing { borders: borders.read(edit input, width, rows, fills.size), fills }
  Reader { band: drawing.canvas(width, rows), drawing, input, patcher: Patcher(width, tolerance) }
}

// Moves on to the next band, or returns false if the strip has ended where it should.
pub fn Reader.advance(edit self) -> Bool fails Damaged {
  claim never panics
  claim @band.width == old @band.width and @band.rows == old @band.rows
  claim if succeeds { result == (old @band.bottom < @band.rows) }
  claim if succeeds and result { @band.top == old @band.bottom < @band.bottom }

  if not @band.advance() {
    @input.finish()
    return false
  }

  @patch_count += @patcher.read(edit @input, edit @band)
  true
}

pub data Decoded { pixels: List<Rgb>, drawing: Drawing, patch_count: Int }

pub fn decode(bytes: [u8], width: Width, rows: u16, tolerance: u8) -> Decoded fails Damaged {
  require rows <= borders.max_rows
  claim never panics
  claim terminates
  claim if succeeds {
    result.pixels.size == width * rows and result.drawing.is_inside(width, rows)
  }

  var reader = Reader(bytes, width, rows, tolerance), pixels = List<u8>()
  while reader.advance() {
    invariant pixels.size == 3 * (reader.band.bottom * width)
    decreases rows - reader.band.bottom

    for y in reader.band.top..reader.band.bottom {
      invariant pixels.size == 3 * (y * width)

      pixels.extend(reader.band.row(y))
    }
  }

  Decoded {
    pixels: raster.to_rgb(pixels, :rgb),
    drawing: reader.drawing,
    patch_count: reader.patch_count,
  }
}

fn parse_fills(edit input: cursor.Cursor) -> List<Fill> {
  claim never panics
  claim if succeeds { 0 < result.size < 1 << 32 }

  var fills: List<Fill> = [paper]
  count = u32.of(input.varint_size() + 1) else fail Damaged {}
  for _ in 1..count { fills.push(fill.parse(edit input)) }
  fills
}
