// Encodes a whole episode, a few strips at a time.
import io
import ./container { Header }
import ./failures { BadInput }
import ./pipeline
import ./stack { Band, OpenLayer, Stack }
import ./strip { Rows }

fn header_for(colors: Stack, ink: Stack, strip_rows: Rows, tolerance: u8) -> Header {
  (width, height) = (colors.width, colors.height)
  if ink.width != width or ink.height != height {
    reason = "the ink is {ink.width}x{ink.height}, but the colors are {width}x{height}"
    fail BadInput { file: ink.name, reason }
  }

  if ink.first_opaque() is some(file) {
    fail BadInput { file, reason: "the ink has no alpha channel, so it would hide every color" }
  }

  Header { width, height, strip_rows, tolerance }
}

// The two layers, which have been read as far as strip `number`.
type Layers { header: Header, colors: Stack, ink: Stack, number: Int = 0 }

data RawStrip { number: Int, colors: List<Band>, ink: List<Band> }

Layers is pipeline.Strips {
  fn next(edit self) -> RawStrip? fails BadInput | io.Error {
    if @number == @header.strip_count() {
      @colors.finish()
      @ink.finish()
      return none
    }

    (number, rows) = (@number, @header.format_of(@number).rows)
    @number += 1
    (colors, ink) = (@colors.next_rows(rows), @ink.next_rows(rows))

    // This comes before the last strip is coded, so that a whole file is never printed.
    if @ink.is_solid_ink and @number == @header.strip_count() {
      reason = "the ink is solid everywhere, so it would hide every color"
      fail BadInput { file: @ink.name, reason }
    }

    RawStrip { number, colors, ink }
  }

  fn next_row(self) -> Int { @number * @header.strip_rows }

  fn is_ready(self) -> Bool { true }
}

// Each thread reads all of its strips into the same lists.
data Buffers { colors: List<u8> = [], ink: List<u8> = [] }

locked port Desk = pipeline.Desk<Layers, RawStrip>

pub fn write(
  take colors: OpenLayer,
  take ink: OpenLayer,
  strip_rows: Rows,
  tolerance: u8,
  out: Path?,
) {
  header = header_for(colors.stack, ink.stack, strip_rows, tolerance)

  // Some strips take ten times as long as others, so the cores need room to get ahead. That costs
  // little, unless the strips have to be held while they wait.
  plan = pipeline.Plan {
    header,
    jobs_per_core: if colors.stack.can_seek() and ink.stack.can_seek() { 8 } else { 2 },
  }

  layers = Layers { header, colors: take colors.stack, ink: take ink.stack }
  with Desk = pipeline.Desk<Layers, RawStrip>.new(layers) {
    pipeline.write(
      Desk,
      plan,
      :file(out, :plain(header.bytes())),
      Buffers {},
      (take raw, edit buffers, edit bytes) => {
        colors.loader.load(take raw.colors, edit buffers.colors)
        ink.loader.load(take raw.ink, edit buffers.ink)
        coded = strip.encode(edit buffers.colors, buffers.ink, header.format_of(raw.number))
        bytes.extend(container.frame(header, u32(raw.number), coded))
      },
    )
  }
}
