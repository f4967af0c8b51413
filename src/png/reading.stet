// Reads a PNG a few rows at a time, from a file or a pipe. The claims say that no bytes can crash
// any step of that, or keep it busy forever.
import io
import ../raster { Header }
import ../zlib/inflate { Inflater }
import ./chunks { Splitter }
import ./filters { Filter }
import ./format { Format }
import ./problem { Problem }

// The rest of the signature is there to show damage, which is then reported as a PNG's.
pub fn is_png(start: [u8]) -> Bool { start.starts_with(chunks.signature[..4]) }

// Reads as far as the pixels.
pub fn open(edit input: io.Reader) -> Decoder {
  var preamble = Preamble {}
  while not preamble.is_whole { feed(edit input, bytes => preamble.read(bytes)) }
  preamble.decoder()
}

// Once the last row has been read, the rest of the file is checked before any are returned.
pub fn Decoder.read_rows(edit self, edit input: io.Reader, rows: Int, is_last: Bool) -> List<u8> {
  var pixels = List<u8>()
  pixels.reserve(rows * @header().width * @header().layout.channels)
  for _ in 0..rows {
    while not @add_row(edit pixels) { feed(edit input, bytes => @read(bytes)) }
  }

  while is_last and (not @has_ended() or input.fill(1) > 0) {
    feed(edit input, bytes => @read(bytes))
  }

  pixels
}

// `read` uses at least one byte or fails, so the loops above end when the input does.
fn feed(edit input: io.Reader, read: fn([u8]) -> Int fails Problem) {
  _ = input.fill(chunks.lookahead)
  input.skip(read(input.buffered()))
}

// The chunks that come before the pixels.
type Preamble {
  splitter: Splitter = Splitter.new(),
  fields: List<u8> = [],
  palette: List<u8>? = none,
  transparency: List<u8>? = none,
  is_whole: Bool = false,
}

fn Preamble.read(edit self, bytes: [u8]) -> Int fails Problem {
  claim never panics
  claim terminates
  claim if succeeds { 0 < result <= bytes.size }

  (event, count) = @splitter.read(bytes)
  match take event {
    :ended(:header, fields) => @fields = fields
    :ended(:palette, colors) => @palette = colors
    :ended(:transparency, alphas) => @transparency = alphas
    :began(:pixels) => @is_whole = true
    else => {}
  }

  count
}

fn Preamble.decoder(take self) -> Decoder fails Problem {
  claim never panics
  claim terminates

  format = Format.of(@fields, @palette, @transparency)
  blank = List.filled(format.row_size(), u8(0))
  Decoder { format, splitter: take @splitter, inflater: Inflater.new(), row: blank, above: blank }
}

pub type Decoder {
  format: Format,
  splitter: Splitter,
  inflater: Inflater,
  row: List<u8>,
  above: List<u8>,
}
  claim @row.size == @format.row_size() and @above.size == @row.size

pub fn Decoder.header(self) -> Header { @format.header }

fn Decoder.read(edit self, bytes: [u8]) -> Int fails Problem {
  claim never panics
  claim terminates
  claim if succeeds { 0 < result <= bytes.size }

  (event, count) = @splitter.read(bytes)
  if event is :pixels { @inflater.push(bytes[..count]) }
  if event is :began(kind) and kind is not :pixels { @inflater.end_input() }
  count
}

// Returns false if more has to be read first.
fn Decoder.add_row(edit self, edit pixels: List<u8>) -> Bool fails Problem {
  claim never panics
  claim terminates

  size = 1 + @row.size
  fill(edit @inflater, size)
  bytes = @inflater.buffered()
  if bytes.size < size {
    if @inflater.has_ended() { fail :too_few_pixels }
    return false
  }

  filter = Filter.all.get(bytes[0]) else fail :bad_pixels
  @row.copy_from(bytes[1..size])
  @inflater.skip(size)
  filter.undo(edit @row, @above, @format.step)
  @format.expand(@row, edit pixels)
  swap(edit @row, edit @above)
  true
}

// For after the last row. Returns false if more has to be read.
fn Decoder.has_ended(edit self) -> Bool fails Problem {
  claim never panics
  claim terminates

  fill(edit @inflater, 1)
  if not @inflater.buffered().is_empty() { fail :too_many_pixels }
  @inflater.has_ended() and @splitter.has_ended()
}

fn fill(edit inflater: Inflater, wanted: Size) fails Problem {
  inflater.fill(wanted) catch problem {
    fail match problem {
      :malformed | :runs_on => Problem.bad_pixels
      :cut_short => Problem.cut_short
      :wrong_checksum => Problem.wrong_checksum
    }
  }
}
