// Decompresses a zlib stream (RFC 1950 and 1951) as it arrives. However much it expands, only a
// little more than is asked for is held.
import cursor
import cursor/low_bits { Reader }
import ./adler
import ./alphabet { Span }
import ./huffman { Length, Table }

pub type Problem = malformed | cut_short | wrong_checksum | runs_on

// No step reads this many bits. The longest is a block's header, with under 4,500. A step waits for
// them unless the input has ended, so it never has to stop halfway.
const step_bits = 8192

// Old output is dropped once there's this much, apart from what a match could reach.
const max_history = 8 * alphabet.max_distance

pub type Inflater {
  input: List<u8> = [],
  bits_read: Size = 0,
  has_all_input: Bool = false,
  stream: Stream = Stream {},
  sum: adler.Sum = adler.Sum.new(),
  output: List<u8> = [],
  taken: Size = 0,
} where taken <= output.size and bits_read <= 8 * input.size

pub fn Inflater.new() -> Inflater { Inflater {} }

pub fn Inflater.push(edit self, bytes: [u8]) {
  dropped = @bits_read / 8
  @bits_read %= 8
  @input.remove_range(0, dropped)
  @input.extend(bytes)
}

pub fn Inflater.end_input(edit self) { @has_all_input = true }

// The output that hasn't been skipped.
pub fn Inflater.buffered(self) -> [u8] { @output[@taken..] }

pub fn Inflater.skip(edit self, count: Size) {
  require count <= @buffered().size

  @taken += count
}

// True once the stream's checksum has been found right.
pub fn Inflater.has_ended(self) -> Bool { @stream.next is :end(_) }

// Decompresses until `wanted` bytes are buffered, the stream ends, or more input is needed.
pub fn Inflater.fill(edit self, wanted: Size) fails Problem {
  if @taken > max_history {
    dropped = @taken - alphabet.max_distance
    @taken = alphabet.max_distance
    @output.remove_range(0, dropped)
  }

  (start, goal) = (@output.size, @taken + wanted)
  margin = if @has_all_input { 0 } else { step_bits }
  var bits = low_bits.reader(@input)
  {
    bits.skip(@bits_read)
    while @output.size < goal and bits.remaining() >= margin and not @has_ended() {
      // Every step reads a bit, except the one that leaves a stored block.
      decreases (bits.remaining(), Int(@stream.next is :stored(_)))

      @stream.step(edit bits, @input, edit @output, goal, margin)
    }
  } catch cursor.Error(_) {
    fail Problem.cut_short
  }

  @bits_read = bits.position
  @sum = @sum.then(adler.Sum.of(@output[start..]))
  if @stream.next is :end(checksum) {
    if checksum != @sum.checksum() { fail Problem.wrong_checksum }
    if bits.remaining() > 0 { fail Problem.runs_on }
  }
}

// `window` is how far back the stream's header says that a match may be.
type Stream { next: Part = :header, window: Int = 0, is_last_block: Bool = false }

type Part = header | block | stored(left: u16) | coded(Codes) | trailer | end(checksum: u32)

data Codes { literals: Table, distances: Table }

fn Stream.step(
  edit self,
  edit bits: Reader,
  input: [u8],
  edit output: List<u8>,
  goal: Int,
  margin: Int,
) {
  after_block: Part = if @is_last_block { :trailer } else { :block }
  match @next {
    :header => (@window, @next) = (read_window(edit bits), :block)
    :block => {
      @is_last_block = bits.unsigned(1) == 1
      @next = read_block_header(edit bits)
    }
    :stored(0) => @next = after_block
    :stored(left) => {
      count = min(Int(left), max(bits.remaining() / 8, 1))
      bits.skip(8 * count)
      output.extend(input[..bits.position / 8].last_items(count))
      @next = :stored(left - u16(count))
    }
    :coded(codes) => if codes.decode(edit bits, edit output, @window, goal, margin) {
      @next = after_block
    }
    :trailer => {
      _ = bits.align()
      @next = :end(u32(bits.unsigned(32)).swap_bytes())
    }
    :end(_) => {}
  }
}

fn read_window(edit bits: Reader) -> Int {
  (method, window_bits, flags) = (bits.unsigned(4), bits.unsigned(4), bits.unsigned(8))
  needs_dictionary = (flags & 0x20) != 0
  is_checked = (4096 * window_bits + 256 * method + flags) % 31 == 0
  if method != 8 or window_bits > 7 or needs_dictionary or not is_checked { fail Problem.malformed }
  256 << window_bits
}

fn read_block_header(edit bits: Reader) -> Part {
  match bits.unsigned(2) {
    0 => {
      _ = bits.align()
      size = u16(bits.unsigned(16))
      if u16(bits.unsigned(16)) != ~size { fail Problem.malformed }
      :stored(size)
    }
    1 => :coded(fixed_codes)
    2 => :coded(read_codes(edit bits))
    else => fail Problem.malformed
  }
}

const fixed_codes = Codes {
  literals: Table.of(List.filled_by(288, fixed_length)) else panic("the code is complete"),
  distances: Table.of([u8(5); 32]) else panic("the code is complete"),
}

table fixed_length(symbol: Int) -> Length {
  144..=255 => 9
  256..=279 => 7
  else      => 8
}

fn read_codes(edit bits: Reader) -> Codes {
  literal_count = alphabet.first_length_symbol + bits.unsigned(5)
  distance_count = 1 + bits.unsigned(5)
  if literal_count > alphabet.literal_symbols or distance_count > alphabet.distance_symbols {
    fail Problem.malformed
  }

  var header_lengths: [Length; 19] = [0; 19]
  for symbol in alphabet.header_order[..4 + bits.unsigned(4)] {
    header_lengths[symbol] = u8(bits.unsigned(3))
  }

  header_code = Table.of(header_lengths) else fail Problem.malformed
  var lengths = List<Length>()
  while lengths.size < literal_count + distance_count {
    symbol = read_symbol(edit bits, header_code)
    if symbol < alphabet.repeat_symbol {
      lengths.push(u8(symbol))
    } else {
      repeated = if symbol == alphabet.repeat_symbol { lengths.last() } else { 0 }
      length = repeated else fail Problem.malformed
      lengths.grow_by(read_in_span(edit bits, alphabet.run_span(symbol)), length)
    }
  }

  if lengths.size > literal_count + distance_count or lengths[alphabet.end_of_block] == 0 {
    fail Problem.malformed
  }

  Codes {
    literals: Table.of(lengths[..literal_count]) else fail Problem.malformed,
    distances: Table.of(lengths[literal_count..]) else fail Problem.malformed,
  }
}

inline fn read_symbol(edit bits: Reader, code: Table) -> Int {
  entry = code.find(bits.peek())
  if entry.length == 0 { fail Problem.malformed }
  bits.skip(entry.length)
  entry.symbol
}

inline fn read_in_span(edit bits: Reader, span: Span) -> Int {
  span.base + bits.unsigned(span.extra_bits)
}

// Decodes at least one symbol. Returns true at the end of the block.
fn Codes.decode(
  self,
  edit bits: Reader,
  edit output: List<u8>,
  window: Int,
  goal: Int,
  margin: Int,
) -> Bool {
  claim if succeeds { bits.remaining() < (old bits).remaining() }

  loop {
    symbol = read_symbol(edit bits, @literals)
    if symbol == alphabet.end_of_block { return true }
    if symbol < alphabet.end_of_block {
      output.push(u8(symbol))
    } else {
      lengths = alphabet.lengths.get(symbol - alphabet.first_length_symbol)
      length = read_in_span(edit bits, lengths else fail Problem.malformed)
      distances = alphabet.distances.get(read_symbol(edit bits, @distances))
      distance = read_in_span(edit bits, distances else fail Problem.malformed)
      if distance > window or distance > output.size { fail Problem.malformed }
      repeat(edit output, distance, length)
    }

    if output.size >= goal or bits.remaining() < margin { return false }
  }
}

// A match may overlap itself, and then each copy doubles what the next can be made from.
inline fn repeat(edit output: List<u8>, distance: Size, length: Size) {
  require 1 <= distance <= output.size

  var to = output.size
  from = to - distance
  output.grow_by(length, output[from])
  while distance > 1 and to < output.size {
    count = min(to - from, output.size - to)
    output.copy_items(from, to, count)
    to += count
  }
}
