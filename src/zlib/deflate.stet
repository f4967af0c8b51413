// Compresses a zlib stream (RFC 1950 and 1951) in parts that don't refer to each other, so that
// each can be made on its own core. A stream is `head`, any number of parts, and `tail`.
import cursor/low_bits { Writer }
import ./adler
import ./alphabet { Span }
import ./huffman { Length, Word }
import ./matches

pub const head: [u8; 2] = [0x78, 0x9c]

// An empty last block, and the checksum of what all the parts held.
pub fn tail(sum: adler.Sum) -> List<u8> { concat([[3, 0], sum.checksum().be_bytes()]) }

// A block gets codes of its own, so they can follow a picture's changes.
const block_symbols = 16_384

// A symbol of any alphabet, and the number that follows it.
data Coded { symbol: u16, extra: u16 = 0, extra_bits: u8 = 0 }

inline fn in_span(symbol: Int, span: Span, value: Int) -> Coded {
  Coded { symbol: u16(symbol), extra: u16(value - span.base), extra_bits: span.extra_bits }
}

// The symbols from `first` on stand for these spans.
inline fn among(spans: [Span], first: Int, value: u16) -> Coded {
  index = spans.partition_point(span => span.base <= value) - 1
  in_span(first + index, spans[index], value)
}

// Ends on a whole byte, with all of `bytes` readable.
pub fn part(bytes: [u8]) -> List<u8> {
  var out = Writer.new(), block = List<Coded>()
  matches.each_token(bytes, (token, at) => {
    if block.size >= block_symbols { write_block(edit out, block.take()) }
    if token.distance == 0 {
      block.push(Coded { symbol: bytes[at] })
    } else {
      block.push(among(alphabet.lengths, alphabet.first_length_symbol, token.length))
      block.push(among(alphabet.distances, alphabet.literal_symbols, token.distance))
    }
  })

  write_block(edit out, block)

  // An empty stored block.
  out.put(0, 3)
  out.finish() + [0, 0, 0xff, 0xff]
}

// The distances' symbols are numbered after the literals', as they are in the block's header.
fn write_block(edit out: Writer, take block: List<Coded>) {
  block.push(Coded { symbol: alphabet.end_of_block })
  counts = counts_in(block, alphabet.literal_symbols + alphabet.distance_symbols)
  literals = huffman.lengths_for(counts[..alphabet.literal_symbols], 15)
  distances = huffman.lengths_for(counts[alphabet.literal_symbols..], 15)
  header = runs_in(literals + distances)
  header_lengths = huffman.lengths_for(counts_in(header, alphabet.header_order.size), 7)

  // It isn't the last block, it has its own codes, and each alphabet is given in full.
  out.put(0, 1)
  out.put(2, 2)
  out.put(literals.size - alphabet.first_length_symbol, 5)
  out.put(distances.size - 1, 5)
  out.put(header_lengths.size - 4, 4)
  for symbol in alphabet.header_order { out.put(header_lengths[symbol], 3) }
  write_symbols(edit out, header, huffman.words(header_lengths))
  write_symbols(edit out, block, huffman.words(literals) + huffman.words(distances))
}

fn counts_in(symbols: [Coded], alphabet_size: Int) -> List<Int> {
  var counts = List.filled(alphabet_size, 0)
  for coded in symbols { counts[coded.symbol] += 1 }
  counts
}

fn write_symbols(edit out: Writer, symbols: [Coded], words: [Word]) {
  for coded in symbols {
    word = words[coded.symbol]
    out.put(word.bits + (Int(coded.extra) << word.length), word.length + coded.extra_bits)
  }
}

// Spells the lengths in the header's alphabet. Only runs of zeros are worth shortening.
fn runs_in(lengths: [Length]) -> List<Coded> {
  var symbols = List<Coded>(), at = 0
  while at < lengths.size {
    ahead = lengths[at..].first_items(138)
    zeros = ahead.find_where(length => length != 0) else ahead.size
    if zeros < 3 {
      symbols.push(Coded { symbol: lengths[at] })
      at += 1
    } else {
      symbol = if zeros < 11 { 17 } else { 18 }
      symbols.push(in_span(symbol, alphabet.run_span(symbol), zeros))
      at += zeros
    }
  }

  symbols
}
