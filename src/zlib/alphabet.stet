// What the symbols of DEFLATE stand for (RFC 1951, 3.2.5). A block has one alphabet for literal
// bytes, its own end and the lengths of matches, and a second for how far back a match is.

pub const end_of_block = 256
pub const first_length_symbol = 257
pub const literal_symbols = 286
pub const distance_symbols = 30

pub const max_match = 258
pub const max_distance = 32_768

// A symbol stands for `base`, plus a number that follows it in `extra_bits` bits.
pub data Span { base: Base, extra_bits: ExtraBits }

type Base = u16 where it >= 1
type ExtraBits = u8 where it <= 13

pub const lengths: List<Span> = spans(28, 3, 4) + [Span { base: max_match, extra_bits: 0 }]
pub const distances: List<Span> = spans(distance_symbols, 1, 2)

// The first two groups of symbols have no extra bits, and each later group has one more.
fn spans(count: Int, first: Int, group: Int) -> List<Span> {
  var all = List<Span>(), base = first
  for symbol in 0..count {
    extra_bits = max(symbol / group - 1, 0)
    all.push(Span { base: u16(base), extra_bits: u8(extra_bits) })
    base += 1 << extra_bits
  }

  all
}

// A block's header gives its codes' lengths in a third alphabet, whose own lengths come in this
// order.
pub const header_order: [u8; 19] = [
  16, 17, 18, 0, 8, 7, 9, 6, 10, 5, 11, 4, 12, 3, 13, 2, 14, 1, 15,
]

// Its symbols up to 15 are lengths. The others stand for a run of them.
pub const repeat_symbol = 16

pub table run_span(symbol: Int) -> Span {
  16   => Span { base: 3, extra_bits: 2 }   // of the last length
  17   => Span { base: 3, extra_bits: 3 }   // of zeros
  else => Span { base: 11, extra_bits: 7 }  // of zeros
}
