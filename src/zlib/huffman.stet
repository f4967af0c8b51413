// The prefix codes of DEFLATE (RFC 1951), which are given by just the length of each symbol's code.
// Shorter codes come first, and those of one length are in their symbols' order.

// A symbol whose length is 0 has no code.
pub type Length = u8 where it <= 15

pub const max_symbols = 288

pub data Entry { symbol: u16, length: Length }

// Has an entry for each value of the next few bits, which are enough for the longest code.
pub type Table { entries: List<Entry> } where entries.size > 0

// Returns none if the lengths ask for too many codes, or leave some unused. The format does allow a
// lone code of one bit, or none at all.
pub fn Table.of(lengths: [Length]) -> Table? {
  require lengths.size <= max_symbols

  longest = lengths.max() else 0
  var entries: List<Entry> = [Entry { symbol: 0, length: 0 }], code = 0
  for length in 1..=longest {
    invariant 0 <= code <= entries.size and entries.size == 1 << (length - 1)

    entries.extend(copy entries)
    code *= 2
    for symbol, its_length in lengths {
      if its_length != length { continue }
      if code == entries.size { return none }
      entries[as_sent(u16(code), length)] = Entry { symbol: u16(symbol), length }
      code += 1
    }
  }

  if code < entries.size and longest > 1 { none } else { Table { entries } }
}

// A code is sent from its highest bit, though a byte is filled from its lowest.
fn as_sent(code: u16, length: Length) -> Int {
  require length > 0
  claim 0 <= result < 1 << length

  Int(code.reverse_bits()) >> (16 - length)
}

// The entry for the code that these bits begin with. Its length is 0 if there's no such code.
pub inline fn Table.find(self, bits: u64) -> Entry { @entries[Int(bits & u64(@entries.size - 1))] }
