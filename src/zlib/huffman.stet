// The prefix codes of DEFLATE (RFC 1951), which are given by just the length of each symbol's code.
// Shorter codes come first, and those of one length are in their symbols' order.

// A symbol whose length is 0 has no code.
pub type Length = u8 where it <= 15

pub const max_symbols = 288

pub data Entry { symbol: u16, length: Length }

// Has an entry for each value of the next few bits, which are enough for the longest code.
pub type Table { entries: List<Entry> } where entries.size > 0

// Returns none if the lengths ask for too many codes, or leave some unused. The format does allow a
// lone code of one bit, or none at all.
pub fn Table.of(lengths: [Length]) -> Table? {
  require lengths.size <= max_symbols

  longest = lengths.max() else 0
  var entries: List<Entry> = [Entry { symbol: 0, length: 0 }], code = 0
  for length in 1..=longest {
    invariant 0 <= code <= entries.size and entries.size == 1 << (length - 1)

    entries.extend(copy entries)
    code *= 2
    for symbol, its_length in lengths {
      if its_length != length { continue }
      if code == entries.size { return none }
      entries[as_sent(u16(code), length)] = Entry { symbol: u16(symbol), length }
      code += 1
    }
  }

  if code < entries.size and longest > 1 { none } else { Table { entries } }
}

// A code is sent from its highest bit, though a byte is filled from its lowest.
fn as_sent(code: u16, length: Length) -> Int {
  require length > 0
  claim 0 <= result < 1 << length

  Int(code.reverse_bits()) >> (16 - length)
}

// The entry for the code that these bits begin with. Its length is 0 if there's no such code.
pub inline fn Table.find(self, bits: u64) -> Entry { @entries[Int(bits & u64(@entries.size - 1))] }

// A code as it's sent.
pub data Word { bits: u16, length: Length }

// Each symbol's code.
pub fn words(lengths: [Length]) -> List<Word> {
  var all = List.filled(lengths.size, Word { bits: 0, length: 0 }), code = 0
  for length in 1..=(lengths.max() else 0) {
    code *= 2
    for symbol, its_length in lengths {
      if its_length != length { continue }
      all[symbol] = Word { bits: u16(as_sent(u16(code), length)), length }
      code += 1
    }
  }

  all
}

// Returns the lengths of a complete code for symbols that are used this often. At least two get a
// code, since some readers refuse a lone one.
pub fn lengths_for(counts: [Int], longest: Length) -> List<Length> {
  require 2 <= counts.size <= 1 << longest

  var weights = copy counts
  for symbol in 0..2 {
    if weights.count(weight => weight > 0) < 2 { weights[symbol] = max(weights[symbol], 1) }
  }

  // Evening the weights out makes the tree shallower, and costs next to nothing in size.
  loop {
    depths = tree_depths(weights)
    if depths.all(depth => depth <= longest) { return depths.map(depth => u8(depth)) }
    for edit weight in weights { weight = weight.ceil_div(2) }
  }
}

// Huffman's algorithm, which keeps joining the two lightest nodes. The leaves are sorted, and the
// joined nodes are made in order of weight, so the lightest is at the front of one or the other.
fn tree_depths(weights: [Int]) -> List<Int> {
  var symbols = List.filled_by(weights.size, symbol => symbol)
  symbols.retain(symbol => weights[symbol] > 0)
  symbols.sort_by(symbol => weights[symbol])
  var nodes = symbols.map(symbol => weights[symbol]), next_leaf = 0, next_joined = symbols.size
  var parents = List.filled(2 * symbols.size - 2, 0)
  while nodes.size <= parents.size {
    var weight = 0
    for _ in 0..2 {
      is_leaf = next_leaf < symbols.size
        and (next_joined == nodes.size or nodes[next_leaf] <= nodes[next_joined])
      edit next = if is_leaf { next_leaf } else { next_joined }
      weight += nodes[next]
      parents[next] = nodes.size
      next += 1
    }

    nodes.push(weight)
  }

  var node_depths = List.filled(nodes.size, 0), depths = List.filled(weights.size, 0)
  for node, parent in reverse parents { node_depths[node] = node_depths[parent] + 1 }
  for leaf, symbol in symbols { depths[symbol] = node_depths[leaf] }
  depths
}
