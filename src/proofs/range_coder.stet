// The range coder with exact arithmetic, which is what both of its halves are proved against.
//
// The bytes are the digits of a number, and each bit that's coded narrows the interval that it's
// in. The encoder claims to reach the interval that the `put_` functions here give. The decoder
// claims that if its bytes are in that interval, it returns the value that was put, and reaches it
// too.
part of range_coder

// The bounds on the number that the first `size` bytes make.
pub spec data Interval { low: Int, range: Int, size: Int }
  where min_range <= range < 1 << 32 and size >= 0

pub spec fn opening() -> Interval { Interval { low: 0, range: 0xffff_ffff, size: 4 } }

pub spec fn Interval.holds(self, bytes: [u8]) -> Bool {
  opaque
  @size <= bytes.size and @low <= big_endian(bytes[..@size]) < @low + @range
}

pub spec fn Interval.is_within(self, outer: Interval) -> Bool {
  every bytes: [u8] {
    if @holds(bytes) { outer.holds(bytes) }
  }
}

// ## A bit

// Neither side of a split is smaller than this.
const least_part = 1 << 13

spec fn Interval.can_split(self, split: Int) -> Bool { least_part <= split <= @range - least_part }

spec fn scaled(low: Int, range: Int, size: Int) -> Interval {
  require least_part <= range < 1 << 32, size >= 0

  if range >= min_range {
    Interval { low, range, size }
  } else if 256 * range >= min_range {
    Interval { low: 256 * low, range: 256 * range, size: size + 1 }
  } else {
    Interval { low: 65_536 * low, range: 65_536 * range, size: size + 2 }
  }
}

// A 0 takes the part below the split, and a 1 takes the rest.
spec fn Interval.side(self, split: Int, bit: Bool) -> Interval {
  require @can_split(split)
  claim result.is_within(self) by {
    prove every bytes: [u8] {
      if result.holds(bytes) { @holds(bytes) }
    } by {
      if bit {
        scaling_nests(@low + split, @range - split, @size, bytes)
      } else {
        scaling_nests(@low, split, @size, bytes)
      }
    }
  }

  if bit { scaled(@low + split, @range - split, @size) } else { scaled(@low, split, @size) }
}

proof fn scaling_nests(low: Int, range: Int, size: Int, bytes: [u8]) {
  require least_part <= range < 1 << 32, size >= 0
  claim if scaled(low, range, size).holds(bytes) {
    scaled(low, range, size).size <= bytes.size and low <= big_endian(bytes[..size]) < low + range
  }
}

spec fn rate_after(seen: Int) -> Int {
  require 0 <= seen <= memory
  claim 0 < result <= 32_768

  131_072 / (2 * seen + 4)
}

proof fn the_table_is_right(seen: Int) {
  require 0 <= seen <= memory
  claim lessons[seen].rate == rate_after(seen)
  claim lessons[seen].count == if seen < memory { 65_536 } else { 0 }
}

pub spec fn Odds.learned(self, bit: Bool) -> Odds {
  opaque
  (chance, seen) = (@packed % 65_536, @packed / 65_536)
  next = if bit {
    chance - (chance - 32) * rate_after(seen) / 65_536
  } else {
    chance + (65_504 - chance) * rate_after(seen) / 65_536
  }

  Odds { packed: u32(65_536 * min(seen + 1, memory) + next) }
}

spec fn Odds.split(self, range: Int) -> Int { range / 65_536 * (@packed % 65_536) }

proof fn odds_can_split(at: Interval, odds: Odds) { claim at.can_split(odds.split(at.range)) }

pub spec fn put_bit(at: Interval, odds: Odds, bit: Bool) -> (Interval, Odds) {
  opaque

  claim result.0.is_within(at) and result.1 == odds.learned(bit)

  proof odds_can_split(at, odds)

  (at.side(odds.split(at.range), bit), odds.learned(bit))
}

proof fn bit_is_a_split(at: Interval, odds: Odds, bit: Bool) {
  claim at.can_split(odds.split(at.range))
    and put_bit(at, odds, bit).0 == at.side(odds.split(at.range), bit)
}

// No bytes are in both sides.
pub proof fn bits_differ(at: Interval, odds: Odds, bytes: [u8]) {
  claim not (put_bit(at, odds, true).0.holds(bytes) and put_bit(at, odds, false).0.holds(bytes))

  split = odds.split(at.range)
  scaling_nests(at.low + split, at.range - split, at.size, bytes)
  scaling_nests(at.low, split, at.size, bytes)
}

proof fn offset_picks_the_side(input: Decoder, split: Int) {
  spec at = input.interval()

  require at.can_split(split)

  claim if at.side(split, true).holds(input.bytes) {
    input.offset >= split and at.side(split, true).size <= input.bytes.size
  }

  claim if at.side(split, false).holds(input.bytes) {
    input.offset < split and at.side(split, false).size <= input.bytes.size
  }
}

// ## A run of 1s

// Each is followed by another with the `settled` odds, if there are any.
pub spec fn put_ones(at: Interval, odds: Odds, settled: Odds?, count: Int) -> (Interval, Odds) {
  if count <= 0 { return (at, odds) }
  before = put_ones(at, odds, settled, count - 1)
  next = put_bit(before.0, before.1, true)
  if settled is some(second) { (put_bit(next.0, second, true).0, next.1) } else { next }
}

spec fn Interval.top_part(self, range: Int) -> Interval {
  require min_range <= range <= @range

  Interval { low: @low + @range - range, range, size: @size }
}

proof fn a_one_takes_the_top(start: Interval, left: Int, odds: Odds) {
  require left <= start.range, min_range <= left - odds.split(left) <= left
  claim put_bit(start.top_part(left), odds, true).0 == start.top_part(left - odds.split(left))
}

// ## The encoder's carry

spec fn whole_low(bytes: [u8], low: Int) -> Int { (big_endian(bytes) << 32) + low }

// A carry is at most 1, and never runs off the front of the bytes.
spec fn can_carry(bytes: [u8], low: Int, range: Int) -> Bool {
  low + range <= 1 << 33 and whole_low(bytes, low) + range <= pow256(bytes.size) << 32
}

proof fn all_full(bytes: [u8]) {
  require every byte in bytes { byte == 255 }
  claim big_endian(bytes) + 1 == pow256(bytes.size)

  if bytes.size > 0 { all_full(bytes[..bytes.size - 1]) }
}

proof fn carried_into(before: [u8], after: [u8], at: Int) {
  require 0 <= at < before.size, after.size == before.size
  require after[..at] == before[..at], after[at] == before[at] + 1
  require every later in at + 1..before.size { after[later] == 0 and before[later] == 255 }
  claim big_endian(after) == big_endian(before) + 1

  last = before.size - 1
  if at < last { carried_into(before[..last], after[..last], at) }
}

// ## A number

// How many bits there are after the leading 1 of `number + 1`.
spec fn width_of(number: u32) -> BitWidth {
  opaque

  claim (Int(number) + 1) >> result == 1

  (u64(number) + 1).bit_width() - 1
}

// That leading 1, and the `count` bits after it.
spec fn top_digits(number: u32, count: Int) -> Int {
  require 0 <= count <= width_of(number)

  (Int(number) + 1) >> (width_of(number) - count)
}

proof fn bit_of(code: Int, place: Int) {
  require 0 <= code <= 1 << 32, 0 <= place < max_width
  claim code >> place == 2 * (code >> (place + 1)) + ((code >> place) & 1)
  claim (code >> place) & 1 == (code >> place) % 2
}

spec fn put_wider(
  at: Interval,
  odds: NumberOdds,
  width: BitWidth,
  bit: Bool,
) -> (Interval, NumberOdds) {
  var next = odds
  put = put_bit(at, odds.wider[width], bit)
  next.wider[width] = put.1
  (put.0, next)
}

spec fn put_unary(at: Interval, odds: NumberOdds, count: BitWidth) -> (Interval, NumberOdds) {
  claim result.0.is_within(at)

  if count == 0 { return (at, odds) }
  before = put_unary(at, odds, count - 1)
  put_wider(before.0, before.1, count - 1, true)
}

proof fn unary_nests(at: Interval, odds: NumberOdds, fewer: Int, count: BitWidth, bytes: [u8]) {
  decreases count
  claim if 0 <= fewer <= count and put_unary(at, odds, count).0.holds(bytes) {
    put_unary(at, odds, fewer).0.holds(bytes)
  }

  if 0 <= fewer < count { unary_nests(at, odds, fewer, count - 1, bytes) }
}

spec fn put_width(at: Interval, odds: NumberOdds, width: BitWidth) -> (Interval, NumberOdds) {
  claim result.0.is_within(at)

  before = put_unary(at, odds, width)
  put_wider(before.0, before.1, width, false)
}

// The first `count` bits after the leading 1.
spec fn put_digits(
  at: Interval,
  odds: NumberOdds,
  number: u32,
  count: Int,
) -> (Interval, NumberOdds) {
  require 0 <= count <= width_of(number)
  claim result.0.is_within(at)

  if count == 0 { return (at, odds) }
  before = put_digits(at, odds, number, count - 1)
  bit = top_digits(number, count) % 2 == 1
  if count > 2 { return (before.0.side(before.0.range / 2, bit), before.1) }

  context = if count == 1 { 1 } else { 2 + top_digits(number, 1) % 2 }
  var next = before.1
  put = put_bit(before.0, next.leading[width_of(number)][context], bit)
  next.leading[width_of(number)][context] = put.1
  (put.0, next)
}

spec fn has_digits(
  bytes: [u8],
  at: Interval,
  odds: NumberOdds,
  number: u32,
  width: BitWidth,
) -> Bool {
  width_of(number) == width and put_digits(at, odds, number, width).0.holds(bytes)
}

proof fn digits_nest(
  at: Interval,
  odds: NumberOdds,
  number: u32,
  fewer: Int,
  count: Int,
  bytes: [u8],
) {
  require 0 <= fewer <= count <= width_of(number),
    put_digits(at, odds, number, count).0.holds(bytes)
  decreases count
  claim put_digits(at, odds, number, fewer).0.holds(bytes)

  if fewer < count { digits_nest(at, odds, number, fewer, count - 1, bytes) }
}

proof fn next_digit(bytes: [u8], at: Interval, odds: NumberOdds, width: BitWidth, done: Int) {
  require 0 <= done < width
  claim every number: u32 {
    if has_digits(bytes, at, odds, number, width) {
      put_digits(at, odds, number, done + 1).0.holds(bytes)
        and top_digits(number, done + 1)
          == 2 * top_digits(number, done) + top_digits(number, done + 1) % 2
    }
  } by {
    digits_nest(at, odds, number, done + 1, width, bytes)
  }
}

pub spec fn put_number(at: Interval, odds: NumberOdds, number: u32) -> (Interval, NumberOdds) {
  claim result.0.is_within(at)

  before = put_width(at, odds, width_of(number))
  put_digits(before.0, before.1, number, width_of(number))
}

pub spec fn put_signed(at: Interval, odds: NumberOdds, number: Signed) -> (Interval, NumberOdds) {
  opaque

  claim result.0.is_within(at)

  before = put_number(at, odds, u32(number.abs()))
  if number == 0 { return before }
  var next = before.1
  put = put_bit(before.0, next.sign, number < 0)
  next.sign = put.1
  (put.0, next)
}
