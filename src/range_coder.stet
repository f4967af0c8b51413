// An adaptive binary range coder. Each bit is coded with `Odds` that learn from the bits before it,
// so a bit that's easy to guess takes a small fraction of a bit in the output.

part proofs/range_coder

// What every part of the decoder fails with when its bytes can't have come from the encoder.
pub data Damaged {}

const memory = 90

// Every strip starts with nothing learned, so the first bits count for a lot. After `memory` bits,
// each counts the same, and old ones fade. `count` is what a bit adds to the odds' `packed`.
data Lesson { rate: u32, count: u32 }

const lessons: [Lesson; 256] = lesson_table()

fn lesson_table() -> [Lesson; 256] {
  var all = [Lesson { rate: 0, count: 0 }; 256]
  for seen in 0..=memory {
    all[seen] = Lesson { rate: u32(131_072 / (2 * seen + 4)), count: u32(Int(seen < memory) << 16) }
  }

  all
}

// The low 16 bits are the chance of a 0, out of 65,536. It stays from 32 to 65,504, so that either
// bit can be coded. The next 8 count the bits that have been seen, up to `memory`.
pub type Odds { packed: u32 = 32_768 }
  claim 32 <= @packed % 65_536 <= 65_504 and @packed / 65_536 <= memory

pub fn Odds.new() -> Odds { Odds {} }

inline fn Odds.of_zero(self) -> u32 { @packed & 0xffff }

pub inline fn Odds.expects_one(self) -> Bool { @of_zero() < 32_768 }

inline fn Odds.lesson(self) -> Lesson {
  claim result.rate == rate_after(@packed / 65_536)
  claim result.count == if @packed / 65_536 < memory { 65_536 } else { 0 }

  proof the_table_is_right(@packed / 65_536)
  lessons[(@packed >> 16) & 0xff]
}

inline fn Odds.learn_one(edit self) {
  claim self == (old self).learned(true)

  lesson = @lesson()
  @packed = @packed +% lesson.count -% (((@of_zero() -% 32) *% lesson.rate) >> 16)
}

inline fn Odds.learn_zero(edit self) {
  claim self == (old self).learned(false)

  lesson = @lesson()
  @packed = @packed +% lesson.count +% (((65_504 -% @of_zero()) *% lesson.rate) >> 16)
}

// Does either, for a bit that's too hard to guess to branch on. `ones` is -1 for a 1, and 0 for
// a 0.
inline fn Odds.learn(edit self, ones: Ones) {
  claim self == (old self).learned(ones != 0)

  lesson = @lesson()
  goal = 65_504 + ones * 65_472
  change = ((goal - @of_zero()) * lesson.rate - ones * 65_535) >> 16
  @packed = @packed +% lesson.count +% u32.wrap(change)
}

// Once odds have seen `memory` bits, they learn at this rate.
const last_rate: u32 = 131_072 / (2 * memory + 4)

inline fn Odds.is_mature(self) -> Bool { @packed >> 16 == memory }

inline fn Odds.learn_mature_one(edit self) {
  proved require @is_mature()
  claim self == (old self).learned(true) and @is_mature()

  @packed = @packed -% (((@of_zero() -% 32) *% last_rate) >> 16)
}

// Whether they're so sure of a 1 that another would teach them nothing.
pub inline fn Odds.is_settled(self) -> Bool {
  claim if result { @learned(true) == self }

  @is_mature() & ((@of_zero() -% 32) *% last_rate < 1 << 16)
}

// What's left of a range after a 1.
inline fn Odds.after_one(self, range: u32) -> u32 {
  claim result == range - @split(range) and result <= range

  range -% (range >> 16) * @of_zero()
}

// Codes a run of 1s with the odds in a register, and returns its length. Each is followed by
// another with the `settled` odds, if there are any. The run goes on for up to `most`, while
// `is_next` allows it and the range stays at least `least`.
inline fn run_of_ones(
  start: ProofOnly<Interval>,
  edit range: u32,
  least: u32,
  edit odds: Odds,
  settled: Odds?,
  most: Size,
  is_next: fn(Int) -> Bool,
) -> Int {
  proved require start.range == range and least >= min_range
  claim 0 <= result <= most and range <= old range and (range == old range or range >= least)
  claim put_ones(start, old odds, settled, result) == (start.top_part(range), odds)
  claim every k in 0..result { is_next(k) }
  claim if result > 0 and settled is some(second) { second.learned(true) == second }

  if not odds.is_mature() or (settled is some(second) and not second.is_settled()) { return 0 }
  var first = odds, left = range, count = 0
  while count < most {
    invariant 0 <= count <= most and left <= range and (left == range or left >= least)
    invariant first.is_mature()
      and put_ones(start, odds, settled, count) == (start.top_part(left), first)
    invariant every k in 0..count { is_next(k) }

    rest = if settled is some(second) {
      second.after_one(first.after_one(left))
    } else {
      first.after_one(left)
    }

    if rest < least or not is_next(count) { break }
    proof a_one_takes_the_top(start, left, first)
    proof if settled is some(second) { a_one_takes_the_top(start, first.after_one(left), second) }
    left = rest
    first.learn_mature_one()
    count += 1
  }

  (odds, range) = (first, left)
  count
}

type Ones = Int where -1 <= it <= 0

// Chooses without a branch.
inline fn pick(ones: Ones, if_zero: u32, if_one: u32) -> u32 {
  claim result == if ones == 0 { if_zero } else { if_one }

  if_zero ^ ((if_zero ^ if_one) & u32.wrap(ones))
}

const max_width = 32
type BitWidth = Int where 0 <= it <= max_width
pub type Signed = Int where -(1 << max_width) < it < 1 << max_width

// A number n is coded as the count of bits in n + 1, in unary, and then those bits (Exp-Golomb).
// The count and the two bits after the leading 1 are learned, and the others are even odds.
pub type NumberOdds {
  wider: [Odds; max_width + 1],
  leading: [[Odds; 4]; max_width + 1],
  sign: Odds,
}

pub fn NumberOdds.new() -> NumberOdds {
  NumberOdds { wider: [Odds(); max_width + 1], leading: [[Odds(); 4]; max_width + 1], sign: Odds() }
}

// A byte is shifted out whenever the range gets smaller than this.
const min_range: u32 = 1 << 24

pub type Encoder { bytes: List<u8> = [], low: u64 = 0, range: u32 = 0xffff_ffff }
  claim @range >= min_range and can_carry(@bytes, @low, @range)

pub spec fn Encoder.interval(self) -> Interval {
  Interval { low: whole_low(@bytes, @low), range: @range, size: @bytes.size + 4 }
}

pub fn Encoder.new() -> Encoder {
  claim result.interval() == opening()

  Encoder {}
}

// For a bit that the caller branches on anyway.
pub inline fn Encoder.bit(edit self, edit odds: Odds, bit: Bool) {
  claim (@interval(), odds) == put_bit((old self).interval(), old odds, bit)

  split = (@range >> 16) * odds.of_zero()
  if bit {
    @narrow(split, -1)
    odds.learn_one()
  } else {
    @narrow(split, 0)
    odds.learn_zero()
  }
}

// Writes some or all of a run, as `run_of_ones` describes. The caller has to write any that's left.
pub inline fn Encoder.ones(
  edit self,
  edit odds: Odds,
  settled: Odds?,
  most: Size,
  is_next: fn(Int) -> Bool,
) -> Int {
  claim 0 <= result <= most and every k in 0..result { is_next(k) }
  claim (@interval(), odds) == put_ones((old self).interval(), old odds, settled, result)
  claim if result > 0 and settled is some(second) { second.learned(true) == second }

  var range = @range
  count =
    run_of_ones(proof_only(@interval()), edit range, min_range, edit odds, settled, most, is_next)
  (@low, @range) = (@low + (@range - range), range)
  count
}

inline fn Encoder.code(edit self, edit odds: Odds, ones: Ones) {
  claim (@interval(), odds) == put_bit((old self).interval(), old odds, ones != 0)

  @narrow((@range >> 16) * odds.of_zero(), ones)
  odds.learn(ones)
}

inline fn Encoder.narrow(edit self, split: u32, ones: Ones) {
  proved require @interval().can_split(split)
  claim never panics
  claim @interval() == (old self).interval().side(split, ones != 0)

  @low += pick(ones, 0, split)
  @range = pick(ones, split, @range - split)
  spec (low, range, size) = (whole_low(@bytes, @low), @range, @bytes.size + 4)
  while @range < min_range {
    invariant scaled(whole_low(@bytes, @low), @range, @bytes.size + 4) == scaled(low, range, size)

    shift_out(edit @bytes, @low)
    @low = (@low & 0xff_ffff) << 8
    @range <<= 8
  }
}

// `low` overflows at most once between bytes, so its carry can wait until here.
inline fn shift_out(edit bytes: List<u8>, low: u64) {
  proved require can_carry(bytes, low, 1)
  claim bytes.size == (old bytes).size + 1
  claim big_endian(bytes) == 256 * big_endian(old bytes) + low / (1 << 24)

  if low >> 32 != 0 { carry(edit bytes) }
  bytes.push(u8.wrap(low >> 24))
}

fn carry(edit bytes: [u8]) {
  claim if big_endian(old bytes) + 1 < pow256(bytes.size) {
    big_endian(bytes) == big_endian(old bytes) + 1
  }

  for at in reverse 0..bytes.size {
    bytes[at] = bytes[at] +% 1
    if bytes[at] != 0 {
      proof carried_into(old bytes, bytes, at)
      return
    }
  }

  proof all_full(old bytes)
}

pub inline fn Encoder.number(edit self, edit odds: NumberOdds, number: Int) {
  require 0 <= number < 1 << max_width
  claim (@interval(), odds) == put_number((old self).interval(), old odds, u32(number))

  code = number + 1
  width = u64(code).bit_width() - 1
  prove width == width_of(u32(number))
  for shorter in 0..width {
    invariant (@interval(), odds) == put_unary((old self).interval(), old odds, shorter)

    @bit(edit odds.wider[shorter], true)
  }

  @bit(edit odds.wider[width], false)
  prove (@interval(), odds) == put_width((old self).interval(), old odds, width)
  spec (start, start_odds) = (@interval(), odds)
  if width == 0 { return }

  proof bit_of(code, width - 1)
  @code(edit odds.leading[width][1], -((code >> (width - 1)) & 1))
  prove (@interval(), odds) == put_digits(start, start_odds, u32(number), 1)
  if width == 1 { return }

  proof bit_of(code, width - 2)
  @code(edit odds.leading[width][2 + ((code >> (width - 1)) & 1)], -((code >> (width - 2)) & 1))
  for place in reverse 0..width - 2 {
    invariant (@interval(), odds) == put_digits(start, start_odds, u32(number), width - place)

    proof bit_of(code, place)
    @narrow(@range >> 1, -((code >> place) & 1))
  }
}

pub inline fn Encoder.signed(edit self, edit odds: NumberOdds, number: Signed) {
  claim (@interval(), odds) == put_signed((old self).interval(), old odds, number)

  @number(edit odds, number.abs())
  if number != 0 { @code(edit odds.sign, number >> 63) }
}

pub fn Encoder.finish(take self) -> List<u8> {
  claim @interval().holds(result) and result.size == @interval().size

  low = @low
  var bytes = take @bytes
  if low >> 32 != 0 { carry(edit bytes) }
  bytes.put_be32(u32.wrap(low))
  bytes
}

// It reads exactly the bytes that the encoder wrote, so it notices too few or too many.
pub type Decoder { pub readonly bytes: [u8], at: Size, offset: u32, range: u32 }
  claim @offset < @range and @range >= min_range and @at <= @bytes.size

// The encoder's, when it had written what has been read.
pub spec fn Decoder.interval(self) -> Interval {
  claim result.holds(@bytes)

  Interval { low: big_endian(@bytes[..@at]) - @offset, range: @range, size: @at }
}

pub fn Decoder.new(bytes: [u8]) -> Decoder {
  claim if opening().holds(bytes) { succeeds }
  claim if succeeds { result.interval() == opening() and result.bytes == bytes }

  offset = bytes.be32(0) else fail Damaged {}
  if offset == 0xffff_ffff { fail Damaged {} }
  Decoder { bytes, at: 4, offset, range: 0xffff_ffff }
}

// For a bit that the caller branches on.
pub inline fn Decoder.bit(edit self, edit odds: Odds) -> Bool {
  spec start = (old self).interval()
  claim @bytes == old @bytes
  claim if put_bit(start, old odds, true).0.holds(@bytes) { succeeds and result }
  claim if put_bit(start, old odds, false).0.holds(@bytes) { succeeds and not result }
  claim if succeeds { (@interval(), odds) == put_bit(start, old odds, result) }

  split = (@range >> 16) * odds.of_zero()
  proof {
    bit_is_a_split(start, odds, false)
    offset_picks_the_side(self, split)
  }

  if @offset >= split {
    odds.learn_one()
    @refill(@offset - split, @range - split)
    true
  } else {
    odds.learn_zero()
    @refill(@offset, split)
    false
  }
}

// Reads some or all of a run, as `run_of_ones` describes.
pub inline fn Decoder.ones(
  edit self,
  edit odds: Odds,
  settled: Odds?,
  most: Size,
  is_next: fn(Int) -> Bool,
) -> Int {
  claim @bytes == old @bytes
  claim 0 <= result <= most and every k in 0..result { is_next(k) }
  claim (@interval(), odds) == put_ones((old self).interval(), old odds, settled, result)
  claim if result > 0 and settled is some(second) { second.learned(true) == second }

  // A 1 takes as much from the offset as from the range, so the bits are 1s while this much is
  // left.
  headroom = @range - @offset
  var range = @range
  count = run_of_ones(
    proof_only(@interval()),
    edit range,
    max(headroom, min_range),
    edit odds,
    settled,
    most,
    is_next,
  )
  (@offset, @range) = (range - headroom, range)
  count
}

inline fn Decoder.code(edit self, edit odds: Odds) -> Ones {
  spec start = (old self).interval()
  claim @bytes == old @bytes
  claim if put_bit(start, old odds, true).0.holds(@bytes) { succeeds and result == -1 }
  claim if put_bit(start, old odds, false).0.holds(@bytes) { succeeds and result == 0 }
  claim if succeeds { (@interval(), odds) == put_bit(start, old odds, result != 0) }

  ones = @narrow((@range >> 16) * odds.of_zero())
  odds.learn(ones)
  ones
}

inline fn Decoder.narrow(edit self, split: u32) -> Ones {
  spec start = (old self).interval()
  proved require @interval().can_split(split)
  claim never panics
  claim @bytes == old @bytes
  claim if start.side(split, true).holds(@bytes) { succeeds and result == -1 }
  claim if start.side(split, false).holds(@bytes) { succeeds and result == 0 }
  claim if succeeds { @interval() == start.side(split, result != 0) }

  ones = (Int(split) - 1 - @offset) >> 63
  @refill(@offset - pick(ones, 0, split), pick(ones, split, @range - split))
  ones
}

// Moves to a part of the range, and reads bytes until that's large enough.
inline fn Decoder.refill(edit self, offset: u32, range: u32) {
  proved require offset < range and range >= least_part
  spec goal = scaled(big_endian((old @bytes)[..old @at]) - offset, range, old @at)
  claim never panics
  claim @bytes == old @bytes
  claim if goal.size <= @bytes.size { succeeds }
  claim if succeeds { @interval() == goal }

  var at = @at, next_offset = offset, next_range = range
  while next_range < min_range {
    invariant scaled(big_endian(@bytes[..at]) - next_offset, next_range, at) == goal

    next_offset = (next_offset << 8) | u32(@bytes.get(at) else fail Damaged {})
    next_range <<= 8
    at += 1
  }

  (@at, @offset, @range) = (at, next_offset, next_range)
}

pub inline fn Decoder.number(edit self, edit odds: NumberOdds) -> Int {
  spec start = (old self).interval()
  claim never panics
  claim @bytes == old @bytes
  claim if succeeds { 0 <= result < 2 << max_width }
  claim every number: u32 {
    if put_number(start, old odds, number).0.holds(@bytes) {
      succeeds and result == number and (@interval(), odds) == put_number(start, old odds, number)
    }
  }

  width = @width(edit odds)
  @digits(edit odds, width)
}

inline fn Decoder.width(edit self, edit odds: NumberOdds) -> BitWidth {
  spec start = (old self).interval()
  claim @bytes == old @bytes
  claim every width: BitWidth {
    if put_width(start, old odds, width).0.holds(@bytes) {
      succeeds and result == width and (@interval(), odds) == put_width(start, old odds, width)
    }
  }

  var width: BitWidth = 0
  loop {
    invariant @bytes == old @bytes and (@interval(), odds) == put_unary(start, old odds, width)
    invariant every goal: BitWidth {
      if put_width(start, old odds, goal).0.holds(@bytes) { width <= goal }
    }

    decreases max_width - width

    prove every goal: BitWidth {
      if put_width(start, old odds, goal).0.holds(@bytes) {
        put_bit(@interval(), odds.wider[width], width < goal).0.holds(@bytes)
      }
    } by {
      unary_nests(start, old odds, width + 1, goal, @bytes)
    }

    if not @bit(edit odds.wider[width]) { return width }
    if width == max_width { fail Damaged {} }
    width += 1
  }
}

inline fn Decoder.digits(edit self, edit odds: NumberOdds, width: BitWidth) -> Int {
  spec start = (old self).interval()
  claim @bytes == old @bytes
  claim if succeeds { 0 <= result < 2 << max_width }
  claim every number: u32 {
    if has_digits(@bytes, start, old odds, number, width) {
      succeeds
        and result == number
        and (@interval(), odds) == put_digits(start, old odds, number, width)
    }
  }

  if width == 0 { return 0 }
  proof next_digit(@bytes, start, old odds, width, 0)
  var code = 2 - @code(edit odds.leading[width][1])
  prove every number: u32 {
    if has_digits(@bytes, start, old odds, number, width) {
      code == top_digits(number, 1)
        and (@interval(), odds) == put_digits(start, old odds, number, 1)
    }
  }

  if width == 1 { return code - 1 }

  proof next_digit(@bytes, start, old odds, width, 1)
  code = 2 * code - @code(edit odds.leading[width][code])
  for done in 2..width {
    invariant @bytes == old @bytes and 1 <= code < 2 << done
    invariant every number: u32 {
      if has_digits(@bytes, start, old odds, number, width) {
        code == top_digits(number, done)
          and (@interval(), odds) == put_digits(start, old odds, number, done)
      }
    }

    proof next_digit(@bytes, start, old odds, width, done)
    code = 2 * code - @narrow(@range >> 1)
  }

  code - 1
}

pub inline fn Decoder.signed(edit self, edit odds: NumberOdds) -> Int {
  spec start = (old self).interval()
  claim never panics
  claim @bytes == old @bytes
  claim if succeeds { result.abs() < 2 << max_width }
  claim every number: Signed {
    if put_signed(start, old odds, number).0.holds(@bytes) {
      succeeds and result == number and (@interval(), odds) == put_signed(start, old odds, number)
    }
  }

  prove every number: Signed {
    if put_signed(start, old odds, number).0.holds(@bytes) {
      put_number(start, old odds, u32(number.abs())).0.holds(@bytes)
    }
  }

  size = @number(edit odds)
  if size == 0 { return 0 }
  ones = @code(edit odds.sign)
  (size ^ ones) - ones
}

pub fn Decoder.finish(self) {
  claim succeeds == (@interval().size == @bytes.size)

  if @at != @bytes.size { fail Damaged {} }
}
