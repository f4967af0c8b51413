// An adaptive binary range coder. Each bit is coded with `Odds` that learn from the bits before it,
// so a bit that's easy to guess takes a small fraction of a bit in the output.

// What every part of the decoder fails with when its bytes can't have come from the encoder.
pub data Damaged {}

const memory = 90

// Every strip starts with nothing learned, so the first bits count for a lot. After `memory` bits,
// each counts the same, and old ones fade. `count` is what a bit adds to the odds' `packed`.
data Lesson { rate: u32, count: u32 }

const lessons: [Lesson; 256] = lesson_table()

fn lesson_table() -> [Lesson; 256] {
  var all = [Lesson { rate: 0, count: 0 }; 256]
  for seen in 0..=memory {
    all[seen] = Lesson { rate: u32(131_072 / (2 * seen + 4)), count: u32(Int(seen < memory) << 16) }
  }

  all
}

// The low 16 bits are the chance of a 0, out of 65,536. It stays from 32 to 65,504, so that either
// bit can be coded. The next 8 count the bits that have been seen, up to `memory`.
pub type Odds { packed: u32 = 32_768 }

pub fn Odds.new() -> Odds { Odds {} }

inline fn Odds.of_zero(self) -> u32 { @packed & 0xffff }

pub inline fn Odds.expects_one(self) -> Bool { @of_zero() < 32_768 }

inline fn Odds.lesson(self) -> Lesson { lessons[(@packed >> 16) & 0xff] }

inline fn Odds.learn_one(edit self) {
  lesson = @lesson()
  @packed = @packed +% lesson.count -% (((@of_zero() -% 32) *% lesson.rate) >> 16)
}

inline fn Odds.learn_zero(edit self) {
  lesson = @lesson()
  @packed = @packed +% lesson.count +% (((65_504 -% @of_zero()) *% lesson.rate) >> 16)
}

// Does either, for a bit that's too hard to guess to branch on. `ones` is -1 for a 1, and 0 for
// a 0.
inline fn Odds.learn(edit self, ones: Ones) {
  lesson = @lesson()
  goal = 65_504 + ones * 65_472
  change = ((goal - @of_zero()) * lesson.rate - ones * 65_535) >> 16
  @packed = @packed +% lesson.count +% u32.wrap(change)
}

// Once odds have seen `memory` bits, they learn at this rate.
const last_rate: u32 = 131_072 / (2 * memory + 4)

inline fn Odds.is_mature(self) -> Bool { @packed >> 16 == memory }

inline fn Odds.learn_mature_one(edit self) {
  @packed = @packed -% (((@of_zero() -% 32) *% last_rate) >> 16)
}

// Whether they're so sure of a 1 that another would teach them nothing.
pub inline fn Odds.is_settled(self) -> Bool {
  @is_mature() & ((@of_zero() -% 32) *% last_rate < 1 << 16)
}

// What's left of a range after a 1.
inline fn Odds.after_one(self, range: u32) -> u32 { range -% (range >> 16) * @of_zero() }

// Codes a run of 1s with the odds in a register, and returns its length. Each is followed by
// another with the `settled` odds, if there are any. The run goes on for up to `most`, while
// `is_next` allows it and the range stays at least `least`.
inline fn run_of_ones(
  edit range: u32,
  least: u32,
  edit odds: Odds,
  settled: Odds?,
  most: Size,
  is_next: fn(Int) -> Bool,
) -> Int {
  claim 0 <= result <= most and range <= old range and (range == old range or range >= least)

  if not odds.is_mature() or (settled is some(second) and not second.is_settled()) { return 0 }
  var first = odds, left = range, count = 0
  while count < most {
    invariant 0 <= count <= most and left <= range and (left == range or left >= least)

    rest = if settled is some(second) {
      second.after_one(first.after_one(left))
    } else {
      first.after_one(left)
    }

    if rest < least or not is_next(count) { break }
    left = rest
    first.learn_mature_one()
    count += 1
  }

  (odds, range) = (first, left)
  count
}

type Ones = Int where -1 <= it <= 0

// Chooses without a branch.
inline fn pick(ones: Ones, if_zero: u32, if_one: u32) -> u32 {
  claim result == if ones == 0 { if_zero } else { if_one }

  if_zero ^ ((if_zero ^ if_one) & u32.wrap(ones))
}

const max_width = 32

// A number n is coded as the count of bits in n + 1, in unary, and then those bits (Exp-Golomb).
// The count and the two bits after the leading 1 are learned, and the others are even odds.
pub type NumberOdds {
  wider: [Odds; max_width + 1],
  leading: [[Odds; 4]; max_width + 1],
  sign: Odds,
}

pub fn NumberOdds.new() -> NumberOdds {
  NumberOdds { wider: [Odds(); max_width + 1], leading: [[Odds(); 4]; max_width + 1], sign: Odds() }
}

// A byte is shifted out whenever the range gets smaller than this.
const min_range: u32 = 1 << 24

pub type Encoder { bytes: List<u8> = [], low: u64 = 0, range: u32 = 0xffff_ffff }

pub fn Encoder.new() -> Encoder { Encoder {} }

// For a bit that the caller branches on anyway.
pub inline fn Encoder.bit(edit self, edit odds: Odds, bit: Bool) {
  split = (@range >> 16) * odds.of_zero()
  if bit {
    @narrow(split, -1)
    odds.learn_one()
  } else {
    @narrow(split, 0)
    odds.learn_zero()
  }
}

// Writes some or all of a run, as `run_of_ones` describes. The caller has to write any that's left.
pub inline fn Encoder.ones(
  edit self,
  edit odds: Odds,
  settled: Odds?,
  most: Size,
  is_next: fn(Int) -> Bool,
) -> Int {
  before = @range
  count = run_of_ones(edit @range, min_range, edit odds, settled, most, is_next)
  @low += before - @range
  count
}

inline fn Encoder.code(edit self, edit odds: Odds, ones: Ones) {
  @narrow((@range >> 16) * odds.of_zero(), ones)
  odds.learn(ones)
}

inline fn Encoder.narrow(edit self, split: u32, ones: Ones) {
  @low += pick(ones, 0, split)
  @range = pick(ones, split, @range - split)
  while @range < min_range {
    shift_out(edit @bytes, @low)
    @low = (@low & 0xff_ffff) << 8
    @range <<= 8
  }
}

// `low` overflows at most once between bytes, so its carry can wait until here.
inline fn shift_out(edit bytes: List<u8>, low: u64) {
  if low >> 32 != 0 { carry(edit bytes) }
  bytes.push(u8.wrap(low >> 24))
}

fn carry(edit bytes: [u8]) {
  for at in reverse 0..bytes.size {
    bytes[at] = bytes[at] +% 1
    if bytes[at] != 0 { return }
  }
}

pub inline fn Encoder.number(edit self, edit odds: NumberOdds, number: Int) {
  require 0 <= number < 1 << max_width

  code = number + 1
  width = u64(code).bit_width() - 1
  for shorter in 0..width { @bit(edit odds.wider[shorter], true) }
  @bit(edit odds.wider[width], false)
  if width == 0 { return }

  @code(edit odds.leading[width][1], -((code >> (width - 1)) & 1))
  if width == 1 { return }

  @code(edit odds.leading[width][2 + ((code >> (width - 1)) & 1)], -((code >> (width - 2)) & 1))
  for place in reverse 0..width - 2 { @narrow(@range >> 1, -((code >> place) & 1)) }
}

pub inline fn Encoder.signed(edit self, edit odds: NumberOdds, number: Int) {
  @number(edit odds, number.abs())
  if number != 0 { @code(edit odds.sign, number >> 63) }
}

pub fn Encoder.finish(take self) -> List<u8> {
  var bytes = take @bytes
  if @low >> 32 != 0 { carry(edit bytes) }
  bytes.put_be32(u32.wrap(@low))
  bytes
}

// It reads exactly the bytes that the encoder wrote, so it notices too few or too many.
pub type Decoder { bytes: [u8], at: Size, offset: u32, range: u32 }
  claim @offset < @range

pub fn Decoder.new(bytes: [u8]) -> Decoder {
  offset = bytes.be32(0) else fail Damaged {}
  if offset == 0xffff_ffff { fail Damaged {} }
  Decoder { bytes, at: 4, offset, range: 0xffff_ffff }
}

// For a bit that the caller branches on.
pub inline fn Decoder.bit(edit self, edit odds: Odds) -> Bool {
  split = (@range >> 16) * odds.of_zero()
  if @offset >= split {
    @offset -= split
    @range -= split
    odds.learn_one()
    @refill()
    true
  } else {
    @range = split
    odds.learn_zero()
    @refill()
    false
  }
}

// Reads some or all of a run, as `run_of_ones` describes.
pub inline fn Decoder.ones(
  edit self,
  edit odds: Odds,
  settled: Odds?,
  most: Size,
  is_next: fn(Int) -> Bool,
) -> Int {
  claim 0 <= result <= most

  // A 1 takes as much from the offset as from the range, so the bits are 1s while this much is
  // left.
  headroom = @range - @offset
  count = run_of_ones(edit @range, max(headroom, min_range), edit odds, settled, most, is_next)
  @offset = @range - headroom
  count
}

inline fn Decoder.code(edit self, edit odds: Odds) -> Ones {
  ones = @narrow((@range >> 16) * odds.of_zero())
  odds.learn(ones)
  ones
}

inline fn Decoder.narrow(edit self, split: u32) -> Ones {
  proved require split <= @range
  claim never panics

  ones = (Int(split) - 1 - @offset) >> 63
  prove ones == if @offset >= split { -1 } else { 0 }
  @offset -= pick(ones, 0, split)
  @range = pick(ones, split, @range - split)
  @refill()
  ones
}

inline fn Decoder.refill(edit self) {
  claim never panics

  while @range < min_range {
    invariant @offset < @range

    @offset = (@offset << 8) | u32(@bytes.get(@at) else fail Damaged {})
    @range <<= 8
    @at += 1
  }
}

pub inline fn Decoder.number(edit self, edit odds: NumberOdds) -> Int {
  claim never panics
  claim if succeeds { 0 <= result < 2 << max_width }

  var width = 0
  while @bit(edit odds.wider[width]) {
    invariant @offset < @range and 0 <= width <= max_width

    if width == max_width { fail Damaged {} }
    width += 1
  }

  if width == 0 { return 0 }
  var code = 2 - @code(edit odds.leading[width][1])
  if width == 1 { return code - 1 }

  code = 2 * code - @code(edit odds.leading[width][code])
  for done in 2..width {
    invariant @offset < @range and 1 <= code < 2 << done

    code = 2 * code - @narrow(@range >> 1)
  }

  code - 1
}

pub inline fn Decoder.signed(edit self, edit odds: NumberOdds) -> Int {
  claim never panics
  claim if succeeds { result.abs() < 2 << max_width }

  size = @number(edit odds)
  if size == 0 { return 0 }
  ones = @code(edit odds.sign)
  (size ^ ones) - ones
}

pub fn Decoder.finish(self) {
  if @at != @bytes.size { fail Damaged {} }
}
