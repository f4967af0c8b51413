// An adaptive binary range coder. Each bit is coded with `Odds` that learn from the bits before it,
// so a bit that's easy to guess takes a small fraction of a bit in the output.

// What every part of the decoder fails with when its bytes can't have come from the encoder.
pub data Damaged {}

// The chance of a 0, out of 65,536. It's never certain, so that either bit can be coded.
type Chance = u16 where 32 <= it <= 65_504

const memory = 90

// Every strip starts with nothing learned, so the first bits count for a lot. After `memory` bits,
// each counts the same, and old ones fade.
const learning_rates: [u16; memory + 1] = rates()

fn rates() -> [u16; memory + 1] {
  var all = [u16(0); memory + 1]
  for seen in 0..=memory { all[seen] = u16(131_072 / (2 * seen + 4)) }
  all
}

type Seen = u8 where it <= memory
pub type Odds { of_zero: Chance = 32_768, seen: Seen = 0 }

pub fn Odds.new() -> Odds { Odds {} }

pub inline fn Odds.expects_one(self) -> Bool { @of_zero < 32_768 }

inline fn Odds.learn(edit self, bit: Bool) {
  rate = Int(learning_rates[@seen])
  if bit {
    @of_zero -= u16(((Int(@of_zero) - 32) * rate) >> 16)
  } else {
    @of_zero += u16(((65_504 - Int(@of_zero)) * rate) >> 16)
  }

  if @seen < memory { @seen += 1 }
}

const max_width = 32

// A number n is coded as the count of bits in n + 1, in unary, and then those bits (Exp-Golomb).
// The count and the two bits after the leading 1 are learned, and the others are even odds.
pub type NumberOdds {
  wider: [Odds; max_width + 1],
  leading: [[Odds; 4]; max_width + 1],
  sign: Odds,
}

pub fn NumberOdds.new() -> NumberOdds {
  NumberOdds { wider: [Odds(); max_width + 1], leading: [[Odds(); 4]; max_width + 1], sign: Odds() }
}

// A byte is shifted out whenever the range gets smaller than this.
const min_range: u32 = 1 << 24

pub type Encoder { bytes: List<u8> = [], low: u32 = 0, range: u32 = 0xffff_ffff }

pub fn Encoder.new() -> Encoder { Encoder {} }

pub inline fn Encoder.bit(edit self, edit odds: Odds, bit: Bool) {
  @narrow((@range >> 16) * odds.of_zero, bit)
  odds.learn(bit)
}

inline fn Encoder.narrow(edit self, split: u32, bit: Bool) {
  if bit {
    @low = @low +% split
    if @low < split { carry(edit @bytes) }
    @range -= split
  } else {
    @range = split
  }

  while @range < min_range {
    @bytes.push(u8(@low >> 24))
    @low = @low <<% 8
    @range <<= 8
  }
}

fn carry(edit bytes: [u8]) {
  for at in reverse 0..bytes.size {
    bytes[at] = bytes[at] +% 1
    if bytes[at] != 0 { return }
  }
}

pub fn Encoder.number(edit self, edit odds: NumberOdds, number: Int) {
  require 0 <= number < 1 << max_width

  code = number + 1
  width = u64(code).bit_width() - 1
  for shorter in 0..width { @bit(edit odds.wider[shorter], true) }
  @bit(edit odds.wider[width], false)
  for place in reverse 0..width {
    bit = (code >> place) & 1 == 1
    so_far = code >> (place + 1)
    if so_far < 4 { @bit(edit odds.leading[width][so_far], bit) } else { @narrow(@range >> 1, bit) }
  }
}

pub fn Encoder.signed(edit self, edit odds: NumberOdds, number: Int) {
  @number(edit odds, number.abs())
  if number != 0 { @bit(edit odds.sign, number < 0) }
}

pub fn Encoder.finish(take self) -> List<u8> {
  var bytes = take @bytes
  bytes.put_be32(@low)
  bytes
}

// It reads exactly the bytes that the encoder wrote, so it notices too few or too many.
pub type Decoder { bytes: [u8], at: Size, offset: u32, range: u32 }

pub fn Decoder.new(bytes: [u8]) -> Decoder {
  offset = bytes.be32(0) else fail Damaged {}
  if offset == 0xffff_ffff { fail Damaged {} }
  Decoder { bytes, at: 4, offset, range: 0xffff_ffff }
}

pub inline fn Decoder.bit(edit self, edit odds: Odds) -> Bool {
  bit = @narrow((@range >> 16) * odds.of_zero)
  odds.learn(bit)
  bit
}

inline fn Decoder.narrow(edit self, split: u32) -> Bool {
  bit = @offset >= split
  if bit {
    @offset -= split
    @range -= split
  } else {
    @range = split
  }

  while @range < min_range {
    @offset = (@offset << 8) | u32(@bytes.get(@at) else fail Damaged {})
    @range <<= 8
    @at += 1
  }

  bit
}

pub fn Decoder.number(edit self, edit odds: NumberOdds) -> Int {
  var width = 0
  while @bit(edit odds.wider[width]) {
    if width == max_width { fail Damaged {} }
    width += 1
  }

  var code = 1
  for _ in 0..width {
    bit = if code < 4 { @bit(edit odds.leading[width][code]) } else { @narrow(@range >> 1) }
    code = 2 * code + Int(bit)
  }

  code - 1
}

pub fn Decoder.signed(edit self, edit odds: NumberOdds) -> Int {
  size = @number(edit odds)
  if size != 0 and @bit(edit odds.sign) { -size } else { size }
}

pub fn Decoder.finish(self) {
  if @at != @bytes.size { fail Damaged {} }
}
