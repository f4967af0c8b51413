import random

type Symbol = bit(Bool) | number(u32) | signed(i32)

fn encode_all(symbols: [Symbol]) -> List<u8> {
  var out = Encoder(), odds = Odds(), numbers = NumberOdds()
  for symbol in symbols {
    match symbol {
      :bit(bit) => out.bit(edit odds, bit)
      :number(number) => out.number(edit numbers, number)
      :signed(number) => out.signed(edit numbers, number)
    }
  }

  out.finish()
}

fn reads_back(bytes: [u8], symbols: [Symbol]) -> Bool {
  var input = Decoder(bytes), odds = Odds(), numbers = NumberOdds()
  for symbol in symbols {
    is_same = match symbol {
      :bit(bit) => input.bit(edit odds) == bit
      :number(number) => input.number(edit numbers) == number
      :signed(number) => input.signed(edit numbers) == number
    }

    if not is_same { return false }
  }

  input.finish()
  true
}

test "symbols read back" (symbols: List<Symbol>) { expect reads_back(encode_all(symbols), symbols) }

// It takes a long run for a carry to pass through several bytes.
test "long runs read back, at any odds" (seed: u32, ones_in_256: u8) {
  var rng = random.new(seed)
  symbols = List.filled_by(20_000, _ => Symbol.bit(rng.below(256) < ones_in_256))
  expect reads_back(encode_all(symbols), symbols)
}

test "a carry passes through full bytes" {
  var bytes: List<u8> = [1, 2, 255, 255]
  carry(edit bytes)
  expect bytes == [1, 3, 0, 0]
}

test "bits that are easy to guess cost little" {
  expect encode_all(List.filled(10_000, Symbol.bit(each(true, false)))).size < 12
}

test "too few bytes or too many are refused" {
  symbols = List.filled_by(50, i => Symbol.number(u32(i * i)))
  bytes = encode_all(symbols)
  for size in 0..bytes.size { expect reads_back(bytes[..size], symbols) fails Damaged {} }
  expect reads_back(concat([bytes, [0]]), symbols) fails Damaged {}
}

test "a number that never ends is refused" {
  bytes = concat([[255, 255, 255, 254], List.filled(40, u8(255))])
  expect reads_back(bytes, [:number(0)]) fails Damaged {}
}
