// Finds where bytes repeat earlier ones, for the compressor.
import ./alphabet { max_distance, max_match }

// A copy of the bytes from `distance` back. If that's 0, it's one literal byte.
pub data Token { length: u16, distance: u16 }

const literal = Token { length: 1, distance: 0 }

// Shorter matches seldom pay.
const min_match = 4
const hash_bits = 15

// How many earlier places are tried for each match. More make the file smaller, but slowly.
const max_tries = 128

// A shorter match than this is put off if the next byte begins a longer one.
const good_match = 32

// Only the end of a longer match is remembered, which makes flat color quick to pass over.
const max_remembered = 32

// Chains of the earlier places whose next few bytes have the same hash, from the latest back.
type Chains { latest: List<i32>, previous: List<i32> }

const nowhere = -max_distance - 1

// Adds this place to its chain, and returns the one before it.
inline fn Chains.add(edit self, bytes: [u8], at: Int) -> Int {
  if at + min_match > bytes.size { return nowhere }
  edit latest = @latest[(bytes.load_le32(at) *% 0x9e37_79b1) >> (32 - hash_bits)]
  @previous[at % max_distance] = latest
  replace(edit latest, i32(at))
}

// Adds this place too.
inline fn Chains.longest_match(edit self, bytes: [u8], at: Int) -> Token {
  ahead = bytes[at..].first_items(max_match)
  var from = @add(bytes, at), best = literal, to_beat = min_match - 1
  for _ in 0..max_tries {
    if at - from >= max_distance or to_beat >= ahead.size { break }
    if bytes.load_le32(from + to_beat - 3) == ahead.load_le32(to_beat - 3) {
      length = ahead.common_prefix(bytes[from..]).size
      if length > to_beat {
        (best, to_beat) = (Token { length: u16(length), distance: u16(at - from) }, length)
      }
    }

    from = @previous[from % max_distance]
  }

  best
}

// Passes `emit` tokens that cover the bytes in order, each with the place where it begins.
pub inline fn each_token(bytes: [u8], emit: fn(Token, Int)) {
  require bytes.size <= i32.max_value()

  var at = 0
  var chains = Chains {
    latest: List.filled(1 << hash_bits, i32(nowhere)),
    previous: List.filled(max_distance, i32(nowhere)),
  }

  while at < bytes.size {
    var token = chains.longest_match(bytes, at), added = at + 1
    while token != literal and token.length < good_match {
      next = chains.longest_match(bytes, at + 1)
      added += 1
      if next.length <= token.length { break }
      emit(literal, at)
      (token, at) = (next, at + 1)
    }

    emit(token, at)
    at += token.length
    for place in max(added, at - max_remembered)..at { _ = chains.add(bytes, place) }
  }
}
