// Codes a strip of the ink layer without loss, even the colors of pixels that are fully clear.
//
// Most of a row of line art is the same as the row above, so each row is cut into chunks, and one
// bit says whether a chunk repeats the one above it. In the others, each pixel's alpha is guessed
// from its neighbors, and its color is usually that of the last pixel.
import ../pixel { Rgb, Rgba }
import ./range_coder { Damaged, Decoder, Encoder, NumberOdds, Odds }

const chunk_size = 16
const clear = Rgba { color: [0, 0, 0], alpha: 0 }

pub fn encode(ink: [Rgba], width: Int) -> List<u8> {
  var out = Encoder(), model = Model(width)
  blank_row = List.filled(width, clear)
  for start in 0..ink.size by width {
    row = ink[start..start + width]
    above = if start == 0 { blank_row[..] } else { ink[start - width..start] }
    for left in 0..width by chunk_size {
      right = min(left + chunk_size, width)
      repeats = row[left..right] == above[left..right]
      out.bit(edit model.repeats[model.chunk_context(left)], repeats)
      model.note_chunk(left, repeats)
      if repeats { continue }

      for x in left..right {
        model.write_alpha(edit out, neighbors(above, row, x), row[x].alpha)
        model.write_color(edit out, above[x].color, row[x])
      }
    }
  }

  out.finish()
}

pub fn decode(bytes: [u8], width: Int, rows: Int) -> List<Rgba> fails Damaged {
  var input = Decoder(bytes), model = Model(width)

  // Each row starts as a copy of the one above, so a chunk that repeats needs no work.
  var ink = List<Rgba>(), above = List.filled(width, clear), row = List.filled(width, clear)
  ink.reserve(width * rows)
  for _ in 0..rows {
    for left in 0..width by chunk_size {
      repeats = input.bit(edit model.repeats[model.chunk_context(left)])
      model.note_chunk(left, repeats)
      if repeats { continue }

      for x in left..min(left + chunk_size, width) {
        alpha = model.read_alpha(edit input, neighbors(above, row, x))
        row[x] = Rgba { color: model.read_color(edit input, above[x].color, alpha), alpha }
      }
    }

    ink.extend(row)
    above[..].copy_from(row)
  }

  input.finish()
  ink
}

// What the four pixels that are already known say about a pixel's alpha.
data Neighbors {
  shape: u8,  // two bits for each: clear, faint, dark or solid
  guess: Int,
  roughness: Int,  // from 0 to 10
}

inline fn neighbors(above: [Rgba], row: [Rgba], x: Int) -> Neighbors {
  up = Int(above[x].alpha)
  left = if x > 0 { Int(row[x - 1].alpha) } else { up }
  up_left = if x > 0 { Int(above[x - 1].alpha) } else { up }
  up_right = if x + 1 < above.size { Int(above[x + 1].alpha) } else { up }
  change = (left - up_left).abs() + (up - up_left).abs() + (up - up_right).abs()
  Neighbors {
    shape: u8(64 * grade(left) + 16 * grade(up) + 4 * grade(up_left) + grade(up_right)),
    guess: (left + up - up_left).clamp(1, 254),
    roughness: u64(change).bit_width(),
  }
}

inline fn grade(alpha: Int) -> Int { Int(alpha > 0) + Int(alpha > 127) + Int(alpha == 255) }

// All that the encoder and the decoder have both learned so far.
type Model {
  repeats: [Odds; 8] = [Odds(); 8],
  repeated: List<Bool>,  // the latest answer in each column of chunks, with a spare at each end
  is_clear: [Odds; 256] = [Odds(); 256],
  is_solid: [Odds; 256] = [Odds(); 256],
  alpha_error: [NumberOdds; 11] = [NumberOdds(); 11],
  colors: [ColorModel; 2] = [ColorModel {}; 2],  // of clear pixels, and of the others
}

type ColorModel {
  last: Rgb = [0, 0, 0],
  has_changed: Bool = false,
  is_last: [Odds; 2] = [Odds(); 2],
  is_above: Odds = Odds(),
  changes: [NumberOdds; 3] = [NumberOdds(); 3],
}

fn Model.new(width: Int) -> Model {
  Model { repeated: List.filled(width.ceil_div(chunk_size) + 2, true) }
}

// The chunks to the left, above, and above to the right.
inline fn Model.chunk_context(self, left: Int) -> Int {
  column = left / chunk_size
  4 * Int(@repeated[column]) + 2 * Int(@repeated[column + 1]) + Int(@repeated[column + 2])
}

inline fn Model.note_chunk(edit self, left: Int, repeats: Bool) {
  @repeated[left / chunk_size + 1] = repeats
}

inline fn Model.write_alpha(edit self, edit out: Encoder, around: Neighbors, alpha: u8) {
  out.bit(edit @is_clear[around.shape], alpha == 0)
  if alpha == 0 { return }
  out.bit(edit @is_solid[around.shape], alpha == pixel.solid)
  if alpha == pixel.solid { return }
  out.signed(edit @alpha_error[around.roughness], alpha - around.guess)
}

inline fn Model.read_alpha(edit self, edit input: Decoder, around: Neighbors) -> u8 {
  if input.bit(edit @is_clear[around.shape]) { return 0 }
  if input.bit(edit @is_solid[around.shape]) { return pixel.solid }
  u8.of(around.guess + input.signed(edit @alpha_error[around.roughness])) else fail Damaged {}
}

// A new color is coded by how each channel changed, less the change in the channel before it.
inline fn Model.write_color(edit self, edit out: Encoder, above: Rgb, ink: Rgba) {
  edit known = @colors[Int(ink.alpha > 0)]
  is_last = ink.color == known.last
  out.bit(edit known.is_last[Int(known.has_changed)], is_last)
  known.has_changed = not is_last
  if is_last { return }

  out.bit(edit known.is_above, ink.color == above)
  if ink.color != above {
    var previous = 0
    for channel in 0..3 {
      change = Int(ink.color[channel]) - known.last[channel]
      out.signed(edit known.changes[channel], change - previous)
      previous = change
    }
  }

  known.last = ink.color
}

inline fn Model.read_color(edit self, edit input: Decoder, above: Rgb, alpha: u8) -> Rgb {
  edit known = @colors[Int(alpha > 0)]
  known.has_changed = not input.bit(edit known.is_last[Int(known.has_changed)])
  if not known.has_changed { return known.last }

  if input.bit(edit known.is_above) {
    known.last = above
  } else {
    var change = 0
    for channel in 0..3 {
      change += input.signed(edit known.changes[channel])
      known.last[channel] = u8.of(known.last[channel] + change) else fail Damaged {}
    }
  }

  known.last
}
