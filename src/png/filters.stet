// A PNG stores each byte of a row as its difference from a guess. The guess is made from the same
// byte of the pixels to the left, above, and above left, which are 0 outside the picture.
import ../pixel { byte_at }

// A row begins with its filter's place in this list.
pub type Filter = plain | left | up | average | paeth

// How many bytes back the pixel to the left is.
pub type Step = Int where 1 <= it <= 4

inline fn Filter.guess(self, left: u8, up: u8, corner: u8) -> u8 {
  match self {
    :plain => 0
    :left => left
    :up => up
    :average => u8((u16(left) + up) / 2)
    :paeth => nearest_to_slope(left, up, corner)
  }
}

// Whichever is nearest to `left + up - corner`, and the first of them in a tie.
inline fn nearest_to_slope(left: u8, up: u8, corner: u8) -> u8 {
  (down, across) = (i16(up) - corner, i16(left) - corner)
  (from_left, from_up, from_corner) = (down.abs(), across.abs(), (down + across).abs())
  other = if from_up <= from_corner { up } else { corner }
  if from_left <= min(from_up, from_corner) { left } else { other }
}

// Whether these are the differences of this row.
spec fn Filter.relates(self, row: [u8], differences: [u8], above: [u8], step: Step) -> Bool {
  differences.size == row.size == above.size and every at in 0..row.size {
    row[at] == differences[at] +% @guess_at(row, above, step, at)
  }
}

spec fn Filter.guess_at(self, row: [u8], above: [u8], step: Step, at: Int) -> u8 {
  @guess(byte_at(row, at - step), byte_at(above, at), byte_at(above, at - step))
}

// Turns a row's differences into its bytes.
pub fn Filter.undo(self, edit row: [u8], above: [u8], step: Step) {
  require step <= row.size == above.size
  claim @relates(row, old row, above, step)

  // Each filter gets a loop of its own, with no choice left inside it.
  match self {
    :plain => {}
    :left => Filter.left.add_guesses(edit row, above, step)
    :up => Filter.up.add_guesses(edit row, above, step)
    :average => Filter.average.add_guesses(edit row, above, step)
    :paeth => Filter.paeth.add_guesses(edit row, above, step)
  }
}

inline fn Filter.add_guesses(self, edit row: [u8], above: [u8], step: Step) {
  require step <= row.size == above.size

  for at in 0..step { row[at] = row[at] +% @guess(0, above[at], 0) }
  for at in step..row.size {
    invariant row[at..] == (old row)[at..]
    invariant every done in 0..at {
      row[done] == (old row)[done] +% @guess_at(row, above, step, done)
    }

    row[at] = row[at] +% @guess(row[at - step], above[at], above[at - step])
  }
}

// Puts a row's differences in `out`.
pub simd fn Filter.apply(self, row: [u8], above: [u8], step: Step, edit out: [u8]) {
  require step <= row.size == above.size and out.size == row.size
  claim @relates(row, out, above, step)

  match self {
    :plain => out.copy_from(row)
    :left => Filter.left.subtract_guesses(row, above, step, edit out)
    :up => Filter.up.subtract_guesses(row, above, step, edit out)
    :average => Filter.average.subtract_guesses(row, above, step, edit out)
    :paeth => Filter.paeth.subtract_guesses(row, above, step, edit out)
  }
}

inline fn Filter.subtract_guesses(self, row: [u8], above: [u8], step: Step, edit out: [u8]) {
  require step <= row.size == above.size and out.size == row.size

  for at in 0..step { out[at] = row[at] -% @guess(0, above[at], 0) }
  for at in step..row.size {
    out[at] = row[at] -% @guess(row[at - step], above[at], above[at - step])
  }
}

// So undoing a filter gives back the very row that it was applied to, up to any `end`.
pub proof fn differences_fix_the_row(
  filter: Filter,
  first: [u8],
  second: [u8],
  differences: [u8],
  above: [u8],
  step: Step,
  end: Size,
) {
  require filter.relates(first, differences, above, step)
  require filter.relates(second, differences, above, step)
  require end <= first.size
  claim every at in 0..end { first[at] == second[at] }

  if end > 0 {
    differences_fix_the_row(filter, first, second, differences, above, step, end - 1)
  }
}
