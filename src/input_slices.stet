// The artist's slices that `encode` reads: which of a folder's names they are, and their order.
import big { Nat }

const endings = [".png", ".ppm", ".pgm", ".pam"]

pub fn is_slice_name(name: Str) -> Bool {
  not name.starts_with(".") and endings.any(ending => name.bytes.ends_with_no_case_ascii(ending))
}

pub type Problem = no_slices | no_number(Text) | same_number(Text, Text) | missing(Nat)

pub fn Problem.message(self) -> Text {
  match self {
    :no_slices => "the folder has no slices, whose names end in .png, .ppm, .pgm or .pam"
    :no_number(name) => "the slice {name} has no number in its name"
    :same_number(first, second) => "the slices {first} and {second} have the same number"
    :missing(number) => "slice number {number} is missing"
  }
}

// The last run of digits, which may be too long for an Int.
fn number_in(name: Str) -> Nat? {
  end = 1 + (try name.bytes.find_last_where(c => c.is_digit()))
  start = name.bytes[..end].find_last_where(c => not c.is_digit()).map(at => at + 1) else 0
  Nat.parse_decimal(name[start..end])
}

data Numbered { name: Text, number: Nat }

// Returns the names from the top down.
pub fn stacked(names: [Text]) -> List<Text> fails Problem {
  // No slice is lost or used twice, and each one's number is one more than that of the one above.
  claim if succeeds { is_permutation(result, names) }
  claim if succeeds {
    every at in 1..result.size {
      number_in(result[at - 1]) is some(above)
        and number_in(result[at]) == above.add(Nat.from_u64(1))
    }
  }

  if names.is_empty() { fail :no_slices }
  var slices = names.map(name => {
    Numbered { name, number: number_in(name) else fail Problem.no_number(name) }
  })

  spec listed = slices
  prove listed.map(slice => slice.name) == names
  slices.sort_with((first, second) => first.number.compare(second.number) < 0)
  prove every slice in slices { number_in(slice.name) == slice.number }
  for at in 1..slices.size {
    (above, below) = (slices[at - 1], slices[at])
    if below.number == above.number { fail :same_number(above.name, below.name) }
    next = above.number.add(Nat.from_u64(1))
    if below.number != next { fail :missing(next) }
  }

  slices.map(slice => slice.name)
}
