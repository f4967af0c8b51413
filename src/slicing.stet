// How a picture is cut into slices for uploading, and what they're called.
import ./netpbm { Header, Height }

// Slices are counted from 0 here, and from 1 in their names.
pub data Slicing { whole: Header, slice_rows: Height }

pub fn Slicing.count(self) -> Int { @whole.height.ceil_div(@slice_rows) }

// The last slice has whatever rows are left.
pub fn Slicing.header_of(self, slice: Int) -> Header {
  require 0 <= slice < @count()

  Header { ..@whole, height: min(@slice_rows, @whole.height - slice * @slice_rows) }
}

// The whole picture's rows from `top` up to but not including `bottom`, which are all in one slice.
pub data Part { slice: Int, top: Int, bottom: Int }

// Cuts these rows wherever a slice ends.
pub fn Slicing.parts(self, top: Int, bottom: Int) -> List<Part> {
  require 0 <= top < bottom <= @whole.height

  var parts = List<Part>(), row = top
  while row < bottom {
    slice = row / @slice_rows
    end = min((slice + 1) * @slice_rows, bottom)
    parts.push(Part { slice, top: row, bottom: end })
    row = end
  }

  parts
}

pub type Ending = png | ppm | pam

pub fn Slicing.name_of(self, slice: Int, ending: Ending) -> Text {
  require 0 <= slice < @count()

  digits = max("{@count()}".size, 3)
  "{(slice + 1).zero_pad(digits)}.{ending.name}"
}

// Whether a file with this name is taken for a slice that an earlier run drew. `encode` takes many
// more names for slices, but those are the artist's own.
pub fn is_drawn_name(name: Str) -> Bool {
  (number, some(ending)) = name.cut('.') else return false
  not number.is_empty() and number.bytes.all(c => c.is_digit()) and ending is "png" | "ppm" | "pam"
}
