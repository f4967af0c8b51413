// The slices that `decode` draws for uploading: where a picture is cut, and what they're called.
import ./raster { Header, Height }

// Slices are counted from 0 here, and from 1 in their names.
pub data Slicing { whole: Header, slice_rows: Height }

pub fn Slicing.count(self) -> Int { @whole.height.ceil_div(@slice_rows) }

pub fn Slicing.slice_at(self, row: Int) -> Int { row / @slice_rows }

// The last slice has whatever rows are left.
pub fn Slicing.header_of(self, slice: Int) -> Header {
  require 0 <= slice < @count()

  // The slices cover the picture, with no row left out or repeated, and none is empty.
  claim never panics
  claim slice * @slice_rows + result.height
    == if slice + 1 < @count() { (slice + 1) * @slice_rows } else { @whole.height }
  claim 1 <= result.height <= @slice_rows
  claim result.width == @whole.width and result.layout == @whole.layout

  Header { ..@whole, height: min(@slice_rows, @whole.height - slice * @slice_rows) }
}

// The whole picture's rows from `top` up to but not including `bottom`, which are all in one slice.
pub data Part { slice: Int, top: Int, bottom: Int }

spec fn Slicing.holds(self, part: Part) -> Bool {
  0 <= part.slice < @count()
    and part.slice * @slice_rows <= part.top < part.bottom <= (part.slice + 1) * @slice_rows
}

// Cuts these rows wherever a slice ends.
pub fn Slicing.parts(self, top: Int, bottom: Int) -> List<Part> {
  require 0 <= top < bottom <= @whole.height

  // No row is lost or repeated, and each goes to the slice that has room for it.
  claim result.size > 0 and result[0].top == top and result[result.size - 1].bottom == bottom
  claim every at in 1..result.size { result[at].top == result[at - 1].bottom }
  claim every part in result { @holds(part) and part.slice == @slice_at(part.top) }

  var parts = List<Part>(), row = top
  while row < bottom {
    slice = @slice_at(row)
    end = min((slice + 1) * @slice_rows, bottom)
    parts.push(Part { slice, top: row, bottom: end })
    row = end
  }

  parts
}

pub type Ending = png | ppm | pam

pub fn Slicing.name_of(self, slice: Int, ending: Ending) -> Text {
  require 0 <= slice < @count()

  // The next run will know it for an old slice.
  claim is_drawn_name(result)

  digits = max("{@count()}".size, 3)
  "{(slice + 1).zero_pad(digits)}.{ending.name}"
}

// No slice takes another's name.
pub proof fn names_differ(slicing: Slicing, first: Int, second: Int, ending: Ending) {
  require 0 <= first < second < slicing.count()
  claim slicing.name_of(first, ending) != slicing.name_of(second, ending)
}

// Whether a file with this name is taken for a slice that an earlier run drew. `encode` takes many
// more names for slices, but those are the artist's own.
pub fn is_drawn_name(name: Str) -> Bool {
  claim result
    == (name.size > 4
      and name.bytes[..name.size - 4].all(c => c.is_digit())
      and (name.ends_with(".png") or name.ends_with(".ppm") or name.ends_with(".pam")))

  (number, some(ending)) = name.cut('.') else return false
  not number.is_empty() and number.bytes.all(c => c.is_digit()) and ending is "png" | "ppm" | "pam"
}
