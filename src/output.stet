// How the bytes of the pipeline's jobs make up a file, or a folder of slices.
import io
import ./netpbm
import ./output_folder { Drafts }
import ./output_slices { Ending, Slicing }
import ./png/writing as png
import ./raster { Header }
import ./zlib/adler

pub type PictureFormat = png | netpbm

// A plain file has the jobs' bytes as they are. For a PNG, they're rows of pixels.
pub type Output = plain(head: List<u8>) | png(Header)

pub fn Output.of(picture: Header, format: PictureFormat) -> Output {
  match format {
    :png => :png(picture)
    :netpbm => :plain(netpbm.head(picture).into_bytes())
  }
}

fn Output.head(self) -> List<u8> {
  match self {
    :plain(head) => head
    :png(header) => png.head(header)
  }
}

// A job's bytes as they're written, and their share of the file's checksum, if it has one.
// A lone file counts as slice 0.
pub data Packed { bytes: List<u8>, slice: Int, sum: adler.Sum = adler.Sum.new() }

fn Output.pack(self, take bytes: List<u8>, slice: Int) -> Packed {
  if self is :png(header) and not bytes.is_empty() {
    sum = png.pack_band(header, edit bytes)
    return Packed { bytes, slice, sum }
  }

  Packed { bytes, slice }
}

fn Output.tail(self, sum: adler.Sum) -> List<u8> {
  match self {
    :plain(_) => []
    :png(_) => png.tail(sum)
  }
}

// Where the jobs' bytes go. A file with no path is standard output.
pub type Target = file(Path?, Output) | slices(read Drafts, Slicing, PictureFormat)

// This is the part of the writing that each core does for its own jobs. `top` is the row of the
// whole output that the bytes begin at.
pub fn Target.pack(self, top: Int, take bytes: List<u8>) -> List<Packed> {
  match self {
    :file(_, output) => [output.pack(bytes, 0)]
    :slices(_, slicing, format) => {
      if bytes.is_empty() { return [] }
      row_size = slicing.whole.width * slicing.whole.layout.channels
      slicing.parts(top, top + bytes.size / row_size).map(part => {
        rows = bytes[(part.top - top) * row_size..(part.bottom - top) * row_size]
        Output.of(slicing.header_of(part.slice), format).pack(rows, part.slice)
      })
    }
  }
}

// Writes what `fill` adds, which is all that was packed, in order.
pub fn Target.write<E>(self, fill: fn(fn(Packed) fails io.Error) fails E | io.Error) {
  match self {
    :file(path, output) => io.save_or_print(path, add => {
      var sum = adler.Sum.new()
      add(output.head())
      fill(packed => {
        add(packed.bytes)
        sum = sum.then(packed.sum)
      })

      add(output.tail(sum))
    })
    :slices(drafts, slicing, format) => {
      var draft = Draft.begin(drafts, slicing, format, 0)
      fill(packed => {
        if packed.slice != draft.slice {
          replace(edit draft, Draft.begin(drafts, slicing, format, packed.slice)).finish()
        }

        draft.file.add(packed.bytes)
        draft.sum = draft.sum.then(packed.sum)
      })

      draft.finish()
    }
  }
}

// The slice that's being written. There may be thousands, so each is closed when the next begins.
type Draft { slice: Int, output: Output, file: io.File, sum: adler.Sum = adler.Sum.new() }

fn Draft.begin(drafts: Drafts, slicing: Slicing, format: PictureFormat, slice: Int) -> Draft {
  output = Output.of(slicing.header_of(slice), format)
  file = drafts.create(slicing.name_of(slice, ending_for(format, slicing.whole.layout.has_alpha)))
  file.add(output.head())
  Draft { slice, output, file }
}

fn Draft.finish(take self) {
  @file.add(@output.tail(@sum))
  (take @file).close()
}

table ending_for(format: PictureFormat, has_alpha: Bool) -> Ending {
  :png    | _     => :png
  :netpbm | false => :ppm
  :netpbm | true  => :pam
}
