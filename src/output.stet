// Where the bytes of the pipeline's jobs go: into one file, or into a folder's slices.
import io
import ./framing { Framing, Packed, PictureFormat, Writer }
import ./output_folder { Drafts }
import ./output_slices { Ending, Slicing }

// A file with no path is standard output.
pub type Output = file(Path?, Framing) | slices(read Drafts, Slicing, PictureFormat)

// This is the part of the writing that each core does for its own jobs. `top` is the row of the
// whole output that the bytes begin at.
pub fn Output.pack(self, top: Int, take bytes: List<u8>) -> List<Packed> {
  match self {
    :file(_, framing) => [framing.pack(top, bytes)]
    :slices(_, slicing, format) => {
      if bytes.is_empty() { return [] }
      row_size = slicing.whole.width * slicing.whole.layout.channels
      slicing.parts(top, top + bytes.size / row_size).map(part => {
        rows = bytes[(part.top - top) * row_size..(part.bottom - top) * row_size]
        Framing.of(slicing.header_of(part.slice), format).pack(part.top, rows)
      })
    }
  }
}

// Writes what `fill` adds, which is all that was packed, in order.
pub fn Output.write<E>(self, fill: fn(fn(Packed) fails io.Error) fails E | io.Error) {
  match self {
    :file(path, framing) => io.save_or_print(path, add => {
      var writer = Writer.begin(framing, add)
      fill(packed => writer.write(packed, add))
      writer.finish(add)
    })
    :slices(drafts, slicing, format) => {
      var draft = Draft.begin(drafts, slicing, format, 0)
      fill(packed => {
        slice = slicing.slice_at(packed.top)
        if slice != draft.slice {
          replace(edit draft, Draft.begin(drafts, slicing, format, slice)).finish()
        }

        draft.writer.write(packed, bytes => draft.file.add(bytes))
      })

      draft.finish()
    }
  }
}

// The slice that's being written. There may be thousands, so each is closed when the next begins.
type Draft { slice: Int, file: io.File, writer: Writer }

fn Draft.begin(drafts: Drafts, slicing: Slicing, format: PictureFormat, slice: Int) -> Draft {
  file = drafts.create(slicing.name_of(slice, ending_for(format, slicing.whole.layout.has_alpha)))
  writer = Writer.begin(Framing.of(slicing.header_of(slice), format), bytes => file.add(bytes))
  Draft { slice, file, writer }
}

fn Draft.finish(take self) {
  Draft { file, writer, .. } = take self
  writer.finish(bytes => file.add(bytes))
  file.close()
}

table ending_for(format: PictureFormat, has_alpha: Bool) -> Ending {
  :png    | _     => :png
  :netpbm | false => :ppm
  :netpbm | true  => :pam
}
