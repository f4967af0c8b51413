// How the bytes of the pipeline's jobs make up a file.
import io
import ./netpbm { Header }
import ./png/writing as png
import ./zlib/adler

// A plain file has the jobs' bytes as they are. For a PNG, they're rows of pixels.
pub type Output = plain(head: List<u8>) | png(Header)

fn Output.head(self) -> List<u8> {
  match self {
    :plain(head) => head
    :png(header) => png.head(header)
  }
}

// A job's bytes as they're written, and their share of the file's checksum, if it has one.
pub data Packed { bytes: List<u8> = [], sum: adler.Sum = adler.Sum.new() }

fn Output.pack(self, take bytes: List<u8>) -> Packed {
  if self is :png(header) and not bytes.is_empty() {
    sum = png.pack_band(header, edit bytes)
    return Packed { bytes, sum }
  }

  Packed { bytes }
}

fn Output.tail(self, sum: adler.Sum) -> List<u8> {
  match self {
    :plain(_) => []
    :png(_) => png.tail(sum)
  }
}

// Where the jobs' bytes go. A file with no path is standard output.
pub type Target = file(Path?, Output)

// This is the part of the writing that each core does for its own jobs.
pub fn Target.pack(self, take bytes: List<u8>) -> List<Packed> {
  match self {
    :file(_, output) => [output.pack(bytes)]
  }
}

// Writes what `fill` adds, which is all that was packed, in order.
pub fn Target.write<E>(self, fill: fn(fn(Packed) fails io.Error) fails E | io.Error) {
  match self {
    :file(path, output) => io.save_or_print(path, add => {
      var sum = adler.Sum.new()
      add(output.head())
      fill(packed => {
        add(packed.bytes)
        sum = sum.then(packed.sum)
      })

      add(output.tail(sum))
    })
  }
}
