// How the bytes of the pipeline's jobs make up a file.
import ./netpbm { Header }
import ./png/writing as png
import ./zlib/adler

// A plain file has the jobs' bytes as they are. For a PNG, they're rows of pixels.
pub type Output = plain(head: List<u8>) | png(Header)

pub fn Output.head(self) -> List<u8> {
  match self {
    :plain(head) => head
    :png(header) => png.head(header)
  }
}

// A job's bytes as they're written, and their share of the file's checksum, if it has one.
pub data Packed { bytes: List<u8> = [], sum: adler.Sum = adler.Sum.new() }

pub fn Output.pack(self, take bytes: List<u8>) -> Packed {
  if self is :png(header) and not bytes.is_empty() {
    sum = png.pack_band(header, edit bytes)
    return Packed { bytes, sum }
  }

  Packed { bytes }
}

pub fn Output.tail(self, sum: adler.Sum) -> List<u8> {
  match self {
    :plain(_) => []
    :png(_) => png.tail(sum)
  }
}
