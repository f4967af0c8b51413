// How bytes that were made on several cores become one file: a head, the bytes in order, and a tail
// that may have their checksum.
import io
import ./netpbm
import ./png/writing as png
import ./raster { Header }
import ./zlib/adler

pub type PictureFormat = png | netpbm

// A plain file has the bytes as they are. For a PNG, they're rows of pixels.
pub type Framing = plain(head: List<u8>) | png(Header)

pub fn Framing.of(picture: Header, format: PictureFormat) -> Framing {
  match format {
    :png => :png(picture)
    :netpbm => :plain(netpbm.head(picture).into_bytes())
  }
}

fn Framing.head(self) -> List<u8> {
  match self {
    :plain(head) => head
    :png(header) => png.head(header)
  }
}

fn Framing.tail(self, sum: adler.Sum) -> List<u8> {
  match self {
    :plain(_) => []
    :png(_) => png.tail(sum)
  }
}

// Some bytes as they're written, and their share of the file's checksum, if it has one. `top` is
// the row of the run's whole output that they begin at.
pub data Packed { top: Int, bytes: List<u8>, sum: adler.Sum = adler.Sum.new() }

// Any core can do this, in any order.
pub fn Framing.pack(self, top: Int, take bytes: List<u8>) -> Packed {
  if self is :png(header) and not bytes.is_empty() {
    sum = png.pack_band(header, edit bytes)
    return Packed { top, bytes, sum }
  }

  Packed { top, bytes }
}

// A file that has been begun. Each step is given the `add` that writes to it.
pub type Writer { framing: Framing, sum: adler.Sum = adler.Sum.new() }

pub fn Writer.begin(take framing: Framing, add: fn([u8]) fails io.Error) -> Writer {
  add(framing.head())
  Writer { framing }
}

pub fn Writer.write(edit self, packed: Packed, add: fn([u8]) fails io.Error) {
  add(packed.bytes)
  @sum = @sum.then(packed.sum)
}

pub fn Writer.finish(take self, add: fn([u8]) fails io.Error) { add(@framing.tail(@sum)) }
