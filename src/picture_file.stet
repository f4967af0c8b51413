// Reads a PNG or a Netpbm picture a strip at a time, from a file or a pipe.
import io
import ./failures { BadInput, bad_input }
import ./netpbm
import ./png/problem { Problem }
import ./png/reading as png
import ./raster

// Netpbm's rows need no decoder.
pub type Picture {
  reader: io.Reader,
  decoder: png.Decoder? = none,
  pub readonly header: raster.Header,
  pub readonly can_seek: Bool,
  pub readonly rows_left: Int,
}

// A piece of a picture that's smaller than this isn't worth a read of its own.
const min_stored_size = 32_768

// Some of a picture's bytes. Those in a plain file are left for the core that needs them to read.
pub type Piece = held(List<u8>) | stored(at: Int, size: Int)

// Puts the bytes in `buffer`. `file` is the one that the picture was opened from.
pub fn Piece.load(take self, file: io.File?, edit buffer: List<u8>) {
  match take self {
    :held(bytes) => buffer = bytes
    :stored(at, size) => {
      source = file else panic("only a file's pieces are left in it")
      buffer.truncate(size)
      buffer.grow_to(size, 0)
      if source.read_at(at, edit buffer) < size { fail source.error(:busy) }
    }
  }
}

// Reads standard input if there's no file.
pub fn open(file: io.File?) -> Picture {
  reader = if file is some(source) { source.reader() } else { io.stdin() }
  can_seek = file is not none and reader.size() is not none
  read_header(reader, can_seek)
}

// A slice is closed before its rows are coded, so none of them can be left in it.
pub fn open_slice(path: Path) -> Picture { read_header(io.reader(path), can_seek: false) }

fn read_header(take reader: io.Reader, can_seek: Bool) -> Picture {
  var wanted = 16
  _ = reader.fill(wanted)
  if png.is_png(reader.buffered()) {
    decoder = png.open(edit reader) catch Problem(e) { fail bad_input(reader, e.message) }
    header = decoder.header()
    return Picture { reader, decoder, header, can_seek: false, rows_left: header.height }
  }

  loop {
    has_ended = reader.fill(wanted) < wanted
    (header, size) = netpbm.parse_header(reader.buffered()) catch problem {
      if has_ended or problem is not :cut_short { fail bad_input(reader, problem.message) }
      wanted = 2 * reader.buffered().size
      continue
    }

    reader.skip(size)
    return Picture { reader, header, can_seek, rows_left: header.height }
  }
}

pub fn Picture.name(self) -> Str { @reader.name }

pub fn Picture.refusal(self, reason: Str) -> BadInput { bad_input(@reader, reason) }

// Clears `is_solid` unless the rows hide all that's beneath them. If it's clear already, rows that
// are left in the file aren't even read.
pub fn Picture.next_rows(edit self, rows: Int, edit is_solid: Bool) -> Piece {
  require 0 < rows <= @rows_left

  @rows_left -= rows
  (at, size) = (@reader.position(), rows * @header.width * @header.layout.channels)
  is_stored = @can_seek and size >= min_stored_size
  if is_stored and not is_solid {
    if not @reader.seek(at + size) { fail @refusal(netpbm.Problem.cut_short.message) }
    return :stored(at, size)
  }

  bytes = if edit @decoder is some(decoder) {
    decoder.read_rows(edit @reader, rows, is_last: @rows_left == 0) catch Problem(e) {
      fail bad_input(@reader, e.message)
    }
  } else {
    @read_bytes(size)
  }

  is_solid = is_solid and raster.is_solid(bytes, @header.layout)

  // Many stored strips may be waiting for a core, so one isn't held just because it has been read.
  if is_stored { :stored(at, size) } else { :held(bytes) }
}

fn Picture.read_bytes(edit self, size: Int) -> List<u8> {
  var bytes = List<u8>()
  bytes.reserve(size)
  while bytes.size < size {
    count = min(@reader.fill(1), size - bytes.size)
    if count == 0 { fail @refusal(netpbm.Problem.cut_short.message) }
    bytes.extend(@reader.buffered()[..count])
    @reader.skip(count)
  }

  bytes
}

// Rows that the header doesn't count would otherwise be lost without a word.
pub fn Picture.finish(edit self) {
  if @reader.fill(1) > 0 {
    fail @refusal("there's more data after the picture's last row")
  }
}
