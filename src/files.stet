// Reads pictures and coded episodes a strip at a time, from files or pipes.
import io
import ./container
import ./netpbm
import ./strip { Coded }

// A file that can be read, but doesn't hold what it should.
pub data BadInput { file: Text, reason: Text }

pub type Picture { reader: io.Reader, pub readonly header: netpbm.Header }

pub fn open_picture(path: Path?) -> Picture {
  var reader = io.reader_or_stdin(path), wanted = 16
  loop {
    has_ended = reader.fill(wanted) < wanted
    (header, size) = netpbm.parse_header(reader.buffered()) catch problem {
      if has_ended or problem is not :cut_short { fail bad_input(reader, problem.message) }
      wanted = 2 * reader.buffered().size
      continue
    }

    reader.skip(size)
    return Picture { reader, header }
  }
}

pub fn Picture.refusal(self, reason: Str) -> BadInput { bad_input(@reader, reason) }

pub fn Picture.read_rows(edit self, rows: Int) -> List<u8> {
  size = rows * @header.width * @header.layout.channels
  var bytes = List<u8>()
  bytes.reserve(size)
  while bytes.size < size {
    count = min(@reader.fill(1), size - bytes.size)
    if count == 0 { fail @refusal(netpbm.Problem.cut_short.message) }
    bytes.extend(@reader.buffered()[..count])
    @reader.skip(count)
  }

  bytes
}

// Rows that the header doesn't count would otherwise be lost without a word.
pub fn Picture.finish(edit self) {
  if @reader.fill(1) > 0 {
    fail @refusal("there's more data after the picture's last row")
  }
}

pub type Episode { reader: io.Reader, pub readonly header: container.Header, next: Int = 0 }

pub fn open_episode(path: Path?) -> Episode {
  var reader = io.reader_or_stdin(path)
  _ = reader.fill(container.header_size)
  header = container.parse_header(reader.buffered()) catch problem {
    fail bad_input(reader, problem.message)
  }

  reader.skip(container.header_size)
  Episode { reader, header }
}

pub fn Episode.refusal(self, reason: Str) -> BadInput { bad_input(@reader, reason) }

pub fn Episode.damaged(self, number: Int) -> BadInput { @refusal("strip {number} is damaged") }

fn Episode.cut_short(self) -> BadInput { @refusal("strip {@next} is cut short") }

// Skips to the strip, which can't be one that has been passed.
pub fn Episode.read_strip(edit self, number: Int) -> Coded {
  require @next <= number < @header.strip_count()

  while @next < number {
    end = @reader.position() + @next_frame_size()
    if not @reader.seek(end) { fail @cut_short() }
    @next += 1
  }

  size = @next_frame_size()
  if @reader.fill(size) < size { fail @cut_short() }
  coded = container.parse_frame(@header, u32(number), @reader.buffered()[..size])
    else fail @damaged(number)
  @reader.skip(size)
  @next += 1
  coded
}

// The size may be damaged, so it's compared with the file's before any memory is set aside for it.
fn Episode.next_frame_size(edit self) -> Int {
  if @reader.fill(container.frame_head_size) < container.frame_head_size { fail @cut_short() }
  size = container.frame_size(@reader.buffered())
  if @reader.size() is some(end) and size > end - @reader.position() { fail @cut_short() }
  size
}

pub fn Episode.finish(edit self) {
  if @reader.fill(1) > 0 { fail @refusal("there's more data after the last strip") }
}

fn bad_input(reader: io.Reader, reason: Str) -> BadInput { BadInput { file: reader.name, reason } }
