// Reads a coded episode a strip at a time, from a file or a pipe.
import io
import ./container
import ./failures { BadInput, bad_input }
import ./strip { Coded }

pub type Episode { reader: io.Reader, pub readonly header: container.Header, next: Int = 0 }

pub fn open(path: Path?) -> Episode {
  var reader = io.reader_or_stdin(path)
  _ = reader.fill(container.header_size)
  header = container.parse_header(reader.buffered()) catch problem {
    fail bad_input(reader, problem.message)
  }

  reader.skip(container.header_size)
  Episode { reader, header }
}

pub fn Episode.refusal(self, reason: Str) -> BadInput { bad_input(@reader, reason) }

pub fn Episode.name(self) -> Str { @reader.name }

pub fn damaged(file: Str, number: Int) -> BadInput {
  BadInput { file, reason: "strip {number} is damaged" }
}

pub fn Episode.damaged(self, number: Int) -> BadInput { damaged(@name(), number) }

fn Episode.cut_short(self) -> BadInput { @refusal("strip {@next} is cut short") }

// Skips to the strip, which can't be one that has been passed.
pub fn Episode.read_strip(edit self, number: Int) -> Coded {
  require @next <= number < @header.strip_count()

  while @next < number {
    end = @reader.position() + @next_frame_size()
    if not @reader.seek(end) { fail @cut_short() }
    @next += 1
  }

  size = @next_frame_size()
  if @reader.fill(size) < size { fail @cut_short() }
  coded = container.parse_frame(@header, u32(number), @reader.buffered()[..size])
    else fail @damaged(number)
  @reader.skip(size)
  @next += 1
  coded
}

// Whether the next strip can be read without waiting for it to arrive.
pub fn Episode.is_ready(self) -> Bool {
  if @reader.size() is not none { return true }
  bytes = @reader.buffered()
  bytes.size >= container.frame_head_size and bytes.size >= container.frame_size(bytes)
}

// The size may be damaged, so it's compared with the file's before any memory is set aside for it.
fn Episode.next_frame_size(edit self) -> Int {
  if @reader.fill(container.frame_head_size) < container.frame_head_size { fail @cut_short() }
  size = container.frame_size(@reader.buffered())
  if @reader.size() is some(end) and size > end - @reader.position() { fail @cut_short() }
  size
}

pub fn Episode.finish(edit self) {
  if @reader.fill(1) > 0 { fail @refusal("there's more data after the last strip") }
}
