// A PNG is a signature and then chunks. Each has a size, a name, its contents and a CRC-32 of the
// last two. A chunk may be gigabytes long, so they're read a piece at a time.
import crc
import ./problem { Problem }

pub const signature: [u8; 8] = [0x89, 'P', 'N', 'G', '\r', '\n', 0x1a, '\n']

// The limit on a chunk's size, and on a picture's width and height.
pub const max_number = 0x7fff_ffff

// The most bytes that `Splitter.read` needs at once.
pub const lookahead = 8

// They have to come in this order, except that optional chunks may be anywhere after the header.
pub table Kind | label: Str | max_size: Int | is_held: Bool {
  header       | "IHDR"     | 13            | true
  palette      | "PLTE"     | 768           | true
  transparency | "tRNS"     | 256           | true
  pixels       | "IDAT"     | max_number    | false
  end          | "IEND"     | 0             | false
  optional     | ""         | max_number    | false
}

pub type Event =
  | nothing
  | began(Kind)
  | pixels  // The bytes that were read are compressed pixels.
  | ended(Kind, held: List<u8>)

type Part = signature | head | contents(left: Size) | end

// `furthest` is the last kind that wasn't optional.
pub type Splitter {
  next: Part = :signature,
  current: Kind = :optional,
  furthest: Kind? = none,
  sum: u32 = 0,
  held: List<u8> = [],
}

pub fn Splitter.new() -> Splitter { Splitter {} }

pub fn Splitter.has_ended(self) -> Bool { @next is :end }

// Reads some of `bytes`, which have to be at least `lookahead` or else the rest of the file.
// Returns how many it read.
pub fn Splitter.read(edit self, bytes: [u8]) -> (Event, Int) fails Problem {
  match @next {
    :signature => {
      if first(bytes, 8) != signature { fail :bad_signature }
      @next = :head
      (:nothing, 8)
    }
    :head => {
      @begin(first(bytes, 8))
      (:began(@current), 8)
    }
    :contents(0) => {
      if first(bytes, 4).load_be32(0) != @sum { fail :wrong_checksum }
      @next = if @current is :end { :end } else { :head }
      (:ended(@current, @held.take()), 4)
    }
    :contents(left) => {
      if bytes.is_empty() { fail :cut_short }
      piece = bytes.first_items(left)
      @next = :contents(left - piece.size)
      @sum = crc.crc32(@sum, piece)
      if @current.is_held { @held.extend(piece) }
      (if @current is :pixels { :pixels } else { :nothing }, piece.size)
    }
    :end => fail :runs_on
  }
}

fn first(bytes: [u8], count: Size) -> [u8] fails Problem {
  bytes.slice(0, count) else fail :cut_short
}

fn Splitter.begin(edit self, head: [u8]) fails Problem {
  require head.size == 8

  (size, label) = (head.load_be32(0), head[4..])
  kind = kind_of(label) else fail :bad_chunk
  if size > kind.max_size { fail :bad_chunk }
  if not @allows(kind) { fail :out_of_order }
  if kind is not :optional { @furthest = kind }
  (@next, @current, @sum) = (:contents(size), kind, crc.crc32(0, label))
}

// A chunk that a reader may ignore has a name that begins with a small letter.
fn kind_of(label: [u8]) -> Kind? {
  require label.size == 4

  if Kind.all.first_where(kind => kind.label.bytes == label) is some(kind) { return kind }
  if label.all(c => c.is_letter()) and label[0] is 'a'..='z' { :optional } else { none }
}

fn Splitter.allows(self, kind: Kind) -> Bool {
  furthest = @furthest else return kind is :header
  match kind {
    :optional => true
    :end => furthest is :pixels
    :pixels => furthest is not :pixels or @current is :pixels
    :header | :palette | :transparency => Int(kind) > Int(furthest)
  }
}

pub fn add(edit out: List<u8>, label: Str, contents: [u8]) {
  require label.size == 4 and contents.size <= max_number

  out.put_be32(u32(contents.size))
  out.extend(label)
  out.extend(contents)
  out.put_be32(crc.crc32(crc.crc32(0, label), contents))
}
