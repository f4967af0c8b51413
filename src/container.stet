// The layout of a coded episode: a header, and then a frame for each strip, from the top down.
// Numbers are little-endian.
//
//   header  4 bytes  "CMF1"              frame  4 bytes  the size of the colors
//           2        width                      4        the size of the ink
//           4        height                     4        checksum
//           2        rows in a strip            …        the colors
//           1        tolerance                  …        the ink
//           4        CRC-32 of those
//
// A frame's checksum is the CRC-32 of the header's fields, the strip's number in 4 bytes, the two
// sizes, the colors and the ink. So a frame that turns up in the wrong place is refused too.
import crc
import ./raster { Height, Width }
import ./strip { Coded, Format, Rows }

const magic = "CMF1"
const fields_size = 13
pub const header_size = fields_size + 4
pub const frame_head_size = 12

pub data Header { width: Width, height: Height, strip_rows: Rows, tolerance: u8 }

pub table Problem | message: Str {
  not_coded       | "it isn't a file that comicfill wrote"
  bad_header      | "its header is damaged"
}

pub fn Header.strip_count(self) -> Int { @height.ceil_div(@strip_rows) }

// The last strip has whatever rows are left.
pub fn Header.format_of(self, number: Int) -> Format {
  require 0 <= number < @strip_count()

  // The strips cover the episode, with no row left out or repeated.
  claim number * @strip_rows + result.rows
    == if number + 1 < @strip_count() { (number + 1) * @strip_rows } else { @height }
  claim result.width == @width and result.tolerance == @tolerance

  rows = min(@strip_rows, @height - number * @strip_rows)
  Format { width: @width, rows, tolerance: @tolerance }
}

fn Header.fields(self) -> List<u8> {
  var out = copy magic.bytes
  out.put_le16(u16(@width))
  out.put_le32(u32(@height))
  out.put_le16(u16(@strip_rows))
  out.push(@tolerance)
  out
}

pub fn Header.bytes(self) -> List<u8> {
  claim parse_header(result) == self and result.size == header_size

  var out = @fields()
  out.put_le32(crc.crc32(0, out))
  out
}

pub fn parse_header(bytes: [u8]) -> Header fails Problem {
  claim never panics

  if not bytes.starts_with(magic) { fail :not_coded }
  if bytes.size < header_size { fail :bad_header }
  if bytes.load_le32(fields_size) != crc.crc32(0, bytes[..fields_size]) { fail :bad_header }
  Header {
    width: Width.of(bytes.load_le16(4)) else fail :bad_header,
    height: Height.of(bytes.load_le32(6)) else fail :bad_header,
    strip_rows: Rows.of(bytes.load_le16(10)) else fail :bad_header,
    tolerance: bytes[12],
  }
}

pub fn frame(header: Header, number: u32, coded: Coded) -> List<u8> {
  claim parse_frame(header, number, result) == coded and frame_size(result) == result.size

  var sizes = List<u8>()
  sizes.put_le32(u32(coded.colors.size))
  sizes.put_le32(u32(coded.ink.size))
  body = coded.colors + coded.ink
  concat([sizes, checksum(header, number, sizes, body).le_bytes(), body])
}

// The size of a whole frame, which is all that a reader needs to skip it.
pub fn frame_size(head: [u8]) -> Int {
  require head.size >= frame_head_size

  frame_head_size + Int(head.load_le32(0)) + head.load_le32(4)
}

// Returns none if the frame is damaged.
pub fn parse_frame(header: Header, number: u32, bytes: [u8]) -> Coded? {
  claim never panics

  // Nothing is accepted unless its checksum is right for this header and this place.
  claim if result is some(coded) {
    bytes.size >= frame_head_size
      and bytes[frame_head_size..] == coded.colors + coded.ink
      and bytes.load_le32(8) == checksum(header, number, bytes[..8], bytes[frame_head_size..])
  }

  if bytes.size < frame_head_size or bytes.size != frame_size(bytes) { return none }
  body = bytes[frame_head_size..]
  if bytes.load_le32(8) != checksum(header, number, bytes[..8], body) { return none }
  colors_size = Int(bytes.load_le32(0))
  Coded { colors: body[..colors_size], ink: body[colors_size..] }
}

fn checksum(header: Header, number: u32, sizes: [u8], body: [u8]) -> u32 {
  place = crc.crc32(crc.crc32(0, header.fields()), number.le_bytes())
  crc.crc32(crc.crc32(place, sizes), body)
}
