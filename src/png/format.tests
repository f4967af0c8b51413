pub fn header_fields(width: Int, height: Int, depth: u8, color_type: u8) -> List<u8> {
  concat([u32(width).be_bytes(), u32(height).be_bytes(), [depth, color_type, 0, 0, 0]])
}

// Reads a row of three pixels.
fn pixels(depth: u8, color_type: u8, row: [u8], palette: [u8]?, transparency: [u8]?) -> List<u8> {
  format = Format.of(header_fields(3, 1, depth, color_type), palette, transparency)
  var out = List<u8>()
  format.expand(row, edit out)
  expect out.size == 3 * format.header.layout.channels
  expect format.header.layout.has_alpha == (color_type is 4 | 6 or transparency is not none)
  out
}

fn levels(depth: u8, row: [u8]) -> List<u8> {
  pixels(depth, 0, row, none, none).chunks(3).map(color => color[0])
}

test "gray is stretched to 255, and a row's spare bits are ignored" {
  expect levels(1, [0b1011_1111]) == [255, 0, 255]
  expect levels(2, [0b0110_1101]) == [85, 170, 255]
  expect levels(4, [0x1e, 0xf7]) == [17, 238, 255]
  expect levels(8, [0, 7, 255]) == [0, 7, 255]
}

test "the color that's named as transparent is clear, and keeps its levels" {
  expect pixels(2, 0, [0b0110_0100], none, each([0, 1], [1, 5]))
    == [85, 85, 85, 0, 170, 170, 170, 255, 85, 85, 85, 0]
  expect pixels(8, 2, "abcabdcba", none, "\0a\0b\0c") == concat(["abc\0abd", [255], "cba", [255]])
}

test "a palette's colors are solid unless they're given an alpha" {
  expect pixels(2, 3, [0b1000_0111], "abcdefghi", none) == "ghiabcdef".bytes
  expect pixels(8, 3, [2, 0, 1], "abcdefghi", "XY") == concat(["ghi", [255], "abcXdefY"])
  expect pixels(2, 3, [0b0000_1100], "abcdefghi", none) fails :not_in_palette
}

test "other pixels are as they're stored, whatever palette is suggested" {
  expect pixels(8, 2, "abcdefghi", "xyz", none) == "abcdefghi".bytes
  expect pixels(8, 4, "abcdef", none, none) == "abcdef".bytes
  expect pixels(8, 6, "abcdefghijkl", "xyz", none) == "abcdefghijkl".bytes
}

test "only the standard's depths and color types are read" {
  for color_type in 0..8 {
    for depth in 0..=33 {
      fields = header_fields(1, 1, u8(depth), u8(color_type))
      palette: [u8]? = if color_type == 3 { "abc" } else { none }
      match (color_type, depth) {
        (0 | 3, 1 | 2 | 4) | (0 | 2 | 3 | 4 | 6, 8) => _ = Format.of(fields, palette, none)
        (0 | 2 | 4 | 6, 16) => expect Format.of(fields, palette, none) fails :sixteen_bits
        else => expect Format.of(fields, palette, none) fails :bad_header
      }
    }
  }
}

test "a header with an unknown method or a size that's out of range is refused" {
  start = copy header_fields(1, 1, 8, 2)[..10]
  expect Format.of(start + [0, 0, 1], none, none) fails :interlaced
  for rest in ["\u{1}\0\0", "\0\u{1}\0", "\0\0\u{2}", "\0\0"] {
    expect Format.of(concat([start, rest]), none, none) fails :bad_header
  }

  for (width, height) in [(0, 1), (1, 0), (65_536, 1), (1, 1 << 31)] {
    expect Format.of(header_fields(width, height, 8, 2), none, none) fails :bad_size
  }
}

test "a palette or a transparency chunk that doesn't suit the picture is refused" {
  expect pixels(8, 3, [], each(none, "", "abcd"), none) fails :bad_palette
  expect pixels(1, 3, [], "abcdefghi", none) fails :bad_palette
  expect pixels(8, each(0, 4), [], "abc", none) fails :bad_palette
  expect pixels(8, 3, [], "abc", "XY") fails :bad_transparency
  expect pixels(8, each(0, 2), [], none, "abcd") fails :bad_transparency
  expect pixels(8, each(4, 6), [], none, each("ab", "abcdef")) fails :bad_transparency
}
