const header = Header { width: 800, height: 600, strip_rows: 256, tolerance: 2 }

test "the header's fields, worked by hand" {
  expect header.bytes()[..13] == concat(["CMF1", [0x20, 3, 0x58, 2, 0, 0, 0, 1, 2]])
}

test "the strips cover the episode" {
  expect header.strip_count() == 3
  expect [0, 1, 2].map(number => header.format_of(number).rows) == [256, 256, 88]
  expect Header { ..header, height: 512 }.strip_count() == 2
}

test "headers and frames read back" (any: Header, number: u32, coded: Coded) {
  expect parse_header(any.bytes()) == any
  bytes = frame(any, number, coded)
  expect frame_size(bytes) == bytes.size
  expect parse_frame(any, number, bytes) == coded
}

test "a frame is refused in another place, or under another header" {
  bytes = frame(header, 1, Coded { colors: [1, 2], ink: [3] })
  expect parse_frame(header, 2, bytes) is none
  expect parse_frame(Header { ..header, tolerance: 3 }, 1, bytes) is none
}
