const pam =
  "P7\n# drawn by hand\nHEIGHT 2\nWIDTH 3\nDEPTH 4\nMAXVAL 255\nTUPLTYPE RGB_ALPHA\nENDHDR\n"

test "headers are read, with their comments" {
  expect parse_header(pam) == (Header { width: 3, height: 2, layout: :rgb_alpha }, pam.size)
  expect parse_header("P5 #a\n7#b\n 9 255\n") == (Header { width: 7, height: 9, layout: :gray }, 17)
}

test "a first pixel that looks like a blank or a comment isn't skipped" {
  expect parse_header("P6\n1 1\n255\n\n# ").1 == 11
}

test "a header that's written reads back" (header: Header) {
  expect parse_header(head(header)) == (header, head(header).size)
}

test "a header that's cut short asks for more" {
  for size in 2..pam.size { expect parse_header(pam[..size]) fails :cut_short }
}

test "pictures that can't be read exactly are refused" {
  expect parse_header("") fails :not_netpbm
  expect parse_header("P3\n1 1\n255\n") fails :not_netpbm
  expect parse_header("P6\n1 x\n255\n") fails :bad_header
  expect parse_header("P6\n1 1\n65535\n") fails :not_8_bits
  expect parse_header("P6\n0 1\n255\n") fails :bad_size
  expect parse_header("P6\n65536 1\n255\n") fails :bad_size
  expect parse_header(pam.replace("RGB_ALPHA", "CMYK")) fails :bad_layout
  expect parse_header(pam.replace("DEPTH 4", "DEPTH 3")) fails :bad_header
  expect parse_header(pam.replace("HEIGHT 2", "")) fails :bad_header
}
