import ./pixel { Rgba }

// Floods black from the top left corner. In the rows, x is black, . is white and # is solid ink.
fn flooded(rows: [Str]) -> Text {
  marks = rows.join("")
  colors = marks.bytes.map(mark => [if mark == 'x' { u8(0) } else { 255 }; 3])
  ink = marks.bytes.map(mark => Rgba { color: [0, 0, 0], alpha: if mark == '#' { 255 } else { 0 } })
  width = rows[0].size
  wanted = targets.of_pixels(colors, ink, width, 2)

  var flooder = Flooder(wanted), reached = copy marks.bytes
  for span in flooder.flood(:flat([1, 1, 1]), [Span { y: 0, left: 0, right: 1 }]) {
    for at in span.start(width)..span.end(width) {
      expect reached[at] == 'x'
      reached[at] = 'O'
    }
  }

  reached.chunks(width).map(row => row.utf8_lossy()).join(" ")
}

test "a flood goes round corners, but not across another color" {
  expect flooded(["x.xx.x", "x.x..x", "xxx.xx"]) == "O.OO.x O.O..x OOO.xx"
}

test "a flood hops over a line in any direction, but not over a slab of ink" {
  expect flooded(["x##x", "#..#", "x.x#", "..#x"]) == "O##O #..# O.x# ..#O"
  expect flooded(["x.x", "x.#", "x#x"]) == "O.O O.# O#O"
  expect flooded(["x" + "#".repeat(max_hop) + "x"]).ends_with("O")
  expect flooded(["x" + "#".repeat(max_hop + 1) + "x"]).ends_with("x")
}
