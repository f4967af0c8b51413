import random
import ./pixel { Rgba }
import ./plain/borders as plain_borders
import ./plain/flood as plain
import ./plain/target as plain_target

// Floods black from the top left corner. In the rows, x is black, . is white and # is solid ink.
fn flooded(rows: [Str]) -> Text {
  marks = rows.join("")
  colors = marks.bytes.map(mark => [if mark == 'x' { u8(0) } else { 255 }; 3])
  ink = marks.bytes.map(mark => Rgba { color: [0, 0, 0], alpha: if mark == '#' { 255 } else { 0 } })
  width = rows[0].size
  wanted = targets.of_pixels(colors, ink, width, 2)

  var flooder = Flooder(wanted), reached = copy marks.bytes
  for span in flooder.flood(:flat([1, 1, 1]), [Span { y: 0, left: 0, right: 1 }]).spans {
    for at in span.start(width)..span.end(width) {
      expect reached[at] == 'x'
      reached[at] = 'O'
    }
  }

  reached.chunks(width).map(row => row.utf8_lossy()).join(" ")
}

test "a flood goes round corners, but not across another color" {
  expect flooded(["x.xx.x", "x.x..x", "xxx.xx"]) == "O.OO.x O.O..x OOO.xx"
}

test "a flood hops over a line in any direction, but not over a slab of ink" {
  expect flooded(["x##x", "#..#", "x.x#", "..#x"]) == "O##O #..# O.x# ..#O"
  expect flooded(["x.x", "x.#", "x#x"]) == "O.O O.# O#O"
  expect flooded(["x" + "#".repeat(max_hop) + "x"]).ends_with("O")
  expect flooded(["x" + "#".repeat(max_hop + 1) + "x"]).ends_with("x")
}

type Across = Int where 1 <= it <= 200

// Blotches of white, solid ink, and two dark grays that one fill can pass for.
fn blotches(width: Int, edit rng: random.Rng) -> (List<pixel.Rgb>, List<Rgba>) {
  var kinds = List<Int>()
  (rows, steadiness) = (1 + rng.below(30), 1 << rng.below(7))
  for at in 0..width * rows {
    source = if rng.below(2) == 0 { at - 1 } else { at - width }
    kinds.push(if source >= 0 and rng.below(steadiness) > 0 { kinds[source] } else { rng.below(4) })
  }

  colors = kinds.map(kind => [if kind == 0 { u8(255) } else { u8(kind) }; 3])
  (colors, kinds.map(kind => Rgba { color: [0, 0, 0], alpha: if kind == 1 { 255 } else { 0 } }))
}

test "a flood can grow only with a fill that crosses its rim" (width: Across, seed: u64) {
  var rng = random.new(seed)
  (colors, ink) = blotches(width, edit rng)
  wanted = targets.of_pixels(colors, ink, width, 2)
  var flooder = Flooder(wanted)
  x = u16(rng.below(width))
  first = flooder.flood(:flat([0; 3]), [Span { y: 0, left: x, right: x + 1 }])
  second = flooder.flood(:flat([2; 3]), first.spans)
  if not flooder.crosses(:flat([2; 3]), first.rim) {
    expect second.spans.sum(span => span.size()) == first.spans.sum(span => span.size())
  }

  expect not flooder.crosses(:flat([2; 3]), second.rim)
}

test "a flood finds the plain one's spans, in its order" (width: Across, seed: u64) {
  var rng = random.new(seed)
  (colors, ink) = blotches(width, edit rng)
  rows = ink.size / width
  (wanted, listed) =
    (targets.of_pixels(colors, ink, width, 2), plain_target.targets(colors, ink, 2))
  var flooder = Flooder(wanted), plain_flooder = plain.Flooder(listed, width)
  for level in [u8(255), 0, 2, 2] {
    (left, y) = (u16(rng.below(width)), u16(rng.below(rows)))
    right = u16(left + 1 + rng.below(width - left))
    spans = flooder.flood(:flat([level; 3]), [Span { y, left, right }]).spans
    plain_spans = plain_flooder.flood(:flat([level; 3]), [plain_borders.Span { y, left, right }])
    expect spans.map(span => (span.y, span.left, span.right))
      == plain_spans.map(span => (span.y, span.left, span.right))
    for span in spans { flooder.close(span) }
    for span in plain_spans { plain_flooder.close(span) }
  }
}
