fn cut(height: Height, slice_rows: Height) -> Slicing {
  Slicing { whole: Header { width: 2, height, layout: :rgb }, slice_rows }
}

fn heights(slicing: Slicing) -> List<Int> {
  List.filled_by(slicing.count(), slice => Int(slicing.header_of(slice).height))
}

expect heights(cut(5, 3)) == [3, 2]
expect heights(cut(6, 3)) == [3, 3]
expect heights(cut(5, 0xffff_ffff)) == [5]
expect heights(cut(0xffff_ffff, 0xffff_fffe)) == [0xffff_fffe, 1]

test "each row is in the part for its own slice" {
  (slicing, top) = (cut(9, each(1..=10)), each(0..9))
  owners = List
    .filled_by(slicing.count(), slice => slice)
    .flat_map(slice => List.filled(slicing.header_of(slice).height, slice))
  for bottom in top + 1..=9 {
    var seen = List<Int>()
    for part in slicing.parts(top, bottom) {
      expect part.top == top + seen.size and part.top < part.bottom
      seen.grow_by(part.bottom - part.top, part.slice)
    }

    expect seen == owners[top..bottom]
  }
}

test "names have three digits, or as many as the last one needs" {
  (count, first, last) = each(
    (1, "001.png", "001.png"),
    (156, "001.png", "156.png"),
    (999, "001.png", "999.png"),
    (1000, "0001.png", "1000.png"),
    (1200, "0001.png", "1200.png"),
    (0x7fff_ffff, "0000000001.png", "2147483647.png"),
  )

  slicing = cut(2 * count, 2)
  expect slicing.name_of(0, :png) == first and slicing.name_of(count - 1, :png) == last
}

expect ["1.png", "0002.ppm", "0.pam", "{"9".repeat(40)}.png"].all(name => is_drawn_name(name))

test "no other name is taken for an old slice's" {
  for name in [
    "", "001", "001.", ".png", "001.PNG", "001.Png", "001.pgm", "001png", "001.pngx", "001.png.bak",
    "1.2.png", "001.png.png", ".001.png", "a001.png", "001a.png", "+1.png", "-1.png", " 1.png",
    "1 .png", "1.png\n", "١.png",
  ] {
    expect not is_drawn_name(name)
  }
}
