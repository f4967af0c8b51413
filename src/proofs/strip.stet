// The terms and lemmas that only the proofs in strip.stet use.
part of strip

// The color that the targets have for a pixel, in reading order.
spec fn target_color(targets: Targets, at: Int) -> Rgb {
  opaque
  x = at % targets.width
  targets.color_at(x / blocks.lanes, at / targets.width, x % blocks.lanes)
}

// With the ink on top, each pixel is within the tolerance of its target's color.
spec fn meets(seen: [Rgb], targets: Targets, ink: [u8], format: Format) -> Bool {
  seen.size == format.width * format.rows and every at, color in seen {
    pixel.looks_alike(color, target_color(targets, at), rgba_at(ink, at), format.tolerance)
  }
}

// The same, of the bytes that have been decoded so far.
spec fn starts_to_meet(seen: [u8], targets: Targets, ink: [u8], tolerance: u8) -> Bool {
  every at in 0..seen.size / 3 {
    pixel.looks_alike(rgb_at(seen, at), target_color(targets, at), rgba_at(ink, at), tolerance)
  }
}

// And of a row's first `count` pixels.
spec fn row_meets(
  row: [u8],
  targets: Targets,
  y: Int,
  ink: [u8],
  tolerance: u8,
  count: Int,
) -> Bool {
  every x in 0..count {
    pixel.looks_alike(
      rgb_at(row, x),
      targets.color_at(x / blocks.lanes, y, x % blocks.lanes),
      rgba_at(ink, x),
      tolerance,
    )
  }
}

proof fn another_row_meets(
  seen: [u8],
  row: [u8],
  targets: Targets,
  y: Int,
  ink: [u8],
  tolerance: u8,
) {
  spec width = targets.width

  require y >= 0,
    seen.size == 3 * (y * width),
    row.size >= 3 * width,
    ink.size >= 4 * (y * width + width)
  require starts_to_meet(seen, targets, ink, tolerance)
  require row_meets(
    row,
    targets,
    y,
    ink[4 * (y * width)..4 * (y * width + width)],
    tolerance,
    width,
  )

  claim starts_to_meet(seen + row[..3 * width], targets, ink, tolerance)

  more = seen + row[..3 * width]
  prove every at in y * width..y * width + width {
    pixel.looks_alike(rgb_at(more, at), target_color(targets, at), rgba_at(ink, at), tolerance)
  } by {
    x = at - y * width
    prove rgb_at(more, at) == rgb_at(row, x)
  }
}

proof fn meeting_the_targets_looks_alike(
  seen: [Rgb],
  targets: Targets,
  colors: [u8],
  ink: [u8],
  format: Format,
) {
  require targets.width == format.width, targets.rows == format.rows
  require targets.stand_for(colors, ink, format.tolerance), meets(seen, targets, ink, format)
  claim every at, color in seen {
    pixel.looks_alike(color, rgb_at(colors, at), rgba_at(ink, at), format.tolerance)
  }

  prove every at in 0..seen.size {
    rgba_at(ink, at).alpha == pixel.solid or target_color(targets, at) == rgb_at(colors, at)
  }
}

// As much of `first..end` as there is so far.
spec fn part_of(bytes: [u8], first: Int, end: Int) -> [u8] {
  if 0 <= first <= min(end, bytes.size) { bytes[first..min(end, bytes.size)] } else { [] }
}

// A row's pixels are all above the view, all in it or all below it.
proof fn row_place(view: View, y: Int, width: Width) {
  claim 0 <= view.top * width <= view.bottom * width
  claim if y < view.top {
    y * width + width <= view.top * width
  } else {
    view.top * width <= y * width
  }

  claim if y < view.bottom {
    y * width + width <= view.bottom * width
  } else {
    view.bottom * width <= y * width
  }
}

// `count` pixels of both layers have been decoded, and `added` is the page's from `first` to `end`.
spec fn has_drawn(added: [u8], colors: [u8], ink: [u8], first: Int, end: Int, count: Int) -> Bool {
  colors.size == 3 * count
    and ink.size == 4 * count
    and added.size == 3 * max(min(end, count) - first, 0)
    and every at in first..min(end, count) {
      rgb_at(added, at - first) == pixel.composite(rgb_at(colors, at), rgba_at(ink, at))
    }
}

proof fn draws_another_row(
  added: [u8],
  colors: [u8],
  ink: [u8],
  first: Int,
  end: Int,
  count: Int,
  drawn: [u8],
  row: [u8],
  over: [u8],
  width: Width,
) {
  require has_drawn(added, colors, ink, first, end, count), 0 <= first <= end
  require row.size == 3 * width, over.size == 4 * width
  require if first <= count and count + width <= end {
    page.is_inked(drawn, row, over, width)
  } else {
    drawn.size == 0 and (count + width <= first or end <= count)
  }

  claim has_drawn(added + drawn, colors + row, ink + over, first, end, count + width)

  prove every at in first..min(end, count + width) {
    rgb_at(added + drawn, at - first)
      == pixel.composite(rgb_at(colors + row, at), rgba_at(ink + over, at))
  } by {
    if at >= count {
      prove rgb_at(added + drawn, at - first) == rgb_at(drawn, at - count)
    }
  }
}
