// The terms and lemmas that only the proofs in targets.stet use.
part of targets

proof fn near_colors_are_admitted(targets: Targets, block: u16, y: u16) {
  require Int(y) * targets.blocks_across + block < targets.blocks.size
  claim every k in 0..lanes {
    every color: Rgb {
      if pixel.distance(color, targets.color_at(block, y, k)) <= targets.tolerance {
        targets.window_at(block, y, k).admits(color)
      }
    }
  }
}

// Each of the block's pixels has the window that its color and its ink call for.
spec fn is_described(
  block: Block,
  softs: [Soft],
  planes: [u8],
  ink: [u8],
  width: Width,
  index: Int,
  tolerance: u8,
) -> Bool {
  every k in 0..lanes {
    color = stored_color(planes, index, k)
    window_in(block, softs, color, k, tolerance)
      == Window.of(color, ink_in_lane(ink, width, index, k), tolerance)
  }
}

proof fn described_blocks_only_widen(
  all: [Block],
  softs: [Soft],
  planes: [u8],
  ink: [u8],
  width: Width,
  tolerance: u8,
) {
  require every index, block in all {
    is_described(block, softs, planes, ink, width, index, tolerance)
  }

  claim only_widens(all, softs, planes, tolerance)

  prove every index in 0..all.size {
    every k in 0..lanes {
      every other: Rgb {
        color = stored_color(planes, index, k)
        if pixel.distance(other, color) <= tolerance {
          Window.of(color, ink_in_lane(ink, width, index, k), tolerance).admits(other)
        }
      }
    }
  } by {
    pixel.near_colors_look_alike(
      other,
      stored_color(planes, index, k),
      ink_in_lane(ink, width, index, k),
      tolerance,
    )
  }
}

spec fn wanted_window(under: [u8], over: [u8], k: Int, tolerance: u8) -> Window {
  Window.of(stored_color(under, 0, k), rgba_at(over, k), tolerance)
}

// From `first` on, `softs` has the windows of the `listed` lanes that come before lane `end`.
spec fn lists(
  softs: [Soft],
  first: Int,
  listed: u64,
  end: Int,
  under: [u8],
  over: [u8],
  tolerance: u8,
) -> Bool {
  every k in 0..end {
    if has_bit(listed, k) {
      softs.get(first + rank(listed, k)) is some(soft)
        and soft.window == wanted_window(under, over, k, tolerance)
    }
  }
}

// Whether the color is within the tolerance of each lane's lightest and darkest levels.
spec fn suits(color: Rgb, lightest: Planes, darkest: Planes, tolerance: u8) -> Bool {
  every k in 0..lanes {
    is_between(color, color_in(lightest, k), color_in(darkest, k), tolerance)
  }
}

spec fn is_between(color: Rgb, lightest: Rgb, darkest: Rgb, tolerance: u8) -> Bool {
  lightest[0] - tolerance <= color[0] <= darkest[0] + tolerance
    and lightest[1] - tolerance <= color[1] <= darkest[1] + tolerance
    and lightest[2] - tolerance <= color[2] <= darkest[2] + tolerance
}

spec fn Targets.lanes_allow(self, color: Rgb, block: Int, y: Int, mask: u64) -> Bool {
  every k in 0..lanes {
    if has_bit(mask, k) { @window_at(block, y, k).admits(color) }
  }
}

spec fn Targets.row_allows(self, color: Rgb, y: Int, left: Int, right: Int) -> Bool {
  every x in left..right { @allows(color, x, y) }
}

proof fn row_grows(targets: Targets, color: Rgb, span: Span, block: u16, inside: u64) {
  require every k in 0..lanes {
    has_bit(inside, k) == (span.left <= block * lanes + k < span.right)
  }

  claim targets.row_allows(color, span.y, span.left, min((block + 1) * lanes, span.right))
    == (targets.row_allows(color, span.y, span.left, min(block * lanes, span.right))
      and targets.lanes_allow(color, block, span.y, inside))

  prove every k in 0..lanes {
    targets.allows(color, block * lanes + k, span.y)
      == targets.window_at(block, span.y, k).admits(color)
  }
}
