import ./fill { Ramp }
import ./pixel { Rgba }

const size = 32
const all_rows: List<Span> = List.filled_by(size, y => Span { y: u16(y), left: 0, right: size })

fn grays(level_at: fn(Int, Int) -> Int) -> Targets {
  colors = List.filled_by(size * size, at => [u8(level_at(at % size, at / size)); 3])
  targets.of_pixels(colors, colors.map(_ => Rgba { color: [0, 0, 0], alpha: 0 }), size, 2)
}

fn chosen(targets: Targets, grown: Fill, stored: [Fill]) -> Fill {
  region = Region { spans: all_rows, targets }
  expect test_fill(region, grown)
  best = choose(region, grown, stored)
  expect test_fill(region, best)
  best
}

// A costly way to draw a gradient that runs down: as a far-off glow, with five stops.
fn distant_glow(top: Int, rise: Int) -> Fill {
  :graded(
    :round(size, -20_000),
    Ramp(10_000, size, List.filled_by(5, i => [u8(top + i * rise / 4); 3])),
  )
}

test "a gradient that stays within the tolerance is flat, and one level more isn't" {
  expect chosen(grays((_, y) => 100 + y * 5 / size), distant_glow(100, 4), []) == :flat([102; 3])
  expect chosen(grays((_, y) => 100 + y * 6 / size), distant_glow(100, 4), []) is :graded(_, _)
}

test "a straight gradient is preferred to a glow, with as few stops as pass" {
  expect chosen(grays((_, y) => 100 + 2 * y), distant_glow(100, 64), [])
    == :graded(:down(0), Ramp(0, 31, [[100; 3], [162; 3]]))
}

test "a fill that's stored already is preferred to any new one, but only if it passes" {
  targets = grays((_, _) => 100)
  expect chosen(targets, :flat([101; 3]), [:flat([97; 3]), distant_glow(100, 0)])
    == distant_glow(100, 0)
  expect chosen(targets, :flat([101; 3]), [:flat([97; 3])]) == :flat([100; 3])
}

test "one pixel that no sample lands on can rule a fill out" (x: u8, y: u8) {
  targets = grays((across, down) => if (across, down) == (Int(x) % size, Int(y) % size) {
    104
  } else {
    100
  })

  expect chosen(targets, :flat([102; 3]), [:flat([100; 3])]) == :flat([102; 3])
}

type Level = Int where 0 <= it <= 5
type Patch = Int where 0 <= it < size

test "a flat color is found exactly when one passes" (
  first: Level,
  second: Level,
  x: Patch,
  y: Patch,
) {
  targets =
    grays((across, down) => if (across, down) == (x, y) { 100 + second } else { 105 - first })
  region = Region { spans: all_rows, targets }
  expect (flat_color(region, [0; 3]) is not none)
    == List
      .filled_by(20, level => Fill.flat([u8(95 + level); 3]))
      .any(fill => test_fill(region, fill))
}
