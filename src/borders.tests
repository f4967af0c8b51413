type Drift = Int where -3 <= it <= 3
type Room = Int where 0 <= it <= 5

// A corridor that wanders down from the middle of a strip 1,000 wide.
fn wandering(top: Int, moves: [(Drift, Room)]) -> Corridor {
  var gaps: List<Gap> = [Gap { first: 500, last: 502 }], x = 500
  for (drift, room) in moves.first_items(100) {
    x += drift
    gaps.push(Gap { first: x, last: x + room })
  }

  Corridor { fill: 1, top, gaps }
}

fn write_and_read(borders: [Border], width: Width, rows: Int, fill_count: Int) -> List<Border> {
  var out = Encoder()
  write(edit out, borders, rows)
  bytes = out.finish()
  var input = Decoder(bytes)
  found = read(edit input, width, u16(rows), fill_count)
  input.finish()
  found
}

// The column where the border crosses each of its rows.
fn Border.columns(self) -> List<Int> {
  var crossings = List<Crossing>()
  @add_crossings(edit crossings, 1000, max_rows, 2)
  crossings.map(crossing => Int(crossing.x))
}

type Across = Int where -70 <= it <= 70
type Down = Int where 1 <= it <= 70

test "a step crosses each row at the nearest pixel" (across: Across, down: Down) {
  step = Step { across, down }
  expect Border { fill: 1, top: 0, x: 100, steps: [step] }.columns()
    == List.filled_by(down + 1, rows => 100 + step.across_after(rows))
}

test "a simplified border stays inside its corridor" (moves: List<(Drift, Room)>) {
  corridor = wandering(0, moves)
  columns = simplify(corridor).columns()
  expect columns.size == corridor.gaps.size
  for row, gap in corridor.gaps { expect gap.first <= columns[row] <= gap.last }
}

test "a ragged corridor with a line of sight takes one step" {
  gaps = List.filled_by(200, y => Gap { first: y / 3 - y % 2, last: y / 3 + 3 + y % 5 })
  expect simplify(Corridor { fill: 1, top: 0, gaps }).steps.size == 1
}

test "borders read back" (first: List<(Drift, Room)>, second: List<(Drift, Room)>, spare: Room) {
  borders = [simplify(wandering(0, first)), simplify(wandering(spare, second))]
  rows = max(borders[0].columns().size, spare + borders[1].columns().size)
  expect write_and_read(borders, 1000, rows, 2) == borders
}

test "runs start as paper, and change at each border" {
  slanted = Border { fill: 1, top: 0, x: 0, steps: [Step { across: 3, down: 2 }] }
  dot = Border { fill: 2, top: 1, x: 1, steps: [] }
  expect runs([slanted, dot], 5, 4, 3)
      .map(run => (Int(run.span.y), Int(run.span.right), Int(run.fill)))
    == [(0, 5, 1), (1, 1, 0), (1, 2, 2), (1, 5, 1), (2, 3, 0), (2, 5, 1), (3, 5, 0)]
}

test "borders that leave the strip, lack a fill or crowd it are refused" {
  border = Border { fill: 1, top: 0, x: 1, steps: [Step { across: 2, down: 2 }] }
  expect write_and_read([border], 4, 3, 2) == [border]
  expect write_and_read([border], 3, 3, 2) fails Damaged {}
  expect write_and_read([border], 4, 3, 1) fails Damaged {}
  expect write_and_read(List.filled(5, border), 4, 3, 2) fails Damaged {}
}
