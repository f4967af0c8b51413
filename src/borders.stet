// Where each fill goes. A border is a line that runs down the strip in straight steps, with a fill
// on its right. Each row starts as paper, and changes to a border's fill where it meets one.
import ./blocks
import ./range_coder { Damaged, Decoder, Encoder, NumberOdds, Odds }

pub data Step { across: Int, down: Int } where down >= 1

// `fill` is an index into the strip's fills, of which the first is paper.
pub data Border { fill: Int, top: Int, x: Int, steps: List<Step> }

// The columns, from `first` to `last`, where a border may cross one row.
pub data Gap { first: Int, last: Int } where first <= last

// The room that a border has, with a gap for each row from `top` down. Ink makes it wide.
pub data Corridor { fill: Int, top: Int, gaps: List<Gap> }

// How far across the step has gone after `rows` of its rows, to the nearest pixel.
inline fn Step.across_after(self, rows: Int) -> Int {
  (2 * @across * rows + @down).floor_div(2 * @down)
}

// Visits each of the border's rows, with the column where it crosses.
inline fn Border.each_crossing(self, visit: fn(Int, Int)) {
  var y = @top, x = @x
  visit(y, x)
  for step in @steps {
    // This keeps the quotient and the remainder of `across_after`, with one division for the step.
    (whole, part) = (step.across.floor_div(step.down), 2 * step.across.floor_mod(step.down))
    var remainder = step.down
    for _ in 0..step.down {
      remainder += part
      carry = Int(remainder >= 2 * step.down)
      remainder -= carry * 2 * step.down
      (y, x) = (y + 1, x + whole + carry)
      visit(y, x)
    }
  }
}

// Draws a border through the corridor, with few steps.
pub fn simplify(corridor: Corridor) -> Border {
  require corridor.gaps.size > 0

  opening = corridor.gaps[0]
  var best = follow(corridor, (opening.first + opening.last) / 2)
  if best.steps.size > 1 and opening.first < opening.last {
    for x in [opening.first, opening.last] {
      other = follow(corridor, x)
      if other.steps.size < best.steps.size { best = other }
    }
  }

  best
}

fn follow(corridor: Corridor, start: Int) -> Border {
  var steps = List<Step>(), x = start, row = 0
  while row + 1 < corridor.gaps.size {
    step = longest_step(x, corridor.gaps[row + 1..])
    steps.push(step)
    x += step.across
    row += step.down
  }

  Border { fill: corridor.fill, top: corridor.top, x: start, steps }
}

// A slope, in half pixels across for `rows` rows down.
data Slope { halves: Int, rows: Int }

fn Slope.is_below(self, other: Slope) -> Bool { @halves * other.rows < other.halves * @rows }

// The step from column `x` that passes through the most of these gaps. Each gap narrows the slopes
// that are left, which are those from `least` up to but not including `limit`.
fn longest_step(x: Int, gaps: [Gap]) -> Step {
  var best = Step { across: gaps[0].first - x, down: 1 }
  var least = Slope { halves: -1, rows: 0 }, limit = Slope { halves: 1, rows: 0 }
  for index, gap in gaps {
    rows = index + 1
    left_wall = Slope { halves: 2 * (gap.first - x) - 1, rows }
    right_wall = Slope { halves: 2 * (gap.last - x) + 1, rows }
    if least.is_below(left_wall) { least = left_wall }
    if right_wall.is_below(limit) { limit = right_wall }
    if not least.is_below(limit) { break }

    // A step has to end on a whole pixel. One that ends near the middle leaves the next more room.
    leftmost = (least.halves * rows).ceil_div(2 * least.rows)
    rightmost = (limit.halves * rows).ceil_div(2 * limit.rows) - 1
    if leftmost <= rightmost {
      middle = if rows == gaps.size { 0 } else { (gap.first + gap.last) / 2 - x }
      best = Step { across: middle.clamp(leftmost, rightmost), down: rows }
    }
  }

  best
}

// The pixels of row `y` from `left` up to but not including `right`.
pub data Span { y: u16, left: u16, right: u16 } where left < right

pub fn Span.size(self) -> Int { Int(@right) - @left }

// Where the span starts and ends among a strip's pixels.
pub fn Span.start(self, width: Int) -> Int { @y * width + @left }
pub fn Span.end(self, width: Int) -> Int { @y * width + @right }

// The blocks that have its first and last pixels.
pub inline fn Span.first_block(self) -> u16 { @left / blocks.lanes }
pub inline fn Span.last_block(self) -> u16 { (@right - 1) / blocks.lanes }

pub data Run { span: Span, fill: u32 }

// Sorts by row, and then by column. Items that are in the same place stay in order.
pub inline fn in_reading_order<T: Plain>(
  items: [T],
  rows: Int,
  place: fn(T) -> (u16, u16),
) -> List<T> {
  // Each row's count becomes where it starts, and then where it ends.
  var bounds = List.filled(rows + 1, 0), sorted = copy items
  for item in items { bounds[place(item).0 + 1] += 1 }
  for y in 1..rows { bounds[y] += bounds[y - 1] }
  for item in items {
    edit next = bounds[place(item).0]
    sorted[next] = item
    next += 1
  }

  var start = 0
  for end in bounds[..rows] {
    sorted[start..end].sort_by(item => place(item).1)
    start = end
  }

  sorted
}

data Crossing { y: u16, x: u16, fill: u32 }

// Cuts the whole strip into runs, in reading order.
pub fn runs(borders: [Border], width: Int, rows: Int) -> List<Run> {
  var crossings = List<Crossing>()
  crossings.reserve(rows + borders.sum(border => 1 + border.steps.sum(step => step.down)))
  for border in borders {
    border.each_crossing((y, x) => crossings.push(Crossing {
      y: u16(y),
      x: u16(x),
      fill: u32(border.fill),
    }))
  }

  // Each row ends by changing back to paper.
  for y in 0..rows {
    crossings.push(Crossing { y: u16(y), x: u16(width), fill: 0 })
  }

  var all = List<Run>(), left: u16 = 0, fill: u32 = 0
  all.reserve(crossings.size)
  for next in in_reading_order(crossings, rows, crossing => (crossing.y, crossing.x)) {
    if next.x > left {
      all.push(Run { span: Span { y: next.y, left, right: next.x }, fill })
    }

    (left, fill) = (if next.x == width { 0 } else { next.x }, next.fill)
  }

  all
}

// All that the encoder and the decoder have both learned so far.
type Model {
  count: NumberOdds = NumberOdds(),
  top: NumberOdds = NumberOdds(),
  x: [NumberOdds; 2] = [NumberOdds(); 2],  // by whether it starts on the last border's row
  fill: NumberOdds = NumberOdds(),
  goes_on: [Odds; 2] = [Odds(); 2],             // by whether it has a step yet
  reaches_bottom: [Odds; 11] = [Odds(); 11],    // by the rows that are left
  down: [NumberOdds; 11] = [NumberOdds(); 11],  // by the last step's rows
  turn: [NumberOdds; 11] = [NumberOdds(); 11],  // by this step's rows
}

fn magnitude(rows: Int) -> Int { u64(rows).bit_width() - 1 }

const straight_down = Step { across: 0, down: 1 }

// The borders have to be in order of their tops. Each step is coded by how far it ends from where
// the last step was heading.
pub fn write(edit out: Encoder, borders: [Border], rows: Int) {
  var model = Model {}, top = 0, x = 0
  out.number(edit model.count, borders.size)
  for border in borders {
    out.number(edit model.top, border.top - top)
    out.signed(edit model.x[Int(border.top == top)], border.x - x)
    out.number(edit model.fill, border.fill)
    (top, x) = (border.top, border.x)

    var rows_left = rows - 1 - top, last = straight_down
    for index, step in border.steps {
      out.bit(edit model.goes_on[Int(index > 0)], true)
      out.bit(edit model.reaches_bottom[magnitude(rows_left)], step.down == rows_left)
      if step.down < rows_left {
        out.number(edit model.down[magnitude(last.down)], step.down - 1)
      }

      out.signed(edit model.turn[magnitude(step.down)], step.across - last.across_after(step.down))
      rows_left -= step.down
      last = step
    }

    if rows_left > 0 {
      out.bit(edit model.goes_on[Int(border.steps.size > 0)], false)
    }
  }
}

// Every border that this returns is inside the strip, and has one of its fills.
pub fn read(edit input: Decoder, width: Int, rows: Int, fill_count: Int) -> List<Border>
    fails Damaged {
  var model = Model {}, borders = List<Border>(), top = 0, x = 0, crossings = 0
  for _ in 0..input.number(edit model.count) {
    drop = input.number(edit model.top)
    top += drop
    x += input.signed(edit model.x[Int(drop == 0)])
    fill = input.number(edit model.fill)
    if top >= rows or x < 0 or x >= width or fill >= fill_count { fail Damaged {} }

    // No two borders cross at the same pixel. That keeps a few bytes from asking for endless work.
    steps = read_steps(edit input, edit model, x, width, rows - 1 - top)
    crossings += 1 + steps.sum(step => step.down)
    if crossings > width * rows { fail Damaged {} }
    borders.push(Border { fill, top, x, steps })
  }

  borders
}

fn read_steps(
  edit input: Decoder,
  edit model: Model,
  start: Int,
  width: Int,
  room: Int,
) -> List<Step> {
  var steps = List<Step>(), x = start, rows_left = room, last = straight_down
  while rows_left > 0 and input.bit(edit model.goes_on[Int(steps.size > 0)]) {
    down = if input.bit(edit model.reaches_bottom[magnitude(rows_left)]) {
      rows_left
    } else {
      input.number(edit model.down[magnitude(last.down)]) + 1
    }

    if down > rows_left { fail Damaged {} }
    across = last.across_after(down) + input.signed(edit model.turn[magnitude(down)])
    x += across
    if x < 0 or x >= width { fail Damaged {} }
    rows_left -= down
    last = Step { across, down }
    steps.push(last)
  }

  steps
}
