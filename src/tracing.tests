import ./pixel { Rgba }

// At a tolerance of 2, `rose` can stand in for `red` or `pink`, but they can't for each other.
// `dusky` is in red's region, but has the color of rose.
table Paint | mark: Char | level: u8 | owner: u32? {
  paper     | '.'        | 255       | 0
  red       | 'r'        | 100       | 1
  rose      | 'o'        | 102       | 2
  pink      | 'p'        | 104       | 3
  dusky     | 'd'        | 102       | 1
  inked     | '#'        | 0         | none
}

const fills: List<Fill> = Paint.all[..4].map(paint => Fill.flat([paint.level; 3]))

fn targets_of(paints: [Paint], width: Int) -> Targets {
  ink = paints.map(paint => Rgba { color: [0, 0, 0], alpha: if paint is :inked { 255 } else { 0 } })
  targets.of_pixels(paints.map(paint => [paint.level; 3]), ink, width, 2)
}

fn trace_paints(paints: [Paint], width: Int) -> List<Corridor> {
  var owned = List<Run>()
  for at, paint in paints {
    (fill, x, y) = (paint.owner else continue, u16(at % width), u16(at / width))
    if edit owned.last() is some(run)
        and run.fill == fill
        and (run.span.y, run.span.right) == (y, x) {
      run.span.right += 1
    } else {
      owned.push(Run { span: Span { y, left: x, right: x + 1 }, fill })
    }
  }

  corridors(targets_of(paints, width), owned, fills)
}

fn trace_rows(rows: [Str]) -> List<(Int, Int, List<(Int, Int)>)> {
  paints = rows.join("").char_list().filter_map(mark => Paint.all.filter(p => p.mark == mark).pop())
  trace_paints(paints, rows[0].size)
    .map(corridor => (corridor.fill, corridor.top, corridor.gaps.map(gap => (gap.first, gap.last))))
}

test "a border is free under ink, and pinned where it shows" {
  expect trace_rows(["..###rrr", "...##rrr", "....rrrr"]) == [(1, 0, [(2, 5), (3, 5), (4, 4)])]
}

test "ink inside one color needs no border" {
  expect trace_rows(["rr##rr", "r####r"]) == [(1, 0, [(0, 0), (0, 0)])]
}

test "a border is free where both fills pass" {
  expect trace_rows(["rroopp"]) == [(1, 0, [(0, 0)]), (3, 0, [(2, 4)])]
  expect trace_rows(["..oopp"]) == [(2, 0, [(2, 2)])]
}

test "a fill that can cover the one before it takes over its border" {
  expect trace_rows([".#ddpp"]) == [(3, 0, [(1, 2)])]
}

type Width = Int where 1 <= it <= 6

test "the simplified borders give every pixel a fill that passes" (all: List<Paint>, width: Width) {
  paints = all[..all.size / width * width]
  wanted = targets_of(paints, width)
  simplified = trace_paints(paints, width).map(corridor => borders.simplify(corridor))
  for run in borders.runs(simplified, width, u16(paints.size / width), u32(fills.size)) {
    for x in run.span.left..run.span.right {
      window = wanted.window(x, run.span.y)
      expect window.admits(fills[run.fill].color_at(0, 0))
    }
  }
}
