// Sorts a strip's items by row, and then by column, by counting how many each row has.

pub trait Placed {
  row(self) -> u16 uses nothing
  column(self) -> u16 uses nothing
}

// Items that are in the same place stay in order.
pub inline fn sorted<T: Plain + Equal + Placed>(items: [T], rows: u16) -> List<T> {
  require items.all(item => item.row() < rows)
  claim never panics
  claim every item in result { items.has(item) }
  claim every index in 1..result.size { result[index - 1].row() <= result[index].row() }

  // Each row's count becomes where it starts, and then where it ends.
  var bounds = List.filled(Int(rows) + 1, 0), all = copy items
  for index, item in items {
    invariant bounds.size == rows + 1
      and every y in 0..rows + 1 { bounds[y] == count_in(items[..index], y - 1) }

    bounds[Int(item.row()) + 1] += 1
  }

  for next in 1..Int(rows) + 1 {
    invariant bounds.size == rows + 1
    invariant every y in 0..rows + 1 {
      bounds[y] == if y < next { count_above(items, y) } else { count_in(items, y - 1) }
    }

    proof counts_add_up(items, next - 1)
    bounds[next] += bounds[next - 1]
  }

  for index, item in items {
    invariant bounds.size == rows + 1
      and all.size == items.size
      and every each in all { items.has(each) }
    invariant every y in 0..Int(rows) {
      bounds[y] == count_above(items, y) + count_in(items[..index], y)
    }

    invariant every y in 0..Int(rows) {
      every at in 0..all.size {
        if count_above(items, y) <= at < bounds[y] { all[at].row() == y }
      }
    }

    row = item.row()
    proof slot_is_free(items, index, rows)
    all[bounds[row]] = item
    bounds[row] += 1
  }

  prove every y in 0..Int(rows) { bounds[y] == count_above(items, y + 1) } by {
    counts_add_up(items, y)
  }

  spec by_row = all
  var start: Size = 0
  for y in 0..Int(rows) {
    invariant start == count_above(items, y) and all.size == items.size
    invariant every each in all { items.has(each) }
    invariant every at in start..all.size { all[at] == by_row[at] }
    invariant every at in 0..start { all[at].row() < y }
    invariant every at in 1..start { all[at - 1].row() <= all[at].row() }

    proof counts_add_up(items, y)
    end = bounds[y]
    prove every each in all[start..end] { each.row() == y and items.has(each) }
    all[start..end].sort_by(item => item.column())
    prove every each in all[start..end] { each.row() == y and items.has(each) }
    prove every at in start..end { all[at].row() == y and items.has(all[at]) } by {
      prove all[at] == all[start..end][at - start]
    }

    start = end
  }

  all
}

spec fn count_in<T: Plain + Placed>(items: [T], y: Int) -> Int {
  items.count(item => item.row() == y)
}

spec fn count_above<T: Plain + Placed>(items: [T], y: Int) -> Int {
  items.count(item => item.row() < y)
}

proof fn counts_add_up<T: Plain + Placed>(items: [T], y: Int) {
  claim count_above(items, y + 1) == count_above(items, y) + count_in(items, y)
}

proof fn counts_grow<T: Plain + Placed>(items: [T], y: Int, later: Int) {
  claim if y < later {
    count_above(items, y) + count_in(items, y) <= count_above(items, later)
  }
}

// The next slot of an item's row is in the list, and in no other row's part of it.
proof fn slot_is_free<T: Plain + Placed>(items: [T], index: Int, rows: Int) {
  require 0 <= index < items.size

  spec row = Int(items[index].row())
  spec slot = count_above(items, row) + count_in(items[..index], row)
  claim 0 <= slot < items.size
  claim every y in 0..rows {
    y == row
      or not (count_above(items, y) <= slot < count_above(items, y) + count_in(items[..index], y))
  }

  prove count_in(items[..index], row) < count_in(items, row)
  counts_add_up(items, row)
  prove every y in 0..rows {
    y == row
      or not (count_above(items, y) <= slot < count_above(items, y) + count_in(items[..index], y))
  } by {
    counts_grow(items, y, row)
  }
}
