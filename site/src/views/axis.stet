// One side of the map of positions. Each mark is a cell, from `mark` up to `mark + 1`.
import ../reach { Stretch }
import ../units { Mark, max_mark }

pub data Axis { start: Int, size: Int } where size > 0

// The axis that just covers these stretches, which are in order.
pub fn Axis.over(stretches: [Stretch]) -> Axis {
  require not stretches.is_empty()

  start = stretches[0].start
  Axis { start, size: stretches[stretches.size - 1].end - start }
}

// How far along the middle of a mark's cell is.
pub fn Axis.percent(self, mark: Int) -> F64 { (F64(mark - @start) + 0.5) / F64(@size) * 100.0 }

pub fn Axis.mark_at(self, fraction: F64) -> Mark {
  (F64(@start) + fraction * F64(@size)).floor().to_int_clamped(0, max_mark)
}

// The round marks to label.
pub fn Axis.ticks(self) -> List<Int> {
  gap = [1, 2, 5, 10, 20, 50, 100, 200].first_where(it => it * 8 >= @size) else 500
  var ticks = List<Int>()
  for mark in @start.ceil_div(gap) * gap..@start + @size by gap { ticks.push(mark) }

  ticks
}

test "an axis finds the mark that it drew" {
  axis = Axis.over([Stretch { start: 3, end: 18 }, Stretch { start: 22, end: 41 }])
  for mark in 3..41 { expect axis.mark_at(axis.percent(mark) / 100.0) == mark }
  expect axis.ticks() == [5, 10, 15, 20, 25, 30, 35, 40]
}
