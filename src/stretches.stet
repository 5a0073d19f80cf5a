// Walks along two rows of runs together.
import ./runs { Cell, Run, cell_in, end_of, is_rising, start_of }

// Some columns in which neither of two rows changes.
pub data Stretch { start: u32, end: u32, above: Cell, below: Cell }

// Cuts two rows of one width wherever either has a new run.
pub type Stretches {
  pub readonly upper: [Run],
  pub readonly lower: [Run],
  pub readonly column: u32,
  i: Size,
  j: Size,
}
  claim is_rising(@upper) and is_rising(@lower) and end_of(@upper) == end_of(@lower)
  claim is_in_run(@upper, @i, @column) and is_in_run(@lower, @j, @column)

spec fn is_in_run(row: [Run], at: Int, column: Int) -> Bool {
  if 0 <= at < row.size { start_of(row, at) <= column < row[at].end } else { column == end_of(row) }
}

pub inline fn Stretches.new(upper: [Run], lower: [Run]) -> Stretches {
  proved require is_rising(upper) and is_rising(lower) and end_of(upper) == end_of(lower)

  Stretches { upper, lower, column: 0, i: 0, j: 0 }
}

pub inline fn Stretches.next(edit self) -> Stretch? {
  claim @upper == old @upper and @lower == old @lower
  claim if result is some(stretch) {
    old @column == stretch.start < stretch.end == @column
      and every column in stretch.start..stretch.end {
        cell_in(@upper, column) == stretch.above and cell_in(@lower, column) == stretch.below
      }
  } else {
    @column == old @column == end_of(@upper)
  }

  if @i >= @upper.size or @j >= @lower.size { return none }
  (above, below, start) = (@upper[@i], @lower[@j], @column)
  @column = min(above.end, below.end)
  @i += Int(above.end <= below.end)
  @j += Int(below.end <= above.end)
  Stretch { start, end: @column, above: above.cell, below: below.cell }
}
