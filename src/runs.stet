// A row of a chart's cells, held as runs of cells that are alike.

// One more than the cell's category, or else the background.
pub type Cell = u32
pub const background: Cell = 0

// Cells side by side that are all the same. The next run starts at column `end`.
pub data Run { end: u32, cell: Cell }

// There's at least one run, and each has at least one cell.
pub spec fn is_rising(row: [Run]) -> Bool {
  row.size > 0 and row[0].end > 0 and every j in 0..row.size {
    every i in 0..j { row[i].end < row[j].end }
  }
}

// The same, and no run is like the next.
pub spec fn is_row(row: [Run]) -> Bool {
  is_rising(row) and every i in 1..row.size { row[i - 1].cell != row[i].cell }
}

pub spec fn end_of(row: [Run]) -> Int {
  if row.size == 0 { 0 } else { row[row.size - 1].end }
}

pub fn width_of(row: [Run]) -> Size { row[row.size - 1].end }

// The cell in a column of a row. All that's outside the grid is background.
pub spec fn cell_in(row: [Run], column: Int) -> Cell {
  opaque

  if column >= 0 and row.find_where(run => column < run.end) is some(at) {
    row[at].cell
  } else {
    background
  }
}

pub spec fn start_of(row: [Run], at: Int) -> Int {
  require 0 <= at <= row.size

  if at == 0 { 0 } else { row[at - 1].end }
}
