// Reads a grid's text. The scanner is fast and copes with most grids, and the rest are left to the
// plain reader.
import csv
import ./chart { Category, Chart }
import ./plain_reader
import ./runs { Cell, Run, is_rising, is_row, width_of }
import ./scanner { Scan }
import ./spelling { cell_for }

pub fn parse(bytes: [u8]) -> Chart {
  join_scans([scanner.scan(bytes)]) else plain_reader.parse(bytes)
}

// Joins the scans of a grid's parts. It returns none if the grid has a mistake or a label of
// several lines, which are left to the plain reader.
pub fn join_scans(take scans: List<Scan>) -> Chart? {
  proved require every scan in scans { scan.has_rising_rows() }

  var categories = Map<Text, Category>(), known = Map<List<u8>, Cell>(), cells = List<List<Cell>>()
  for scan in scans {
    var scan_cells = List<Cell>()
    for spelling in scan.spellings {
      if not known.has(spelling) {
        known[spelling] = cell_for(try unquoted(spelling), edit categories)
      }

      scan_cells.push(try known.get(spelling))
    }

    cells.push(scan_cells)
  }

  scans.parallel_each((part, edit scan) => {
    invariant every i in 0..part {
      every row in scans[i].rows { is_row(row) }
    }

    renumber_rows(edit scan.rows, cells[part])
  })

  var rows = List<List<Run>>()
  for scan in take scans {
    invariant every row in rows { is_row(row) }

    rows.append(take scan.rows)
  }

  if categories.is_empty()
      or rows.is_empty()
      or rows.any(row => width_of(row) != width_of(rows[0])) {
    return none
  }

  Chart.checked(categories.keys(), rows)
}

// Returns none unless the spelling is one valid cell of CSV.
fn unquoted(spelling: [u8]) -> Text? {
  if spelling.is_empty() { return "" }
  var reader = csv.reader_with_blank_lines(try spelling.utf8(), ',')
  has_row = reader.next() catch _ { false }
  if has_row and reader.row.size == 1 { reader.row[0] } else { none }
}

fn renumber_rows(edit rows: [List<Run>], cells: [Cell]) {
  proved require every row in rows { is_rising(row) }
  claim every row in rows { is_row(row) }

  for edit row in rows { renumber(edit row, cells) }
}

// Changes each number of a spelling to its cell, and joins the runs that are then alike.
fn renumber(edit row: List<Run>, cells: [Cell]) {
  proved require is_rising(row)
  claim is_row(row)

  var count = 0
  for at in 0..row.size {
    invariant at == 0 or (is_row(row[..count]) and row[count - 1].end == (old row)[at - 1].end)

    run = Run { end: row[at].end, cell: cells[row[at].cell] }
    if count == 0 or row[count - 1].cell != run.cell { count += 1 }
    row[count - 1] = run
  }

  row.truncate(count)
}
