// A grid of region labels, once it has been read.
import ./runs { Run, end_of, is_row, width_of }

// A position in a chart's list of labels.
pub type Category = u32

pub type Chart {
  pub readonly labels: List<Text>,  // in the order that they first appear
  pub readonly rows: List<List<Run>>,
}
  // A label is one category, so it gets one pattern.
  claim @labels.all_distinct(label => label)
  claim @rows.size > 0 and every row in @rows { is_row(row) and end_of(row) == end_of(@rows[0]) }

  // No label is really a whole row whose cells weren't separated by commas.
  claim if end_of(@rows[0]) == 1 {
    every label in @labels { not label.has(';') and not label.has('\t') }
  }

// Returns none if the grid is one column whose labels have semicolons or tabs. Some spreadsheets
// separate cells by those, and each row then reads as one label.
pub fn Chart.checked(take labels: List<Text>, take rows: List<List<Run>>) -> Chart? {
  proved require labels.all_distinct(label => label) and rows.size > 0
  proved require every row in rows { is_row(row) and end_of(row) == end_of(rows[0]) }

  if width_of(rows[0]) == 1 and labels.any(label => label.has(';') or label.has('\t')) {
    return none
  }

  Chart { labels, rows }
}

pub fn Chart.width(self) -> Size {
  claim result == end_of(@rows[0])

  width_of(@rows[0])
}
