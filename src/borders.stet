// Finds which of a chart's categories touch.
import parallel
import ./chart { Category, Chart }
import ./stretches { Stretches }

// Returns, for each category, the others that share a side of a cell with it, in rising order. Its
// memory grows with the square of the number of labels.
pub fn neighbors(chart: Chart) -> List<List<Category>> {
  claim result.size == chart.labels.size

  side = chart.labels.size + 1
  part_count = (chart.rows.sum(row => row.size) >> 15).clamp(1, 8)
  meets = parallel.fold(
    chart.rows.size,
    part_count,
    List.filled(side * side, false),
    (edit meets, y) => {
      row = chart.rows[y]
      for x in 1..row.size { meets[side * row[x - 1].cell + row[x].cell] = true }
      if y > 0 {
        var stretches = Stretches(chart.rows[y - 1], row)
        while stretches.next() is some(each) { meets[side * each.above + each.below] = true }
      }
    },
    (edit meets, take more) => {
      for i, does_meet in more { meets[i] = meets[i] | does_meet }
    },
  )

  everyone = List.filled_by(chart.labels.size, category => Category(category))
  everyone.map(one => everyone.filter(other => {
    (meets[side * (one + 1) + other + 1] | meets[side * (other + 1) + one + 1]) and one != other
  }))
}
