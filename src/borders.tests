import random
import ./grid_text

test "regions don't touch at a corner, across background or around the grid's edge" {
  expect neighbors(grid_text.parse("a,.,c\n.,b,.\nd,.,e")).all(list => list.is_empty())
}

type Label = a | b | c | d | e

test "neighbors are the labels in cells that are one step apart" (cells: [[Label?; 4]; 3]) {
  if cells.all(row => row.all(cell => cell is none)) { return }
  chart =
    grid_text.parse(cells.map(row => row.map(cell => cell?.name else ".").join(",")).join("\n"))
  var expected = Set<(Text, Text)>(), found = Set<(Text, Text)>()
  for i in 0..12 {
    for j in 0..12 {
      steps = (i / 4 - j / 4).abs() + (i % 4 - j % 4).abs()
      if steps == 1 and cells[i / 4][i % 4] is some(one) and cells[j / 4][j % 4] is some(other) {
        if one != other { expected.add((one.name, other.name)) }
      }
    }
  }

  for category, others in neighbors(chart) {
    for other in others { found.add((chart.labels[category], chart.labels[other])) }
  }

  expect found == expected
}

test "neighbors are found in a grid with so many runs that it's searched in parts" {
  var rng = random.new(1)
  cells = List.filled_by(400, _ => List.filled_by(260, _ => rng.below(590)))
  chart = grid_text.parse(cells.map(row => row.map(cell => "{cell}").join(",")).join("\n"))
  expect chart.rows.sum(row => row.size) >> 15 == 3

  var expected = Set<(Int, Int)>(), found = Set<(Int, Int)>()
  for y, row in cells {
    for x, one in row {
      for other in [row.get(x + 1) else one, cells.get(y + 1)?.get(x) else one] {
        if one != other { expected.extend([(one, other), (other, one)]) }
      }
    }
  }

  numbers = chart.labels.map(label => label.to_int() else panic("each label is a number"))
  for category, others in neighbors(chart) {
    for other in others { found.add((numbers[category], numbers[other])) }
  }

  expect found == expected
}
