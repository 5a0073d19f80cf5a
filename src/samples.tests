// Small generated charts, for the tests of the layout and the search.
import ./catalog
import ./chart { Chart }
import ./difference { Scores }
import ./first_fit
import ./layout { Problem }
import ./order { Orders }
import ./tile { Tile }

pub type Label = a | b | c | d
pub type Cells = [[Label; 3]; 2]

pub data Sample { tiles: List<Tile>, scores: Scores, chart: Chart, orders: Orders }

// It has 11 of the catalog's tiles, so that categories often want the same one. The first
// `ordered_count` labels to appear are an order, from the last of them to the first.
pub fn Sample.new(cells: Cells, ordered_count: Int) -> Sample {
  all_patterns = catalog.patterns
  patterns = List.filled_by(11, i => all_patterns[55 * i + 20])
  tiles = patterns.map(pattern => pattern.tile)
  chart = Chart.parse(cells.map(row => row.map(label => label.name).join(",")).join("\n"))
  ordered = chart.labels.first_items(ordered_count).reversed()
  lists: List<Text> = if ordered.size < 2 { [] } else { [ordered.join(",")] }
  Sample { tiles, scores: Scores(patterns), orders: Orders.parse(chart, lists), chart }
}

fn Sample.levels(self) -> List<tile.Darkness> { @tiles.map(each => tile.darkness(each)) }

pub fn Sample.problem(self) -> Problem {
  Problem(@levels(), @scores, @chart.neighbors(), @orders.steps)
}

pub fn Sample.start(self) -> List<Int> {
  first_fit.assign(@levels(), @orders) else panic("there are plenty of tiles")
}

// Adds up the cost a pair at a time. It's none if the choices share a tile or break an order.
pub fn Sample.plain_cost(self, choices: [Int]) -> Int? {
  if Set.of(choices).size < choices.size { return none }
  neighbors = @chart.neighbors()
  var cost = 0
  for i, first in choices {
    for j, second in choices[..i] {
      weight = if neighbors[i].has(u32(j)) { 17 } else { 1 }
      cost += weight * ((1 << 44) / (Int(@scores.row(first)[second]) + 8).pow(4))
    }
  }

  for step in @orders.steps {
    dots = @tiles[choices[step.darker]].count_ones() - @tiles[choices[step.lighter]].count_ones()
    if dots <= 0 { return none }
    cost += 16 * ((1 << 44) / (5 * dots + 8).pow(4))
  }

  cost
}
