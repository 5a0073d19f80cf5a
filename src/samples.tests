// Small generated charts, for the tests of the layout and the search.
import random
import ./borders
import ./catalog
import ./chart { Category, Chart }
import ./difference { Scores, TileIndex }
import ./first_fit
import ./grid_text
import ./order { Orders }
import ./palette { Palette }
import ./plain_search
import ./problem { Problem }
import ./tile { Tile }

pub type Label = a | b | c | d
pub type Cells = [[Label; 3]; 2]

pub data Sample {
  tiles: List<Tile>,
  scores: Scores,
  chart: Chart,
  orders: Orders,
  kept: List<Int?>,
}

fn Sample.of(patterns: [catalog.Pattern], take chart: Chart, lists: [Text]) -> Sample {
  Sample {
    tiles: patterns.map(pattern => pattern.tile),
    scores: Scores(patterns),
    orders: Orders.parse(chart.labels, lists),
    kept: List<Int?>.filled(chart.labels.size, none),
    chart,
  }
}

// It has 11 of the catalog's tiles, so that categories often want the same one. The first
// `ordered_count` labels to appear are an order, from the last of them to the first.
pub fn Sample.new(cells: Cells, ordered_count: Int) -> Sample {
  all_patterns = catalog.patterns
  patterns = List.filled_by(11, i => all_patterns[55 * i + 20])
  chart = grid_text.parse(cells.map(row => row.map(label => label.name).join(",")).join("\n"))
  ordered = chart.labels.first_items(ordered_count).reversed()
  lists: List<Text> = if ordered.size < 2 { [] } else { [ordered.join(",")] }
  Sample.of(patterns, chart, lists)
}

// A chart of up to `count` labels, of which about `percent` in 100 pairs touch. It has up to three
// orders, which may share labels, and every `stride`th tile of the catalog.
pub fn Sample.scattered(count: Int, percent: Int, stride: Int, seed: Int) -> Sample {
  var rng = random.new(seed), grid = ""
  for one in 0..count {
    grid.add("{one},.\n.,.\n")
    for other in 0..one {
      if rng.below(100) < percent { grid.add("{one},{other}\n.,.\n") }
    }
  }

  labels = List.filled_by(count, label => label)
  lists = List.filled_by(if count < 2 { 0 } else { rng.below(4) }, _ => {
    rng.sample(labels, rng.between(2, 6)).sorted().map(label => "{label}").join(",")
  })

  chart = grid_text.parse(grid)
  patterns = List.filled_by(catalog.patterns.size / stride, i => catalog.patterns[stride * i])
  Sample.of(patterns, chart, lists)
}

// The seed also chooses a stride of 1 to 8, which leaves from 590 tiles down to 73. With fewer
// tiles, labels more often want the same one, so the search has to trade as well as take free ones.
pub fn Sample.with_any_stride(count: Int, percent: Int, seed: u8) -> Sample {
  Sample.scattered(count, percent, 1 + seed % 8, seed)
}

// The same chart, with a tile to keep for about `percent` in 100 labels, but never for all.
pub fn Sample.keeping(take self, percent: Int, seed: Int) -> Sample {
  var rng = random.new(seed)
  @kept = @shuffled(seed).map(index => if rng.below(100) < percent { Int(index) } else { none })
  @kept[rng.below(@kept.size)] = none
  self
}

// The same chart, with the catalog's tiles that are light enough. Up to `dark_count` labels that
// have nothing above them in an order keep darker ones, as those that aren't drawn may.
pub fn Sample.within(take self, max_dark: Int, dark_count: Size) -> Sample {
  var patterns = catalog.patterns.filter(pattern => pattern.tile.count_ones() <= max_dark)
  tops = List.filled_by(@kept.size, i => i).filter(category => @orders.headroom[category] == 0)
  for i, dark in catalog.patterns.last_items(min(dark_count, tops.size)) {
    @kept[tops[i]] = patterns.size
    patterns.push(dark)
  }

  @tiles = patterns.map(pattern => pattern.tile)
  @scores = Scores(patterns)
  self
}

fn Sample.levels(self) -> List<tile.Darkness> { @tiles.map(each => tile.darkness(each)) }

pub fn Sample.problem(self, may_be_small: Bool = true) -> Problem {
  Problem(@levels(), @scores, borders.neighbors(@chart), @orders, @kept, may_be_small)
}

pub fn Sample.plain_problem(self) -> plain_search.Problem {
  plain_search.Problem(
    @levels(),
    @scores,
    borders.neighbors(@chart),
    @orders.steps,
    @kept.map(own => own is not none),
  )
}

pub fn Sample.start(self) -> List<TileIndex> {
  choices = first_fit.assign(@levels(), @orders, @kept, catalog.darkest) catch _ {
    panic("there are plenty of tiles")
  }

  choices.map(index => TileIndex(index))
}

// Returns choices that have been shuffled by some random changes, and so obey the orders.
pub fn Sample.shuffled(self, seed: Int) -> List<TileIndex> {
  (levels, steps) = (@levels(), @orders.steps)
  var rng = random.new(seed), choices = @start()
  for _ in 0..3 * choices.size {
    var changed = copy choices
    (category, to) = (rng.below(choices.size), rng.below(levels.size))
    if choices.find(to) is some(other) { changed[other] = choices[category] }
    changed[category] = to
    if @keeps(changed)
        and steps.all(step => levels[changed[step.lighter]] < levels[changed[step.darker]]) {
      choices = changed
    }
  }

  choices
}

fn Sample.keeps(self, choices: [TileIndex]) -> Bool {
  every category, own in @kept { own is none or own == choices[category] }
}

// Adds up the cost a pair at a time. It's none if the choices share a tile, break an order or move
// a kept tile.
pub fn Sample.plain_cost(self, choices: [TileIndex]) -> Int? {
  if Set.of(choices).size < choices.size or not @keeps(choices) { return none }
  neighbors = borders.neighbors(@chart)
  var cost = 0
  for i, first in choices {
    for j, second in choices[..i] {
      weight = if neighbors[i].has(u32(j)) { 17 } else { 1 }
      cost += weight * ((1 << 44) / (Int(@scores.row(first)[second]) + 8).pow(4))
    }
  }

  for step in @orders.steps {
    dots = @tiles[choices[step.darker]].count_ones() - @tiles[choices[step.lighter]].count_ones()
    if dots <= 0 { return none }
    cost += 16 * ((1 << 44) / (5 * dots + 8).pow(4))
  }

  cost
}

const spellings: List<Text> = [
  "a",
  " a",
  "\"a\"",
  "aa",
  "",
  ".",
  "\"\"",
  "a\u{0}",
  "caf\u{e9}",
  "cafe\u{301}",
  "\"b,\"\"c\"\"\"",
  "12345678",
  "123456789",
  "1234567890123456",
  "1234567890123457",
  "12345678901234567",
  "a label that is longer than 32 bytes",
  "\u{feff}a",
]

// A valid grid with runs of any length, blank lines and any line endings.
pub fn any_grid(seed: Int) -> List<u8> {
  var rng = random.new(seed), grid = if rng.chance(0.2) { "\u{feff}" } else { "" }
  (width, run_length) = (1 + rng.below(1 << rng.below(9)), 1 << rng.below(7))
  var spelling = copy spellings[0]
  for y in 0..=rng.below(6) {
    if y > 0 { grid.add(["\n", "\r\n", "\n\r\n\n"][rng.below(3)]) }
    for x in 0..width {
      grid.add(if x == 0 { spelling } else { ",{spelling}" })
      if rng.below(run_length) == 0 { spelling = spellings[rng.below(spellings.size)] }
    }
  }

  grid.add(["", "\n", "\r\n"][rng.below(3)])
  grid.into_bytes()
}

pub fn any_palette(chart: Chart, seed: Int) -> Palette {
  var rng = random.new(seed)
  Palette.checked(rng.sample(catalog.patterns, chart.labels.size), []) else panic("they all differ")
}
