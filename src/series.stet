// All the labels that one run chooses tiles for. The chart's own come first, so each has the same
// category here as it has there.
import ./borders
import ./catalog { Pattern }
import ./chart { Category, Chart }
import ./dark_limit { MaxDark }
import ./key { Key }
import ./tile { Tile, darkness }

pub type Series {
  pub readonly chart: read Chart,
  pub readonly others: [Chart],  // the grids that aren't drawn
  pub readonly key: read Key,
  pub readonly labels: List<Text>,
}
  claim @labels.all_distinct(label => label) and @labels.starts_with(@chart.labels)
  claim every row in @key.rows { @labels.has(row.label) }

pub fn Series.new(chart: Chart, others: [Chart], key: Key) -> Series {
  claim result.chart == chart and result.others == others and result.key == key

  var labels = Set.of(chart.labels)
  for label in others.flat_map(other => other.labels) + key.rows.map(row => row.label) {
    invariant labels.keys().starts_with(chart.labels)

    labels.add(label)
  }

  Series { chart, others, key, labels: labels.keys() }
}

// For each category, any tile that it has in the key.
pub fn Series.kept(self) -> List<Tile?> {
  claim result.size == @labels.size
  claim every category, label in @labels {
    every row in @key.rows { row.label != label or result[category] == row.tile }
  }

  @labels.map(label => @key.tile_of(label))
}

// The category of each of the key's rows.
pub fn Series.key_order(self) -> List<Category> { @key.rows.map(row => @category_of(row.label)) }

fn Series.category_of(self, label: Text) -> Category {
  Category(@labels.find(label) else panic("the series has every label"))
}

// For each category, the others that it touches in any grid, in rising order. `drawn` is the
// chart's own neighbors.
pub fn Series.neighbors(self, drawn: [List<Category>]) -> List<List<Category>> {
  require drawn.size == @chart.labels.size
  claim result.size == @labels.size

  // The chart's own borders are all there, and only another grid can add to them.
  claim every category, touched in drawn {
    every other in touched { result[category].has(other) }
  }

  claim if @others.is_empty() {
    every category, touched in result { touched == (drawn.get(category) else []) }
  }

  var joined = drawn.list()
  joined.grow_to(@labels.size, [])
  for other in @others {
    categories = other.labels.map(label => @category_of(label))
    for at, touched in borders.neighbors(other) {
      edit own = joined[categories[at]]
      own.extend(touched.map(neighbor => categories[neighbor]))
      own.sort()
      own.dedup()
    }
  }

  joined
}

// A stretch of an order that the key leaves no room for. `holder` has a tile of some darkness that
// the stretch could have used, but which the key has all of.
pub data Conflict { stretch: List<Text>, holder: Text? }

pub fn Conflict.message(self, max_dark: MaxDark) -> Text {
  stretch = @stretch.map(label => "\"{label}\"").join(", ")
  reason = @holder.map(label => ", since \"{label}\" has the last tile of its darkness") else ""
  limit: Text = if max_dark < catalog.darkest { " and --max-dark {max_dark}" } else { "" }
  "with the key's tiles{limit}, can't find room for --order to get darker through {stretch}{reason}"
}

pub fn Series.conflict(self, stretch: [Int], patterns: [Pattern], max_dark: MaxDark) -> Conflict {
  levels = @kept().map(own => own.map(kept => Int(darkness(kept))))
  low = levels[stretch[0]] else catalog.lightest - 1
  high = levels[stretch[stretch.size - 1]] else catalog.darkest + 1
  holder = levels.find_last_where(own => {
    own is some(level)
      and low < level < high
      and level <= max_dark
      and levels.count(other => other == level)
        == patterns.count(each => darkness(each.tile) == level)
  })

  Conflict { stretch: stretch.map(at => @labels[at]), holder: holder.map(at => @labels[at]) }
}
