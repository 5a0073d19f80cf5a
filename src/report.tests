import ./borders
import ./plain
import ./samples { Sample }

type Count = Int where 1 <= it <= 12
type Percent = Int where 0 <= it <= 100

test "each row has its tile's family, and the neighbor that scores least against it" (
  count: Count,
  percent: Percent,
  seed: u8,
  is_whole_catalog: Bool,
) {
  sample = Sample.scattered(count, percent, 1, seed)
  (labels, neighbors) = (sample.chart.labels, borders.neighbors(sample.chart))
  fills = samples.any_palette(sample.chart, seed)
  scored = if is_whole_catalog { catalog.patterns } else { fills.patterns.reversed() }
  for category, row in legend_rows(labels, neighbors, fills, scored, Scores(scored))[1..] {
    pattern = fills.patterns[category]
    expect row[4] == pattern.family.name
    scores = neighbors[category].map(other => plain.score(pattern, fills.patterns[other]))
    if scores.min() is some(least) and scores.find(least) is some(at) {
      expect row[5] == "{labels[neighbors[category][at]]} ({least})"
    } else {
      expect row[5] == "-"
    }
  }
}
