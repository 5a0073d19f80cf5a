import ./borders
import ./grid_text
import ./plain
import ./plain_search
import ./samples { Cells, Sample }

// The first labels may have tiles to keep.
fn patterns_for(
  grid: Str,
  lists: [Text],
  seed: Int = 0,
  first: [Tile?] = [],
  max_dark: MaxDark = 63,
) -> List<Pattern> {
  chart = grid_text.parse(grid)
  kept = first + List<Tile?>.filled(chart.labels.size - first.size, none)
  patterns = dark_limit.usable(catalog.patterns, [], kept, max_dark)
  check_count(chart.labels.size, patterns.size)
  scores = Scores(patterns)
  choose(
    patterns,
    scores,
    borders.neighbors(chart),
    Orders.parse(chart.labels, lists),
    kept,
    max_dark,
    seed,
  ).patterns
}

fn numbers(count: Int) -> Text { List.filled_by(count, i => "{i}").join(",") }

fn lettered(letter: Str, count: Int) -> Text {
  List.filled_by(count, i => "{letter}{i + 1}").join(",")
}

fn darknesses(patterns: [Pattern]) -> List<Int> { patterns.map(each => plain.darkness(each.tile)) }

// The darknesses of a row of labels that are all one order.
fn order_of(count: Int, max_dark: MaxDark = 63) -> List<Int> {
  darknesses(patterns_for(numbers(count), [numbers(count)], max_dark: max_dark))
}

fn step_sizes(levels: [Int]) -> List<Int> {
  List.filled_by(levels.size - 1, i => levels[i + 1] - levels[i])
}

fn single_dot_steps(levels: [Int]) -> Int { step_sizes(levels).count(dots => dots == 1) }

// The order has `range` dots to share among its steps. Each gets at least half of an even share,
// and only as many get one dot as must. One more is allowed, since the search may give up a dot to
// reach a more distinct tile.
fn expect_spread(levels: [Int], range: Int) {
  steps = step_sizes(levels)
  expect steps.all(dots => 2 * dots >= range / steps.size)
  expect single_dot_steps(levels) <= max(2 * steps.size - range, 0) + 1
}

type Few = Int where 0 <= it <= 4

fn expect_best_choices(sample: Sample) {
  count = sample.chart.labels.size
  all_costs = List.filled_by(11.pow(count), code => code).filter_map(code => {
    sample.plain_cost(List.filled_by(count, i => TileIndex(code / 11.pow(i) % 11)))
  })

  problem = sample.problem()
  choices = improve(problem, sample.start(), 0, round_count(problem.movable.size))
  expect sample.plain_cost(choices) == all_costs.min()
}

test "on a small chart it finds the best of all assignments" (cells: Cells, ordered_count: Few) {
  expect_best_choices(Sample(cells, ordered_count))
}

test "on a small chart with kept tiles, it finds the best assignment that keeps them" (
  cells: Cells,
  ordered_count: Few,
  seed: u8,
) {
  expect_best_choices(Sample(cells, ordered_count).keeping(60, seed))
}

fn expect_plain_choices(sample: Sample, seed: Int, rounds: Int) {
  start = sample.start()
  expect improve(sample.problem(), start, seed, rounds).map(index => Int(index))
    == plain_search.improve(sample.plain_problem(), start.map(index => Int(index)), seed, rounds)
}

type Count = Int where 1 <= it <= 40
type Percent = Int where 0 <= it <= 100

test "it chooses what the plain search does" (count: Count, percent: Percent, seed: u8) {
  expect_plain_choices(Sample.with_any_stride(count, percent, seed), seed, 400 / count)
}

test "it chooses what the plain search does around kept tiles" (
  count: Count,
  percent: Percent,
  kept: Percent,
  seed: u8,
) {
  sample = Sample.with_any_stride(count, percent, seed).keeping(kept, seed)
  expect_plain_choices(sample, seed, 400 / count)
}

test "it chooses what the plain search does around a large key" {
  set_time_limit(120s)
  (count, percent, kept) = each((150, 4, 50), (80, 85, 50), (590, 1, 95), (300, 60, 90))
  expect_plain_choices(Sample.scattered(count, percent, 1, 1).keeping(kept, 1), 1, 5)
}

test "it chooses what the plain search does on a large chart" {
  (count, percent, stride) = each((150, 4, 1), (80, 85, 1), (147, 3, 4), (73, 100, 8))
  expect_plain_choices(Sample.scattered(count, percent, stride, 1), 1, 5)
}

test "it chooses what the plain search does when the catalog is used up, or nearly" {
  set_time_limit(120s)
  (count, percent) = each((590, 1), (560, 2), (590, 45), (560, 55), (590, 97))
  expect_plain_choices(Sample.scattered(count, percent, 1, 1), 1, 5)
}

// Light tiles are so alike that many of the bounds are cut off.
test "it chooses what the plain search does among light patterns, up to all of them" {
  (max_dark, count) = each((8, 6), (8, 16), (8, 57), (16, 12), (16, 40), (32, 30))
  (percent, dark_count) = each((10, 0), (40, 3), (90, 0), (100, 2))
  expect_plain_choices(Sample.scattered(count, percent, 1, 1).within(max_dark, dark_count), 1, 10)
}

test "two regions get the most different pair in the catalog" {
  scores = Scores(catalog.patterns)
  greatest =
    List.filled_by(scores.tile_count(), i => scores.row(i).sorted()[scores.tile_count() - 1])
  patterns = patterns_for("a,b", [])
  expect plain.score(patterns[0], patterns[1]) == greatest.max().map(score => Int(score))
}

test "in a row of regions, the most alike tiles go to ones that don't touch" {
  count = each(3, 6, 12)
  patterns = patterns_for(numbers(count), [])
  var touching = List<Int>(), apart = List<Int>()
  for i, first in patterns {
    for j, second in patterns[..i] {
      edit scores = if j == i - 1 { touching } else { apart }
      scores.push(plain.score(first, second))
    }
  }

  expect touching.sorted()[0] > apart.sorted()[0]
  expect touching.sorted()[0] >= 80 and apart.sorted()[0] >= 40
}

test "a short order darkens in steps that can be seen" {
  levels = darknesses(patterns_for("a,b,c,d,e,other", ["e,d,c,b,a"]))
  expect step_sizes(levels[..5].reversed()).all(dots => dots >= 8)
}

test "an order of 32 isn't bunched at the light end" { expect order_of(32)[16] >= 28 }

test "an order of any length has hardly more steps of one dot than it must" {
  expect_spread(order_of(each(2..=63)), 62)
}

test "an order is spread over the darkness up to the limit" {
  max_dark = MaxDark(each(5, 12, 25, 32, 47))
  levels = order_of(each(3..=max_dark), max_dark)
  expect levels[levels.size - 1] <= max_dark
  expect_spread(levels, max_dark - 1)
}

test "several long orders aren't bunched at the light end" {
  (letters, count, max_dark, most) = each(("a b", 32, 63, 10), ("a b c", 19, 37, 12))
  lists = letters.words().map(letter => lettered(letter, count))
  patterns = patterns_for(lists.join(",.,"), lists, each(0..3), max_dark: max_dark)
  expect darknesses(patterns).chunks(count).map(levels => single_dot_steps(levels)).sum() <= most
}

test "a long order isn't bunched at the light end beside short ones that have little room" {
  long = lettered("a", 24)
  kept = List<Tile?>.filled_by(26, i => if i == 25 { 0xfeff_ffff_ffff_ff7e } else { none })
  patterns = patterns_for("{long},.,x,hi,y", [long, "hi,x", "hi,y"], each(0..3), kept)
  expect single_dot_steps(darknesses(patterns[..24])) <= 3
}

test "an order may be as long as the limit, but no longer" {
  max_dark = MaxDark(each(2..=62))
  expect order_of(max_dark, max_dark) == List.filled_by(max_dark, i => i + 1)
  expect order_of(max_dark + 1, max_dark) fails SearchError.orders_too_long
}

test "the longest order uses every darkness" {
  expect order_of(63) == List.filled_by(63, i => i + 1)
}

test "a chart that needs more patterns than there are is refused" {
  expect patterns_for(numbers(591), []) fails SearchError.too_many_categories(591, 590)
  expect patterns_for(numbers(64), [numbers(64)]) fails SearchError.orders_too_long
}

test "a chart whose tiles are all kept gets just those, whatever the seed" {
  patterns = catalog.patterns[..each(1, 16, 17, 590)].reversed()
  kept: List<Tile?> = patterns.map(pattern => pattern.tile)
  expect patterns_for(numbers(kept.size), [], each(0, 7), kept) == patterns
}

test "an order's new labels end up spread between its kept ones" {
  count = each(1..=39)
  ends: List<Tile?> = [12, 52].map(level => {
    catalog.patterns.first_where(pattern => plain.darkness(pattern.tile) == level)?.tile
  })

  between = numbers(count)
  patterns = patterns_for("low,high,{between}", ["low,{between},high"], first: ends)
  expect_spread([12] + darknesses(patterns[2..]) + [52], 40)
}

test "a seed repeats its answer" {
  expect patterns_for(numbers(20), [], seed: 1) == patterns_for(numbers(20), [], seed: 1)
  expect patterns_for(numbers(20), [], seed: 1) != patterns_for(numbers(20), [], seed: 2)
}

test "a chart gets a mix of stripes, dots and weaves" {
  families = patterns_for(numbers(each(6, 12)), []).map(pattern => pattern.family)
  expect Set.of(families).size == 3
}
