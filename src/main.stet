// fills GRID -o PICTURE [--order LABELS]... [--key FILE [--with GRID]...] [--max-dark N]
//
// Reads a grid of region labels, chooses a fill pattern for each label, saves any key and then
// the picture, and prints the legend.
part run_rules

import cli
import io
import system
import ./borders
import ./catalog { Pattern }
import ./chart { Chart }
import ./dark_limit { MaxDark }
import ./difference { Scores }
import ./first_fit
import ./inputs
import ./key { Key, has_tiles }
import ./key_file { KeyFile }
import ./order { Orders }
import ./overwrite { Outputs }
import ./palette { Palette, catalog_has_no_copies, has_no_copies }
import ./picture { Picture }
import ./picture_file
import ./plain_reader
import ./png
import ./report
import ./search
import ./series { Series }
import ./size_limit

// Only `run` changes a file, so its claims cover all that's saved.
claim never uses picture_file.save except [run]
claim never uses KeyFile.save except [run]
claim never uses files except [files.read, picture_file.save, KeyFile.save]

// Fills a chart's regions with black-and-white patterns that stay distinct where they touch.
data Options {
  grid: cli.FileOrDash,  // a CSV file with a label in each cell, or - for standard input
  out: cli.File,  // the PNG file to write
  orders: List<cli.AnyText>,  // labels from lightest to darkest, such as low,middle,high
  key: cli.File?,  // a CSV file that keeps each label's tile for a series of charts
  others: List<cli.File>,  // another grid of the series, which counts but isn't drawn
  max_dark: MaxDark = catalog.darkest,  // the most dark dots that a fill may have, of its 64
  cell: png.Scale?,  // dots on a cell's side (the default suits the grid)
  zoom: png.Scale = 2,  // pixels on a dot's side
  seed: Int = 0,  // try another search
  stats: Bool,  // say how long the work took
} where others.is_empty() or key is not none, "--with needs --key"

Options is cli.Cli {
  grid as "GRID",
  out as "-o --out PICTURE",
  orders as "--order LABELS",
  key as "--key FILE",
  others as "--with GRID"
}

fn run(options: Options, patterns: [Pattern]) {
  proved require has_no_copies(patterns)

  // The terms in these claims are defined in run_rules.stet.
  claim plan_fills.calls.size <= 1 and report.legend.calls.size <= 1
  claim KeyFile.save.calls.size <= 1 and picture_file.save.calls.size <= 1

  claim before KeyFile.save(_, _) { has_checked_every_grid(options) }
  claim before KeyFile.save(file, _) { has_checked_the_picture(options.out.path(), file) }
  claim before KeyFile.save(file, _) { was_read_from_key_option(file, options) }
  claim before KeyFile.save(_, key) { has_planned_tiles(key) }

  claim before picture_file.save(path, _) { path == options.out.path() }
  claim before picture_file.save(_, image) { shows_the_grid(image.picture, options) }
  claim before picture_file.save(_, image) { obeys_every_order(image.picture, options) }
  claim before picture_file.save(_, image) { is_light_enough(image.picture, options.max_dark) }
  claim before picture_file.save(_, image) { has_made_legend_for(image.picture) }
  claim before picture_file.save(_, image) {
    options.key is none or has_saved_key_for(image.picture)
  }

  claim if succeeds {
    picture_file.save returned _ and has_printed_just_the_legend()
  }

  outputs = Outputs { picture: options.out.path(), key: options.key?.path() }
  other_grids = options.others.map(grid => grid.path())
  given = inputs.read(options.grid.path(), other_grids, outputs, patterns)
  key = given.key_file?.key else Key()
  series = Series(given.chart, given.others, key)
  plan = plan_fills(series, options, patterns)
  picture = draw(given.chart, plan.palette, options)
  image = png.Image(picture, options.zoom)
  save(outputs.picture, image, given.key_file, series.labels, plan.whole)
  print(plan, options.stats)
}

type Plan {
  whole: Palette,    // for every label of the series
  palette: Palette,  // for the ones that are drawn
  legend: Text,
  pair_count: Int,
  scoring_time: Duration,
  search_time: Duration,
}

// The tables that this needs are freed before the picture is drawn.
fn plan_fills(series: Series, options: Options, patterns: [Pattern]) -> Plan {
  proved require has_no_copies(patterns)

  // The search is given the patterns that the user's limit leaves, their scores, this series'
  // borders and the user's seed.
  claim before search.choose(from, scores, neighbors, _, kept, max_dark, seed) {
    max_dark == options.max_dark
      and seed == options.seed
      and (any dark_limit.usable(of, _, around, limit) returned found {
        of == patterns and around == kept and limit == max_dark and found == from
      })
      and (any Series.neighbors(of, _) returned found { of == series and found == neighbors })
      and any Scores.new(of) returned found { of == from and found == scores }
  }

  claim before Series.neighbors(_, drawn) {
    any borders.neighbors(of) returned found { of == series.chart and found == drawn }
  }

  claim if succeeds {
    key.agrees(series.key.rows, series.labels, result.whole.patterns)
      and result.palette.patterns == result.whole.patterns[..series.chart.labels.size]
  }

  // A tile is over the limit only if its label isn't drawn, and already had it in the key.
  claim if succeeds {
    every category, pattern in result.whole.patterns {
      pattern.tile.count_ones() <= options.max_dark
        or (category >= series.chart.labels.size
          and series.key.tile_of(series.labels[category]) == pattern.tile)
    }
  }

  orders = Orders.parse(series.labels, options.orders.map(list => list.text()))
  kept = series.kept()
  usable = dark_limit.usable(patterns, series.chart.labels, kept, options.max_dark)
  search.check_count(series.labels.size, usable.size)
  drawn_neighbors = borders.neighbors(series.chart)
  neighbors = series.neighbors(drawn_neighbors)

  started = Clock.monotonic()
  scores = Scores(usable)
  scored = Clock.monotonic()
  whole = search.choose(
    usable, scores, neighbors, orders, kept, options.max_dark, options.seed,
  ) catch first_fit.NoRoom(no_room) {
    fail series.conflict(no_room.stretch, patterns, options.max_dark)
  }

  searched = Clock.monotonic()
  proof dark_limit.only_its_keeper_has_a_darker_tile(whole, kept, options.max_dark)

  palette = whole.for_chart(series.chart.labels.size, series.key_order())
  legend = report.legend(series.chart.labels, drawn_neighbors, palette, usable, scores)
  Plan {
    whole,
    palette,
    legend,
    pair_count: usable.size.pow(2),
    scoring_time: scored - started,
    search_time: searched - scored,
  }
}

fn draw(chart: Chart, palette: Palette, options: Options) -> Picture {
  cell_size = options.cell else picture.default_cell_size(chart)
  Picture(size_limit.checked_frame(chart, palette, cell_size, options.zoom))
}

// The key comes after the last refusal, and before a picture that would rely on it.
fn save(out: Path, image: png.Image, stored: read KeyFile?, labels: [Text], whole: Palette) {
  proved require labels.all_distinct(label => label)
  proved require if stored is some(file) { key.agrees(file.key.rows, labels, whole.patterns) }

  overwrite.check_replaceable(out)
  if stored is some(file) {
    file.save(file.key.filled(labels, whole))

    // On a disk that ignores case, two names may turn out to be one only now that the key is there.
    overwrite.check_key_is_not_picture(file.path, out)
  }

  picture_file.save(out, image)
}

fn print(plan: Plan, has_stats: Bool) {
  io.with_stdout(add => add(plan.legend))
  if has_stats {
    Log.line("compared {plan.pair_count} pairs of tiles in {plan.scoring_time.micros()} us")
    Log.line("searched for {plan.search_time.ms()} ms")
  }
}

fn report_error(exit_code: u8, message: Str) -> u8 {
  io.report(exit_code, "fills: {system.unquoted_line(message)}")
}

fn main() -> u8 {
  proof catalog_has_no_copies()
  main_with(catalog.patterns)
}

// The patterns are the catalog, or just its start in a test that has to run very many times.
fn main_with(patterns: [Pattern]) -> u8 {
  proved require has_no_copies(patterns)

  options = cli.read<Options>("fills") catch error { return cli.report(error) }
  has_key = options.key is not none
  run(options, patterns) catch failure {
    return match failure {
      plain_reader.GridError(error) => report_error(1, error.message())
      order.OrderError(error) => report_error(1, error.message(has_key))
      dark_limit.LimitError(error) => report_error(1, error.message(options.max_dark, has_key))
      search.SearchError(error) => report_error(1, error.message(options.max_dark, has_key))
      key.KeyError(error) => report_error(1, error.message())
      series.Conflict(error) => report_error(1, error.message(options.max_dark))
      size_limit.TooLarge(error) => report_error(2, error.message())
      overwrite.OverwriteError(error) => report_error(2, error.message)
      inputs.OtherGridError(other) => match other.reason {
        :bad_grid(error) => report_error(1, "\"{other.name}\": {error.message()}")
        :overwrite(error) => report_error(2, "\"{other.name}\": {error.message}")
      }
      key_file.KeyChanged(error) => report_error(2, error.message())
      io.Error(error) => report_error(2, "{error}")
    }
  }

  0
}
