// fills GRID [--order LABELS]...
//
// Reads a grid of region labels, chooses a fill pattern for each label, and prints the legend.
import cli
import io
import system
import ./catalog
import ./chart { Chart }
import ./difference { Scores }
import ./order { Orders }
import ./report
import ./search

// Fills a chart's regions with black-and-white patterns that stay distinct where they touch.
data Options {
  grid: cli.FileOrDash,       // a CSV file with a label in each cell, or - for standard input
  orders: List<cli.AnyText>,  // labels from lightest to darkest, such as low,middle,high
  seed: Int = 0,              // try another search
  stats: Bool,                // say how long the work took
}

Options is cli.Cli { grid as "GRID", orders as "--order LABELS" }

fn run(options: Options) {
  chart = Chart.parse(io.reader_or_stdin(options.grid.path()).read_all())
  orders = Orders.parse(chart, options.orders.map(list => list.text()))
  neighbors = chart.neighbors()
  patterns = catalog.generate()

  started = Clock.monotonic()
  scores = Scores(patterns.map(pattern => pattern.tile))
  scored = Clock.monotonic()
  palette = search.choose(patterns, scores, neighbors, orders, options.seed)
  searched = Clock.monotonic()

  io.with_stdout(add => add(report.legend(chart.labels, neighbors, palette)))
  if options.stats {
    pairs = scores.tile_count.pow(2)
    Log.line("compared {pairs} pairs of tiles in {(scored - started).micros()} us")
    Log.line("searched for {(searched - scored).ms()} ms")
  }
}

fn report_error(exit_code: u8, message: Str) -> u8 {
  io.report(exit_code, "fills: {system.unquoted_line(message)}")
}

fn main() -> u8 {
  options = cli.read<Options>("fills") catch error { return cli.report(error) }
  run(options) catch failure {
    return match failure {
      chart.GridError(error) => report_error(1, error.message())
      order.OrderError(error) => report_error(1, error.message())
      search.SearchError(error) => report_error(1, error.message())
      io.Error(error) => report_error(2, "{error}")
    }
  }

  0
}
