// Reads all of a run's grids, and its key.
import io
import ./catalog { Pattern }
import ./chart { Chart }
import ./key_file { KeyFile }
import ./overwrite { Outputs, OverwriteError }
import ./plain_reader { GridError }

pub data Inputs {
  chart: Chart,
  others: List<Chart>,  // the grids that aren't drawn
  key_file: KeyFile?,
}

// With no path, the main grid is standard input. The key is read from where it will be saved.
pub fn read(grid: Path?, other_grids: [Path], outputs: Outputs, patterns: [Pattern]) -> Inputs {
  if outputs.key is some(key) { overwrite.check_key_is_not_picture(key, outputs.picture) }
  chart = overwrite.read_grid(grid, outputs)
  var others = List<Chart>()
  for other in other_grids { others.push(read_other(other, outputs)) }
  Inputs { chart, others, key_file: outputs.key.map(path => key_file.read(path, patterns)) }
}

// A refusal of a grid that isn't the main one, which has to say which it is.
pub data OtherGridError { name: Text, reason: Reason }
pub type Reason = bad_grid(GridError) | overwrite(OverwriteError)

fn read_other(grid: Path, outputs: Outputs) -> Chart {
  claim if succeeds {
    any overwrite.read_grid(from, checked) returned chart {
      from == grid and checked == outputs and chart == result
    }
  }

  overwrite.read_grid(grid, outputs) catch failure {
    reason: Reason = match failure {
      GridError(error) => :bad_grid(error)
      OverwriteError(error) => :overwrite(error)
      io.Error(error) => fail error
    }

    fail OtherGridError { name: grid.display(), reason }
  }
}
