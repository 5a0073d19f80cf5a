// Reads a grid from a file or from standard input. A large file is read in parts, on all cores, and
// is never in memory all at once.
import cores
import io
import ./chart { Chart, GridError }
import ./scanner { Scan, Scanner }

const buffer_size = 1 << 16
const part_size = 1 << 21

pub table OverwriteError | message: Str {
  is_grid                | "the picture would overwrite the grid, which isn't a PNG"
  is_key                 | "the key is the same file as the grid"
  may_be_key             | "the key's file holds this grid, so saving the key might overwrite the grid"
}

// With no path, the grid is standard input. That may be redirected from a file, which can only be
// read through the handle once it's been opened.
pub fn read_chart(grid: Path?, out: Path, key: Path?) -> Chart {
  claim if succeeds and grid is some(path) { io.is_same_file(path, out) returned false }
  claim if succeeds { check_output(out, _) returned _ }
  claim if succeeds and key is some(path) { check_key(path, _) returned _ }

  if grid is some(path) and io.is_same_file(path, out) { fail OverwriteError.is_grid }
  opened = if grid is some(path) { io.open(path) } else { io.open_stdin() }
  source = opened?.stat()
  check_output(out, source)
  if key is some(path) { check_key(path, source) }
  chart = if opened is some(file) { read_file(file) } else { Chart.parse(io.read_stdin()) }
  if key is some(path) and source?.kind != :file and holds(path, chart) {
    fail OverwriteError.may_be_key
  }

  chart
}

// A refusal of a grid that isn't the main one, which has to say which it is.
pub data OtherGridError { name: Text, reason: Reason }
pub type Reason = bad_grid(GridError) | overwrite(OverwriteError)

pub fn read_other(grid: Path, out: Path, key: Path?) -> Chart {
  claim if succeeds {
    any read_chart(from, to, with_key) returned chart {
      from == grid and to == out and with_key == key and chart == result
    }
  }

  read_chart(grid, out, key) catch failure {
    reason: Reason = match failure {
      GridError(error) => :bad_grid(error)
      OverwriteError(error) => :overwrite(error)
      io.Error(error) => fail error
    }

    fail OtherGridError { name: grid.display(), reason }
  }
}

fn check_key(key: Path, source: io.Stat?) {
  if source is some(grid) and io.stat(key) is some(existing) and existing.is_same_file(grid) {
    fail OverwriteError.is_key
  }
}

// All that shows which file a stream came from is what's in it.
fn holds(path: Path, chart: Chart) -> Bool {
  if io.stat(path)?.kind != :file { return false }
  bytes = io.read(path)
  found = Chart.parse(bytes) catch _ { return false }
  found == chart
}

fn check_output(out: Path, source: io.Stat?) {
  grid = source else return
  if grid.kind is :file and io.stat(out) is some(existing) and existing.is_same_file(grid) {
    fail OverwriteError.is_grid
  }
}

// Another program may be saving the grid. So the size that's scanned is found while the file is
// being watched, and `read_all` starts again if it changes.
fn read_file(file: io.File) -> Chart {
  if file.stat().size > buffer_size {
    scanned = file.fail_if_changed(
      () => scan_file(file, file.size())
    ) catch io.Error { reason: :changed, .. } {
      none
    }

    if scanned is some(chart) { return chart }
  }

  Chart.parse(file.read_all())
}

// Returns none if the file has to be read whole, as it does to find what's wrong with it.
fn scan_file(
  file: io.File,
  size: Size,
  part_bytes: Size = part_size,
  buffer_bytes: Size = buffer_size,
) -> Chart? {
  starts = List.filled_by(size.ceil_div(part_bytes), part => part * part_bytes)
  parts = cores.map(starts, from => {
    scan_part(file, size, from, min(from + part_bytes, size), buffer_bytes)
  })

  var scans = List<Scan>()
  for part in take parts { scans.push(try part) }
  Chart.of_scans(scans)
}

// Scans the lines that start from one offset up to the other. It returns none if the file has
// shrunk.
fn scan_part(file: io.File, size: Size, from: Size, to: Size, buffer_bytes: Size) -> Scan? {
  var scanner = Scanner(), buffer = List.filled(buffer_bytes, u8(0))

  // A line starts just after a line break, so a later part skips to the first of those.
  var at = max(from - 1, 0), is_at_line = from == 0, held = 0
  while at < to {
    filled = min(buffer.size, size - at)
    if file.read_at(at + held, edit buffer[held..filled]) < filled - held { return none }
    text = buffer[..filled]
    var used = 0
    if not is_at_line {
      (used, is_at_line) = if text.find('\n') is some(end) {
        (end + 1, true)
      } else {
        (filled, false)
      }
    } else {
      used = if text[min(to - 1 - at, filled)..].find('\n') is some(end) {
        to - at + end
      } else if at + filled == size {
        filled
      } else {
        (text.find_last('\n') else -1) + 1
      }

      scanner.add(text[..used])
    }

    // What's left is the start of a line. If that's much of the buffer, the buffer is too small.
    (at, held) = (at + used, filled - used)
    buffer.copy_items(used, 0, held)
    if 2 * held > buffer.size { buffer.grow_by(buffer.size, 0) }
  }

  scanner.finish()
}
