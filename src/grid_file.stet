// Reads a grid from a file or from standard input. A large file is read in parts, on all cores, and
// is never in memory all at once.
import cores
import io
import ./chart { Chart }
import ./grid_text
import ./scanner { Scan, Scanner }

const buffer_size = 1 << 16
const part_size = 1 << 21

// With no path, the grid is standard input. That's a file too if it's redirected from one, and is
// otherwise none, for a stream that has to be read in order.
pub fn open(grid: Path?) -> io.File? {
  if grid is some(path) { io.open(path) } else { io.open_stdin() }
}

// Takes what `open` returned.
pub fn read(opened: io.File?) -> Chart {
  if opened is some(file) { read_file(file) } else { grid_text.parse(io.read_stdin()) }
}

// Another program may be saving the grid. So the size that's scanned is found while the file is
// being watched, and `read_all` starts again if it changes.
fn read_file(file: io.File) -> Chart {
  if file.stat().size > buffer_size {
    scanned = file.fail_if_changed(
      () => scan_file(file, file.size())
    ) catch io.Error { reason: :changed, .. } {
      none
    }

    if scanned is some(chart) { return chart }
  }

  grid_text.parse(file.read_all())
}

// Returns none if the file has to be read whole, as it does to find what's wrong with it.
fn scan_file(
  file: io.File,
  size: Size,
  part_bytes: Size = part_size,
  buffer_bytes: Size = buffer_size,
) -> Chart? {
  starts = List.filled_by(size.ceil_div(part_bytes), part => part * part_bytes)
  parts = cores.map(starts, from => {
    scan_part(file, size, from, min(from + part_bytes, size), buffer_bytes)
  })

  var scans = List<Scan>()
  for part in take parts { scans.push(try part) }
  grid_text.join_scans(scans)
}

// Scans the lines that start from one offset up to the other. It returns none if the file has
// shrunk.
fn scan_part(file: io.File, size: Size, from: Size, to: Size, buffer_bytes: Size) -> Scan? {
  var scanner = Scanner(), buffer = List.filled(buffer_bytes, u8(0))

  // A line starts just after a line break, so a later part skips to the first of those.
  var at = max(from - 1, 0), is_at_line = from == 0, held = 0
  while at < to {
    filled = min(buffer.size, size - at)
    if file.read_at(at + held, edit buffer[held..filled]) < filled - held { return none }
    text = buffer[..filled]
    var used = 0
    if not is_at_line {
      (used, is_at_line) = if text.find('\n') is some(end) {
        (end + 1, true)
      } else {
        (filled, false)
      }
    } else {
      used = if text[min(to - 1 - at, filled)..].find('\n') is some(end) {
        to - at + end
      } else if at + filled == size {
        filled
      } else {
        (text.find_last('\n') else -1) + 1
      }

      scanner.add(text[..used])
    }

    // What's left is the start of a line. If that's much of the buffer, the buffer is too small.
    (at, held) = (at + used, filled - used)
    buffer.copy_items(used, 0, held)
    if 2 * held > buffer.size { buffer.grow_by(buffer.size, 0) }
  }

  scanner.finish()
}
