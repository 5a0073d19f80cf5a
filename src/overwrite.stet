// Every check that keeps a run from overwriting one of the user's files, in the order that a run
// makes them:
//
// 1. `check_key_is_not_picture`, before anything is read.
// 2. `read_grid`, which refuses a grid that either save would land on.
// 3. `check_replaceable`, before anything is saved. The first two can't tell where a pipe came
//    from, or protect a file that the run isn't given, so the picture replaces only a PNG.
//
// An answer can change during a run. So the first check is made again once the key is saved, and
// the third as the picture is.
//
// The key needs no check like the third. Its file has to read as a key, and `KeyFile.save` replaces
// it only if it's still as it was read.
import file_details
import io
import ./chart { Chart }
import ./grid_file
import ./grid_text
import ./png

// Where a run saves.
pub data Outputs { picture: Path, key: Path? }

pub table OverwriteError | message: Str {
  picture_is_key         | "the picture would overwrite the key, which isn't a PNG"
  picture_is_grid        | "the picture would overwrite the grid, which isn't a PNG"
  key_is_grid            | "the key is the same file as the grid"
  key_may_be_grid        | "the key's file holds this grid, so saving the key might overwrite the grid"
  not_a_png              | "-o names a file that isn't a PNG, so the picture might overwrite the grid, a key or other work"
}

pub fn check_key_is_not_picture(key: Path, picture: Path) {
  is_same = if io.stat(key) is not none {
    io.is_same_file(key, picture)
  } else {
    would_be_one_file(key, picture)
  }

  if is_same { fail OverwriteError.picture_is_key }
}

// A save follows a link even to a file that's missing. The paths that links give are only compared.
fn would_be_one_file(key: Path, picture: Path) -> Bool {
  if io.stat(picture) is not none { return false }
  (first, second) = (file_details.resolve_link(key), file_details.resolve_link(picture))
  io.is_within(first, second) and io.is_within(second, first)
}

// Reads a grid, unless saving the outputs could overwrite it. With no path, it's standard input.
pub fn read_grid(grid: Path?, outputs: Outputs) -> Chart {
  claim if succeeds and grid is some(path) { io.is_same_file(path, outputs.picture) returned false }
  claim if succeeds { check_picture_is_not_grid(outputs.picture, _) returned _ }
  claim if succeeds and outputs.key is some(key) { check_key_is_not_grid(key, _) returned _ }

  // The first look is by name. It covers a grid that isn't a regular file, and comes before the
  // grid is opened, since that may fail or, for a named pipe, wait for a writer.
  if grid is some(path) and io.is_same_file(path, outputs.picture) {
    fail OverwriteError.picture_is_grid
  }

  // The second is at what was opened, since a file that's redirected to standard input has no name.
  opened = grid_file.open(grid)
  source = opened?.stat()
  check_picture_is_not_grid(outputs.picture, source)
  if outputs.key is some(key) { check_key_is_not_grid(key, source) }
  chart = grid_file.read(opened)

  // All that shows which file a stream came from is what's in it.
  if outputs.key is some(key) and source?.kind != :file and file_has_same_grid(key, chart) {
    fail OverwriteError.key_may_be_grid
  }

  chart
}

fn check_picture_is_not_grid(picture: Path, source: io.Stat?) {
  if source is some(grid) and grid.kind is :file and leads_to(picture, grid) {
    fail OverwriteError.picture_is_grid
  }
}

fn check_key_is_not_grid(key: Path, source: io.Stat?) {
  if source is some(grid) and leads_to(key, grid) { fail OverwriteError.key_is_grid }
}

fn leads_to(path: Path, file: io.Stat) -> Bool {
  io.stat(path) is some(existing) and existing.is_same_file(file)
}

fn file_has_same_grid(path: Path, chart: Chart) -> Bool {
  if io.stat(path)?.kind != :file { return false }
  bytes = io.read(path)
  found = grid_text.parse(bytes) catch _ { return false }
  found == chart
}

// A save adds to these, and doesn't replace a file that they're redirected to.
const output_streams: List<Text> = ["/dev/stdout", "/dev/stderr", "/dev/fd/1", "/dev/fd/2"]

// Whether the path is a stream, or was last seen to be no regular file, an empty one or a PNG.
pub spec fn has_nothing_to_lose(path: Path) -> Bool {
  output_streams.has(path.display())
    or (last io.stat(of) returned found
      and of == path
      and (found?.kind != :file or found?.size == 0))
    or (last io.File.read_exact(file, at, _) returned start
      and file.name == path.display()
      and at == 0
      and start == png.signature[..])
}

// Refuses to let the picture replace a regular file, unless that's empty or a PNG.
pub fn check_replaceable(path: Path) {
  if output_streams.has(path.display()) { return }
  existing = io.stat(path) else return
  if existing.kind is :file and existing.size != 0 and not is_png(path) {
    fail OverwriteError.not_a_png
  }
}

fn is_png(path: Path) -> Bool {
  io.open(path).read_exact(0, png.signature.size) == png.signature[..]
}
