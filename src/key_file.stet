// Reads and saves a key. After a failure or a crash, its file has the old key or the whole new one.
import file_changes
import file_details
import io
import ./catalog { Pattern }
import ./key { Key }

pub table KeyFileError | message: Str {
  is_picture           | "the picture would overwrite the key"
  has_changed          | "the key changed during this run, so nothing was saved: run it again"
}

pub type KeyFile { pub readonly path: Path, pub readonly key: Key, snapshot: file_changes.Snapshot }

pub fn read(path: Path, patterns: [Pattern]) -> KeyFile {
  snapshot = file_changes.snapshot(path)
  key = if snapshot.bytes is some(bytes) { Key.parse(bytes, patterns) } else { Key() }
  KeyFile { path, key, snapshot }
}

// Saves the key, unless the file already has it. If another run has saved since this one read, its
// tiles would be lost, so this one gives way.
pub fn KeyFile.save(self, key: Key) {
  if key == @key {
    // The run that saved it may have been stopped before the new file's name reached the disk.
    if io.stat(@path)?.kind == :file { io.sync_parent(file_details.resolve_link(@path)) }
    return
  }

  @snapshot.replace_if_unchanged(@path, key.text()) catch io.Error { reason: :changed, .. } {
    fail KeyFileError.has_changed
  }
}

pub fn check_output(key: Path, out: Path) {
  is_same = if io.stat(key) is not none {
    io.is_same_file(key, out)
  } else {
    would_be_one_file(key, out)
  }

  if is_same { fail KeyFileError.is_picture }
}

// A save follows a link even to a file that's missing. The paths that links give are only compared.
fn would_be_one_file(key: Path, out: Path) -> Bool {
  if io.stat(out) is not none { return false }
  (first, second) = (file_details.resolve_link(key), file_details.resolve_link(out))
  io.is_within(first, second) and io.is_within(second, first)
}
