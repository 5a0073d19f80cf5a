// Reads and saves a key. After a failure or a crash, its file has the old key or the whole new one.
import file_changes
import file_details
import io
import ./catalog { Pattern }
import ./key { Key, are_distinct_fills, keeps_rows }

pub data KeyChanged {}

pub fn KeyChanged.message(self) -> Text {
  "the key changed during this run, so nothing was saved: run it again"
}

pub type KeyFile { pub readonly path: Path, pub readonly key: Key, snapshot: file_changes.Snapshot }

pub fn read(path: Path, patterns: [Pattern]) -> KeyFile {
  claim if succeeds { result.path == path }

  // Only a file that's missing is taken for a new key without being parsed.
  claim if succeeds {
    (any file_changes.snapshot(from, _) returned found {
      from == path and found == result.snapshot
    })
      and if result.snapshot.bytes is some(bytes) {
        any Key.parse(text, _) returned key { text == bytes and key == result.key }
      }
  }

  snapshot = file_changes.snapshot(path)
  key = if snapshot.bytes is some(bytes) { Key.parse(bytes, patterns) } else { Key() }
  KeyFile { path, key, snapshot }
}

// Saves the key, unless the file already has it. If another run has saved since this one read, its
// tiles would be lost, so this one gives way.
pub fn KeyFile.save(self, key: Key) {
  proved require keeps_rows(key.rows, @key.rows) and are_distinct_fills(key.rows)

  // The file is replaced whole, with this key, and only if it's still as it was read.
  claim never uses files except [
    files.read,
    io.sync_parent,
    file_changes.Snapshot.replace_if_unchanged,
  ]
  claim before file_changes.Snapshot.replace_if_unchanged(was, to, data, _) {
    key != @key and was == @snapshot and to == @path and data == key.text().bytes
  }

  claim if succeeds {
    key == @key or file_changes.Snapshot.replace_if_unchanged returned _
  }

  if key == @key {
    // The run that saved it may have been stopped before the new file's name reached the disk.
    if io.stat(@path)?.kind == :file { io.sync_parent(file_details.resolve_link(@path)) }
    return
  }

  @snapshot.replace_if_unchanged(@path, key.text()) catch io.Error { reason: :changed, .. } {
    fail KeyChanged {}
  }
}
