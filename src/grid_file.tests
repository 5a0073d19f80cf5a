import system { FakeDisk }
import ./plain_reader
import ./samples
import ./spelling

with Fs, Disk, FileInfo, FileControl = FakeDisk.new()

test "a file reads the same in parts and buffers of any size" (seed: u16, part: u8, buffer: u8) {
  grid = samples.any_grid(seed)
  Fs.files["grid.csv"] = grid
  part_bytes = 1 + grid.size / 40 + Int(part)
  expect scan_file(io.open("grid.csv"), grid.size, part_bytes, 1 + Int(buffer))
    == plain_reader.parse(grid)
}

test "a part may start at any byte" {
  grid = "\u{feff}a,b\r\n\n\u{feff}a,\"c\"\nb,b"
  Fs.files["grid.csv"] = copy grid.bytes
  expect scan_file(io.open("grid.csv"), grid.size, each(1..=8), each(1, 2, 5, 64))
    == plain_reader.parse(grid)
}

test "a mark before each row changes nothing, wherever a part starts" (
  seed: u16,
  part: u8,
  buffer: u8,
) {
  grid = samples.any_grid(seed)
  marked = concat([spelling.byte_order_mark, grid.replace("\n", "\n{spelling.byte_order_mark}")])
  Fs.files["grid.csv"] = marked
  part_bytes = 1 + grid.size / 40 + Int(part)
  expect scan_file(io.open("grid.csv"), marked.size, part_bytes, 1 + Int(buffer))
    == plain_reader.parse(grid)
}

test "a file that has shrunk isn't taken for a smaller grid" {
  Fs.files["grid.csv"] = copy "a,b\n".bytes
  expect scan_file(io.open("grid.csv"), 8) is none
}
