// Helpers for the tests in end_to_end/, which run the real main on a simulated machine.
import server/scenarios { CommandResult, main_host, read_file, run_command, write_file }

pub const grid = "low,mid,high\n.,.,.\nisland,.,.\n"
pub const keyed = "-o g.png --key k.csv"

// Two rows of a key, with 32 and 63 dark dots.
pub const dark_rows = "peat,0xaa55aa55aa55aa55\noil,0x7fffffffffffffff"

// The scene starts with one file, grid.csv.
pub fn with_tool(scene: fn()) {
  scenarios.run(main, autostart: false, files: [("grid.csv", grid)], scene)
}

// The same, with only four patterns. A simulation gets only so many steps, and scoring the whole
// catalog would use them up before it had tried each fault.
pub fn with_quick_tool(scene: fn()) {
  scenarios.run(quick_main, autostart: false, files: [("grid.csv", grid)], scene)
}

fn quick_main() -> u8 { main_with(catalog.patterns[..4]) }

// This row keeps the first of the four, so a run has some to choose.
pub const quick_row = "kept,8000000000000000"

// The quick tool, with two grids that share a label.
pub fn with_quick_series(key_rows: Text?, scene: fn()) {
  with_quick_tool(() => {
    write_file("one.csv", "a,b")
    write_file("other.csv", "c,b")
    write_key(key_rows)
    scene()
  })
}

// Writes k.csv, or with no rows leaves it missing.
pub fn write_key(rows: Text?) {
  if rows is some(text) { write_file("k.csv", "label,tile\n{text}\n") }
}

pub fn saved_key(path: Str) -> Key {
  Key.parse(read_file(path) else "", catalog.patterns) catch error { panic("{error.message()}") }
}

// Whether k.csv gives each of these labels the tile that's in the printed legend.
pub fn agrees_with_key(legend: Str) -> Bool {
  key = saved_key("k.csv")
  legend.lines()[1..].all(line => {
    key.tile_of(line.words().get(1) else "").map(tile => tile.hex(16))
      == line.words().get(2).map(word => Text(word))
  })
}

// What a run gives if it succeeds, and prints these lines.
pub fn printed(legend: Str) -> CommandResult { CommandResult { stdout: "{legend}\n" } }

// What a run gives if it stops with this message.
pub fn stopped(exit_code: Int, message: Str) -> CommandResult {
  CommandResult { exit_code, stderr: "fills: {message}\n" }
}

// Expects the command to stop with this message, and to change, add and remove no file.
pub fn expect_refused(command: Str, exit_code: Int, message: Str, input: Str = "") {
  earlier = all_files()
  expect run_command(command, input: input) == stopped(exit_code, message)
  expect all_files() == earlier
}

fn all_files() -> Map<Text, List<u8>> { main_host().edit_disk(disk => disk.files) }
