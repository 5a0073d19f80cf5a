// These tests run the real main on a simulated machine.
import sim
import tasks
import server/scenarios {
  CommandResult, check_all_or_nothing, check_concurrent, read_file, read_file_bytes, run_command,
  start_command, write_file, main_host,
}

const grid = "low,mid,high\n.,.,.\nisland,.,.\n"
const keyed = "-o g.png --key k.csv"

// Two rows of a key, with 32 and 63 dark dots.
const dark_rows = "peat,0xaa55aa55aa55aa55\noil,0x7fffffffffffffff"

// The scene starts with one file, grid.csv.
fn with_tool(scene: fn()) {
  scenarios.run(main, autostart: false, files: [("grid.csv", grid)], scene)
}

// The same, with only four patterns. A simulation gets only so many steps, and scoring the whole
// catalog would use them up before it had tried each fault.
fn with_quick_tool(scene: fn()) {
  scenarios.run(quick_main, autostart: false, files: [("grid.csv", grid)], scene)
}

fn quick_main() -> u8 { main_with(catalog.patterns[..4]) }

// This row keeps the first of the four, so a run has some to choose.
const quick_row = "kept,8000000000000000"

// The quick tool, with two grids that share a label.
fn with_quick_series(key_rows: Text?, scene: fn()) {
  with_quick_tool(() => {
    write_file("one.csv", "a,b")
    write_file("other.csv", "c,b")
    write_key(key_rows)
    scene()
  })
}

// Writes k.csv, or with no rows leaves it missing.
fn write_key(rows: Text?) {
  if rows is some(text) { write_file("k.csv", "label,tile\n{text}\n") }
}

fn saved_key(path: Str) -> Key {
  Key.parse(read_file(path) else "", catalog.patterns) catch error { panic("{error.message()}") }
}

// Whether k.csv gives each of these labels the tile that's in the printed legend.
fn agrees_with_key(legend: Str) -> Bool {
  key = saved_key("k.csv")
  legend.lines()[1..].all(line => {
    key.tile_of(line.words().get(1) else "").map(tile => tile.hex(16))
      == line.words().get(2).map(word => Text(word))
  })
}

// What a run gives if it succeeds, and prints these lines.
fn printed(legend: Str) -> CommandResult { CommandResult { stdout: "{legend}\n" } }

// What a run gives if it stops with this message.
fn stopped(exit_code: Int, message: Str) -> CommandResult {
  CommandResult { exit_code, stderr: "fills: {message}\n" }
}

// Expects the command to stop with this message, and to change, add and remove no file.
fn expect_refused(command: Str, exit_code: Int, message: Str, input: Str = "") {
  earlier = all_files()
  expect run_command(command, input: input) == stopped(exit_code, message)
  expect all_files() == earlier
}

fn all_files() -> Map<Text, List<u8>> { main_host().edit_disk(disk => disk.files) }

const not_a_png =
  "-o names a file that isn't a PNG, so the picture might overwrite the grid, a key or other work"

const too_large =
  "the picture is too large, at over 100,000,000,000 pixels, so lower --cell or --zoom"

test "it prints a legend, for a file or standard input" with scenarios {
  legend = """
    #  label   tile              dark  family   most alike neighbor
    1  low     0101000000000000     2  dots     mid (122)
    2  mid     aa55aa55aa55aa55    32  weave    low (122)
    3  high    fefeffffffffffff    62  dots     mid (122)
    4  island  ff00ff00ff00ff00    32  stripes  -
    """
  with_tool(() => {
    expect run_command("grid.csv -o out.png --order low,mid,high") == printed(legend)
    expect run_command("- -o out.png --order low,mid --order mid,high", input: grid)
      == printed(legend)
  })
}

test "a label can't break the legend's rows or control the terminal" with scenarios {
  with_tool(() => {
    legend = run_command("- -o out.png", input: "\"a\nb\",\u{1b}[2J").stdout
    expect legend.lines().size == 3 and not legend.contains("\u{1b}")
  })
}

test "each mistake has its message and exit code" with scenarios {
  with_tool(() => {
    expect_refused("x -o out.png", 2, "\"x\": no such file or folder")
    expect_refused("- -o out.png", 1, "line 2 has 1 cell, but the first row has 2", input: "a,b\nc")
    expect_refused(
      "grid.csv -o out.png --order low,top",
      1,
      "--order names \"top\", which isn't in the grid",
    )
    expect_refused(
      "grid.csv -o out.png --order low,mid --order mid,low",
      1,
      "--order asks for \"low\" to be darker than itself",
    )
    expect_refused(
      "- -o out.png",
      1,
      "the grid has 700 labels, but there are only 590 patterns",
      input: List.filled_by(700, i => "{i}").join("\n"),
    )
    expect_refused(
      "grid.csv -o out.png --order low",
      1,
      "--order needs two or more labels with commas between them, not \"low\"",
    )
    long_order = List.filled_by(64, i => "{i}").join(",")
    expect_refused(
      "- -o out.png --order {long_order}",
      1,
      "can't find enough patterns for these orders, with 63 levels of darkness",
      input: long_order,
    )
    expect run_command("--help").stdout.contains("usage")
  })
}

test "a reader that goes away ends the tool with 141" with scenarios {
  with_tool(() => {
    process = start_command("grid.csv -o out.png")
    process.close_output()
    expect process.wait_for_exit(1m) == 141
  })
}

test "a run that's refused leaves the grid and the earlier picture alone" with scenarios {
  with_tool(() => {
    expect run_command("grid.csv -o out.png").exit_code == 0
    expect read_file_bytes("out.png") is some(file) and file[1..4] == "PNG".bytes
    expect_refused(
      "grid.csv -o ./grid.csv",
      2,
      "the picture would overwrite the grid, which isn't a PNG",
    )
    expect_refused("- -o grid.csv", 2, not_a_png, input: grid)
    expect_refused(
      "grid.csv -o out.png --order low,low",
      1,
      "--order asks for \"low\" to be darker than itself",
    )
    expect_refused("grid.csv -o out.png --cell 0", 2, "--cell must be 1 to 2147483647 (see --help)")
    expect_refused("grid.csv -o out.png --zoom 2000000000", 2, too_large)
  })
}

test "after a kill, a power loss or a disk fault, the picture is the old one or the new"
    with scenarios {
  with_quick_tool(() => {
    expect run_command("grid.csv -o out.png").exit_code == 0
    check_all_or_nothing("- -o out.png", input: "only")
  })
}

test "two runs that save to one file at once leave one of their pictures" with scenarios {
  with_quick_tool(() => {
    write_file("other.csv", "only")
    check_concurrent("grid.csv -o out.png", "other.csv -o out.png")
  })
}

// At 100 bytes a row, 700 rows are enough to be read a buffer at a time.
fn rows_of(label: Str, count: Size) -> Text { "{label.pad_end(99)}\n".repeat(count) }

// The picture that a run makes, and what it prints.
fn outputs() -> (CommandResult, List<u8>?) {
  result = run_command("grid.csv -o out.png --cell 1 --zoom 1")
  (result, read_file_bytes("out.png"))
}

type Export = in_place | as_new_file

fn export(how: Export, text: Str) {
  match how {
    :in_place => write_file("grid.csv", text)
    :as_new_file => {
      write_file("new.csv", text)
      main_host().edit_disk(disk => {
        with Fs = edit disk {
          expect Fs.rename(:path("new.csv"), :path("grid.csv")) is :done
        }
      })
    }
  }
}

test "whenever a grid is exported again, a run draws all of the old one or all of the new"
    with scenarios {
  (old_count, new_count) = each((700, 700), (700, 800), (800, 700), (700, 2), (2, 700), (2, 3))
  (old_grid, new_grid) = (rows_of("old", old_count), rows_of("new", new_count))
  how = each(Export.all)
  with_quick_tool(() => {
    allowed = [old_grid, new_grid].map(text => {
      write_file("grid.csv", text)
      outputs()
    })

    expect allowed.all(((result, _)) => result.exit_code == 0)
    var operation = 1
    loop {
      write_file("grid.csv", old_grid)
      (found, exported) =
        sim.pause_at_file_operation(operation, 1m, outputs, _ => export(how, new_grid))
      expect allowed.has(found)
      if exported is none { break }
      operation += 1
    }
  })
}

test "a later chart keeps its labels' tiles, whatever the seed" with scenarios {
  with_tool(() => {
    write_file("2025.csv", "coal,gas,wind,solar\n")
    write_file("2026.csv", "solar,solar\nwind,coal\n")
    expect run_command("2025.csv -o 2025.png --key fuels.csv") == printed("""
      #  label  tile              dark  family   most alike neighbor
      1  coal   be7dfaf5ebd7af5f    48  stripes  gas (131)
      2  gas    f101010100000000     8  weave    coal (131)
      3  wind   fefeffffffffffff    62  dots     solar (136)
      4  solar  81c06030180c0603    16  stripes  wind (136)
      """)
    expect run_command("2026.csv -o 2026.png --key fuels.csv --seed 7") == printed("""
      #  label  tile              dark  family   most alike neighbor
      1  coal   be7dfaf5ebd7af5f    48  stripes  wind (77)
      2  wind   fefeffffffffffff    62  dots     coal (77)
      3  solar  81c06030180c0603    16  stripes  coal (103)
      """)
    expect read_file("fuels.csv") == """
      label,tile
      coal,0xbe7dfaf5ebd7af5f
      gas,0xf101010100000000
      wind,0xfefeffffffffffff
      solar,0x81c06030180c0603

      """
  })
}

test "a new key gives the picture and legend that no key does, and so does a repeat"
    with scenarios {
  (orders, is_empty_file) = (each("", " --order mid,island,low"), each(false, true))
  with_tool(() => {
    if is_empty_file { write_file("k.csv", "") }
    plain = (run_command("grid.csv -o out.png{orders}"), read_file_bytes("out.png"))
    for out in ["first.png", "second.png"] {
      expect (run_command("grid.csv -o {out} --key k.csv{orders}"), read_file_bytes(out)) == plain
    }
  })
}

test "an empty tile is chosen though no grid has its label, and an order holds through it"
    with scenarios {
  with_tool(() => {
    write_key("high,\nspare,\nhidden,\npeat,AA55AA55AA55AA55")
    legend = run_command("grid.csv -o out.png --key k.csv --order island,hidden,peat,mid").stdout
    expect legend.lines()[1..].map(line => Text(line.words().get(1) else ""))
      == ["island", "mid", "high", "low"]
    key = saved_key("k.csv")
    expect key.rows.map(row => row.label)
      == ["high", "spare", "hidden", "peat", "island", "mid", "low"]
    expect key.rows.all(row => row.tile is not none)
      and key.tile_of("peat") == 0xaa55_aa55_aa55_aa55
    dots =
      ["island", "hidden", "peat", "mid"].map(label => (key.tile_of(label) else 0).count_ones())
    expect [0, 1, 2].all(i => dots[i + 1] - dots[i] >= 8)
  })
}

test "a key that gains nothing isn't written" with scenarios {
  with_tool(() => {
    untidy = "label,tile\r\n\r\n a ,AA55AA55AA55AA55"
    write_file("k.csv", untidy)
    expect run_command("- -o out.png --key k.csv", input: "a").exit_code == 0
    expect read_file("k.csv") == untidy
  })
}

test "a bad key is refused, and nothing is saved" with scenarios {
  with_tool(() => {
    write_file("g.csv", "coal,wind\n")
    write_key("coal,0xaa55aa55aa55aa55\npeat,AA55AA55AA55AA55")
    expect_refused("g.csv {keyed}", 1, "line 3 of the key: \"peat\" has the same tile as \"coal\"")
  })
}

test "a shifted copy of a pattern is refused" with scenarios {
  with_tool(() => {
    write_file("g.csv", "coal,wind\n")
    write_key("wind,0x4000000000000000")
    expect_refused(
      "g.csv {keyed}",
      1,
      "line 2 of the key: the tile for \"wind\" isn't one of this program's patterns",
    )
  })
}

test "an order that the key contradicts, or leaves no room, is refused by its labels"
    with scenarios {
  (rows, stretch) = each(
    ("damp,0x7fffffffffffffff", "\"damp\", \"wet\""),
    ("dry,0xaa55aa55aa55aa55\ndamp,0x0101010101010101", "\"dry\", \"damp\""),
    ("dry,0xaa55aa55aa55aa55\ndamp,\nwet,0xff00ff00ff00ff00", "\"dry\", \"damp\", \"wet\""),
  )
  with_tool(() => {
    write_file("g.csv", "dry,wet\n")
    write_key(rows)
    expect_refused(
      "g.csv {keyed} --order dry,damp,wet",
      1,
      "with the key's tiles, can't find room for --order to get darker through {stretch}",
    )
  })
}

test "each other refusal of a run with a key saves nothing" with scenarios {
  many = List.filled_by(589, i => "{i},").join("\n")
  (rows, options, exit_code, message): (Text?, Text, Int, Text) = each(
    (none, "-o ./k.csv --key k.csv", 2, "the picture would overwrite the key, which isn't a PNG"),
    ("gas,", "-o ./k.csv --key k.csv", 2, "the picture would overwrite the key, which isn't a PNG"),
    (none, "-o g.png --key ./g.csv", 2, "the key is the same file as the grid"),
    (none, "-o g.png --key no/k.csv", 2, "\"no/k.csv\": no such file or folder"),
    (none, "{keyed} --zoom 2000000000", 2, too_large),
    (
      "gas,",
      "{keyed} --order gas,oil",
      1,
      "--order names \"oil\", which isn't in the key or any grid",
    ),
    (
      many,
      keyed,
      1,
      "the key and the grids have 591 labels in all, but there are only 590 patterns",
    ),
  )
  with_tool(() => {
    write_file("g.csv", "coal,wind\n")
    write_key(rows)
    expect_refused("g.csv {options}", exit_code, message)
  })
}

test "the picture doesn't replace a key that the run isn't given" with scenarios {
  with_tool(() => {
    write_file("g.csv", "coal,gas\n")
    write_key("coal,0x0101010101010101\ngas,0xaa55aa55aa55aa55")
    expect_refused("g.csv -o k.csv", 2, not_a_png)
  })
}

type SignatureSize = Int where 0 <= it <= 8

test "whatever a run reads, it replaces just an empty file or a PNG, and else saves nothing" (
  size: SignatureSize,
  rest: List<u8>,
) with scenarios {
  signature = concat([[0x89], "PNG\r\n\u{1a}\n"])
  held = concat([signature[..size], rest])
  inputs = each("one.csv", "-", "one.csv --key k.csv", "- --key new.csv --with other.csv")
  with_quick_series(quick_row, () => {
    write_file("out.png", held)
    if held.is_empty() or held.starts_with(signature) {
      result = run_command("{inputs} -o out.png", input: "a,b")
      expect result.exit_code == 0 and run_command("{inputs} -o new.png", input: "a,b") == result
      expect read_file_bytes("out.png") == read_file_bytes("new.png")
    } else {
      expect_refused("{inputs} -o out.png", 2, not_a_png, input: "a,b")
    }
  })
}

test "another grid's labels join the key, and an order holds through ones that aren't drawn"
    with scenarios {
  with_tool(() => {
    write_file("may.csv", "lake,dry,city\n")
    write_file("june.csv", "wet,dry,.,lake\nwet,dry,lake,lake\n")
    write_file(
      "rain.csv",
      """
        label,tile
        city,0101010101010101
         lake ,0xEEAAEE00EEAAEE00

        dry,0x8000000000000000
        damp,0xfefeffffffffffff

        """,
    )
    expect run_command("may.csv -o may.png --key rain.csv --with june.csv --order dry,damp,wet")
      == printed("""
        #  label  tile              dark  family   most alike neighbor
        1  dry    8000000000000000     1  dots     city (53)
        2  city   0101010101010101     8  stripes  dry (53)
        3  lake   eeaaee00eeaaee00    32  dots     dry (69)
        """)
    expect run_command("june.csv -o june.png --key rain.csv") == printed("""
      #  label  tile              dark  family  most alike neighbor
      1  lake   eeaaee00eeaaee00    32  dots    dry (69)
      2  dry    8000000000000000     1  dots    lake (69)
      3  wet    7fffffffffffffff    63  dots    dry (124)
      """)
    expect read_file("rain.csv") == """
      label,tile
      city,0x0101010101010101
      lake,0xeeaaee00eeaaee00
      dry,0x8000000000000000
      damp,0xfefeffffffffffff
      wet,0x7fffffffffffffff

      """
  })
}

test "another grid's borders count as the main grid's do, but not in its legend" with scenarios {
  with_tool(() => {
    write_file("one.csv", "d,a")
    write_file("two.csv", "b\nc\ne")
    legend = run_command(
      "- -o out.png --key k.csv --with one.csv --with two.csv",
      input: "a,.,b,.,c",
    ).stdout
    expect legend.lines().size == 4 and legend.lines()[1..].all(line => line.ends_with("  -"))
    expect run_command("- -o out.png --key all.csv", input: "a,.,b,.,c,.,d,a,.,b,c,e").exit_code
      == 0
    expect saved_key("k.csv") == saved_key("all.csv")
  })
}

test "another grid is refused by its name, and nothing is saved" with scenarios {
  (options, exit_code, message) = each(
    ("{keyed} --with bad.csv", 1, "\"bad.csv\": line 2 has 1 cell, but the first row has 2"),
    ("{keyed} --with no.csv", 2, "\"no.csv\": no such file or folder"),
    (
      "{keyed} --with many.csv",
      1,
      "the key and the grids have 591 labels in all, but there are only 590 patterns",
    ),
    (
      "-o ./w.csv --key k.csv --with w.csv",
      2,
      "\"w.csv\": the picture would overwrite the grid, which isn't a PNG",
    ),
    ("-o g.png --key ./w.csv --with w.csv", 2, "\"w.csv\": the key is the same file as the grid"),
    ("-o g.png --with w.csv", 2, "--with needs --key (see --help)"),
  )
  with_tool(() => {
    write_file("w.csv", "label,tile\n")
    write_file("bad.csv", "a,b\nc")
    write_file("many.csv", List.filled_by(587, i => "{i}").join(","))
    expect_refused("grid.csv --with grid.csv {options}", exit_code, message)
  })
}

const needs_commas =
  "cells have to be separated by commas, but the grid is one column with semicolons or tabs in it"

test "a grid of semicolons or tabs is refused, whether or not it's drawn" with scenarios {
  cells = each("coal;gas\nwind;gas\n", "coal\tgas\nwind\tgas\n")
  with_tool(() => {
    write_file("next.csv", cells)
    expect_refused("next.csv -o g.png", 1, needs_commas)
    expect_refused("grid.csv {keyed} --with next.csv", 1, "\"next.csv\": {needs_commas}")
  })
}

test "a column of background lets a label with a semicolon through" with scenarios {
  with_tool(() => {
    write_file("g.csv", "wind; onshore,.\ngas,.\n")
    write_key("wind; onshore,0x0101010101010101\ngas,0xaa55aa55aa55aa55")
    expect run_command("g.csv {keyed}") == printed("""
      #  label          tile              dark  family   most alike neighbor
      1  wind; onshore  0101010101010101     8  stripes  gas (122)
      2  gas            aa55aa55aa55aa55    32  weave    wind; onshore (122)
      """)
  })
}

test "a label has one fill in exports that were joined with their byte order marks" with scenarios {
  with_tool(() => {
    write_file("g.csv", "\u{feff}a,b\r\n\u{feff}a,b\r\n\u{feff}\"b\",\"a\"\r\n")
    write_key("a,0x0101010101010101\nb,0xaa55aa55aa55aa55")
    expect run_command("g.csv {keyed}") == printed("""
      #  label  tile              dark  family   most alike neighbor
      1  a      0101010101010101     8  stripes  b (122)
      2  b      aa55aa55aa55aa55    32  weave    a (122)
      """)
  })
}

test "a key's label keeps a byte order mark, and its own tile" with scenarios {
  with_tool(() => {
    write_key("a,0x0101010101010101\n\u{feff}a,0xaa55aa55aa55aa55")
    expect run_command("- {keyed}", input: "a,b").exit_code == 0
    expect saved_key("k.csv").rows.map(row => row.label) == ["a", "\u{feff}a", "b"]
    expect saved_key("k.csv").tile_of("\u{feff}a") == 0xaa55_aa55_aa55_aa55
  })
}

// At the default cell size, this chart is 248 by 96 dots.
test "a picture that's over the limit is refused, and nothing is saved" with scenarios {
  size =
    each("--zoom 2050", "--zoom 1000000", "--cell 1000000", "--cell 2147483647 --zoom 2147483647")
  with_tool(() => {
    write_file("g.csv", "coal,gas\n")
    expect_refused("g.csv {keyed} {size}", 2, too_large)
  })
}

// Two cells of this many pixels on a side are over the limit by themselves.
const huge_cell = 223_607

test "so it is for any mix of --cell and --zoom" (one: png.Scale, is_zoom: Bool) with scenarios {
  other = huge_cell.ceil_div(one)
  (cell, zoom): (Int, Int) = if is_zoom { (other, one) } else { (one, other) }
  with_quick_series(none, () => {
    expect_refused("one.csv {keyed} --cell {cell} --zoom {zoom}", 2, too_large)
  })
}

test "--max-dark 1 leaves one pattern, which is all that's scored" with scenarios {
  with_tool(() => {
    write_file("g.csv", "coal,.,coal\n")
    expect run_command("g.csv -o g.png --max-dark 1") == printed("""
      #  label  tile              dark  family  most alike neighbor
      1  coal   8000000000000000     1  dots    -
      """)
    expect run_command("g.csv -o g.png --max-dark 1 --stats").stderr.starts_with("compared 1 pair")
  })
}

test "--max-dark 63 changes nothing" with scenarios {
  with_tool(() => {
    write_file("g.csv", "coal,gas,wind,solar\n")
    expect run_command("g.csv -o g.png --max-dark 63") == printed("""
      #  label  tile              dark  family   most alike neighbor
      1  coal   be7dfaf5ebd7af5f    48  stripes  gas (131)
      2  gas    f101010100000000     8  weave    coal (131)
      3  wind   fefeffffffffffff    62  dots     solar (136)
      4  solar  81c06030180c0603    16  stripes  wind (136)
      """)
    command = "g.csv -o g.png --order coal,gas,wind"
    plain = (run_command(command), read_file_bytes("g.png"))
    expect (run_command("{command} --max-dark 63"), read_file_bytes("g.png")) == plain
  })
}

test "--max-dark is in the help, and takes only a whole number from 1 to 63" with scenarios {
  with_tool(() => {
    expect run_command("--help").stdout.contains("--max-dark N")
    for bad in [" 0", " 64", " -1", " 3.5", " half", " 99999999999999999999", "=", ""] {
      result = run_command("grid.csv -o g.png --max-dark{bad}")
      expect result.exit_code == 2 and result.stdout == "" and result.stderr.contains("--max-dark")
    }

    expect read_file_bytes("g.png") is none
  })
}

test "a new label gets the last light pattern that the key has left" with scenarios {
  with_tool(() => {
    key = "label,tile\ncoal,0x8000000000000000\nwind,0x0101000000000000\nsolar,0xc000000000000000\n"
    write_file("g.csv", "coal,gas\n")
    write_file("k.csv", key)
    expect run_command("g.csv {keyed} --max-dark 2") == printed("""
      #  label  tile              dark  family  most alike neighbor
      1  coal   8000000000000000     1  dots    gas (2)
      2  gas    8000000008000000     2  dots    coal (2)
      """)
    expect read_file("k.csv") == "{key}gas,0x8000000008000000\n"
  })
}

test "labels that aren't drawn keep darker tiles, but get no new ones over the limit"
    with scenarios {
  with_tool(() => {
    write_file("w.csv", "oil,low,later\n")
    write_key("{dark_rows}\nspare,")
    result =
      run_command("grid.csv {keyed} --with w.csv --order low,mid,high,peat,oil --max-dark 20")
    expect result.exit_code == 0 and agrees_with_key(result.stdout)
    expect read_file("k.csv") is some(text) and text.starts_with("label,tile\n{dark_rows}\n")
    added = saved_key("k.csv").rows[2..]
    expect added.map(row => row.label) == ["spare", "low", "mid", "high", "island", "later"]
    dots = added.filter_map(row => row.tile?.count_ones())
    expect dots.size == 6 and dots.all(count => count <= 20) and dots[1] < dots[2] < dots[3]
  })
}

test "a chart that doesn't fit --max-dark is refused, and nothing is saved" with scenarios {
  no_room = "can't find room for these orders to get darker at each step, within --max-dark 2"
  (cells, rows, options, message): (Text, Text?, Text, Text) = each(
    (
      "coal,gas,wind,solar,hydro\n",
      none,
      "--max-dark 2",
      "the grid needs 5 patterns, but only 4 are light enough for --max-dark 2",
    ),
    ("low,mid,high\n", none, "--order low,mid,high --max-dark 2", no_room),
    ("a,b,c,d\n", none, "--key k.csv --order a,b --order c,d --max-dark 2", no_room),
    (
      "coal\n",
      "{dark_rows}\nspare,",
      "--key k.csv --max-dark 1",
      "the key and the grids need 2 patterns, but only 1 is light enough for --max-dark 1",
    ),
    (
      "oil,coal,peat\n",
      dark_rows,
      "--key k.csv --max-dark 31",
      "--max-dark 31 rules out the key's tile for \"oil\", \"peat\": empty a tile to have it chosen again",
    ),
  )
  with_tool(() => {
    write_file("g.csv", cells)
    write_key(rows)
    expect_refused("g.csv -o g.png {options}", 1, message)
  })
}

test "an order that has no room between the key's tiles and the limit is refused by its labels"
    with scenarios {
  (max_dark, stretch) = (each(31, 32, 33), "\"peat\", \"a\", \"b\"")
  cause = "with the key's tiles and --max-dark {max_dark}"
  with_tool(() => {
    write_file("g.csv", "a,b\n")
    write_key(dark_rows)
    expect_refused(
      "g.csv {keyed} --order peat,a,b --max-dark {max_dark}",
      1,
      "{cause}, can't find room for --order to get darker through {stretch}",
    )
  })
}

test "after a kill, a power loss or a disk fault, the key is the old one or the whole new one"
    with scenarios {
  rows: Text? = each(none, quick_row)
  with_quick_series(rows, () => { check_all_or_nothing("one.csv -o /dev/null --key k.csv") })
}

test "two runs that share a key take turns, or one gives way" with scenarios {
  rows: Text? = each(none, quick_row)
  with_quick_series(rows, () => {
    check_concurrent("one.csv -o one.png --key k.csv", "other.csv -o other.png --key k.csv", busy: [
      "run it again",
    ])
  })
}

test "whatever fails among three runs at once, a picture is saved only with its tiles in the key"
    with scenarios {
  with_quick_series(quick_row, () => {
    write_file("third.csv", "b,kept")
    names: List<Text> = ["one", "other", "third"]
    results =
      simulate(() => tasks.map(names, name => run_command("{name}.csv -o {name}.png --key k.csv")))
    main_host().edit_disk(disk => {
      with Disk = edit disk { Disk.restart(0) }
    })

    key = saved_key("k.csv")
    expect key.rows[0].label == "kept" and key.tile_of("kept") == 1 << 63
    for i, name in names {
      if results[i].exit_code == 0 { expect agrees_with_key(results[i].stdout) }
      if read_file_bytes("{name}.png") is some(picture) {
        expect run_command("{name}.csv -o again.png --key k.csv").exit_code == 0
        expect read_file_bytes("again.png") == picture and saved_key("k.csv") == key
      }
    }
  })
}

test "an order may branch off another" with scenarios {
  with_tool(() => {
    expect run_command(
      "- -o g.png --order low,mid,high --order mid,peak",
      input: "low,mid,high\n.,peak,.\n",
    )
      == printed("""
        #  label  tile              dark  family   most alike neighbor
        1  low    c000000000000000     2  dots     mid (122)
        2  mid    aa55aa55aa55aa55    32  weave    low (122)
        3  high   00ffffffffffffff    56  stripes  mid (122)
        4  peak   fefefefeffffffff    60  dots     mid (123)
        """)
  })
}

test "two orders are both spread up to --max-dark, around a kept tile" with scenarios {
  with_tool(() => {
    write_file("g.csv", "a1,a2,a3,a4,.,b1,b2,b3,b4\n")
    write_key("b2,0x0101010101010101")
    expect run_command("g.csv {keyed} --order a1,a2,a3,a4 --order b1,b2,b3,b4 --max-dark 20")
      == printed("""
        #  label  tile              dark  family   most alike neighbor
        1  a1     8040200000000000     3  dots     a2 (57)
        2  a2     0102040810204080     8  stripes  a1 (57)
        3  a3     fe01010101010101    14  weave    a4 (56)
        4  a4     f8f800008f8f0000    20  dots     a3 (56)
        5  b1     8000000000000000     1  dots     b2 (53)
        6  b2     0101010101010101     8  stripes  b1 (53)
        7  b3     00003c3c3c180000    14  dots     b4 (37)
        8  b4     44ee440044ee4400    20  dots     b3 (37)
        """)
  })
}

test "a label finds its row in the key through quotes, spaces and accents" with scenarios {
  with_tool(() => {
    write_file(
      "g.csv",
      "caf\u{e9},.,.\r\n\r\n\u{feff}\u{feff}.,\"tea, iced\", cafe\u{301} \r\n.,.,.\r\nTea,.,.\r\n",
    )
    write_file(
      "k.csv",
      """
        label,tile
        Tea,0x8000000000000000
        "tea, iced",0xaa55aa55aa55aa55
        caf\u{e9},0x0101010101010101

        """,
    )
    expect run_command("g.csv {keyed}") == printed("""
      #  label      tile              dark  family   most alike neighbor
      1  Tea        8000000000000000     1  dots     -
      2  tea, iced  aa55aa55aa55aa55    32  weave    caf\u{e9} (122)
      3  caf\u{e9}       0101010101010101     8  stripes  tea, iced (122)
      """)
  })
}

test "the key keeps what it gained if the picture then can't be saved" with scenarios {
  with_tool(() => {
    write_file("g.csv", "coal,gas\n")
    write_file("gas.csv", "gas,.,coal\n")
    expect run_command("g.csv -o missing/g.png --key k.csv")
      == stopped(2, "\"missing/g.png\": no such file or folder")
    expect run_command("gas.csv {keyed}") == printed("""
      #  label  tile              dark  family   most alike neighbor
      1  coal   7fbfdfeff7fbfdfe    56  stripes  -
      2  gas    0000001810000000     3  dots     -
      """)
  })
}

test "a picture that would overwrite another grid is refused, and no key is made" with scenarios {
  with_tool(() => {
    write_file("g.csv", "coal,gas\n")
    write_file("w.csv", "wind,gas\n")
    expect_refused(
      "g.csv -o ./w.csv --key k.csv --with w.csv",
      2,
      "\"w.csv\": the picture would overwrite the grid, which isn't a PNG",
    )
  })
}

test "a short row is refused by its line, counting blank ones" with scenarios {
  with_tool(() => {
    write_file("g.csv", "a,b\n\nc\n")
    expect_refused("g.csv -o g.png", 1, "line 3 has 1 cell, but the first row has 2")
  })
}

test "orders that form a loop are refused" with scenarios {
  with_tool(() => {
    write_file("g.csv", "low,mid,high\n")
    expect_refused(
      "g.csv -o g.png --order low,mid,high --order high,low",
      1,
      "--order asks for \"low\" to be darker than itself",
    )
  })
}
