// Each refusal's message and exit code. `expect_refused` also checks that no file has changed.
import server/scenarios { read_file_bytes, run_command, write_file }
import ../main {
  dark_rows, expect_refused, grid, keyed, quick_row, with_quick_series, with_tool, write_key,
}
import ../png

// Grids

test "a missing grid is refused" with scenarios {
  with_tool(() => expect_refused("x -o out.png", 2, "\"x\": no such file or folder"))
}

test "a short row is refused by its line, counting blank ones" with scenarios {
  with_tool(() => {
    write_file("g.csv", "a,b\n\nc\n")
    expect_refused("g.csv -o g.png", 1, "line 3 has 1 cell, but the first row has 2")
    expect_refused("- -o out.png", 1, "line 2 has 1 cell, but the first row has 2", input: "a,b\nc")
  })
}

const needs_commas =
  "cells have to be separated by commas, but the grid is one column with semicolons or tabs in it"

test "a grid of semicolons or tabs is refused, whether or not it's drawn" with scenarios {
  cells = each("coal;gas\nwind;gas\n", "coal\tgas\nwind\tgas\n")
  with_tool(() => {
    write_file("next.csv", cells)
    expect_refused("next.csv -o g.png", 1, needs_commas)
    expect_refused("grid.csv {keyed} --with next.csv", 1, "\"next.csv\": {needs_commas}")
  })
}

test "another grid is refused by its name, and nothing is saved" with scenarios {
  (options, exit_code, message) = each(
    ("{keyed} --with bad.csv", 1, "\"bad.csv\": line 2 has 1 cell, but the first row has 2"),
    ("{keyed} --with no.csv", 2, "\"no.csv\": no such file or folder"),
    (
      "{keyed} --with many.csv",
      1,
      "the key and the grids have 591 labels in all, but there are only 590 patterns",
    ),
    (
      "-o ./w.csv --key k.csv --with w.csv",
      2,
      "\"w.csv\": the picture would overwrite the grid, which isn't a PNG",
    ),
    ("-o g.png --key ./w.csv --with w.csv", 2, "\"w.csv\": the key is the same file as the grid"),
    ("-o g.png --with w.csv", 2, "--with needs --key (see --help)"),
  )
  with_tool(() => {
    write_file("w.csv", "label,tile\n")
    write_file("bad.csv", "a,b\nc")
    write_file("many.csv", List.filled_by(587, i => "{i}").join(","))
    expect_refused("grid.csv --with grid.csv {options}", exit_code, message)
  })
}

test "more labels than there are patterns are refused, in a grid or with a key" with scenarios {
  with_tool(() => {
    expect_refused(
      "- -o out.png",
      1,
      "the grid has 700 labels, but there are only 590 patterns",
      input: List.filled_by(700, i => "{i}").join("\n"),
    )

    write_file("g.csv", "coal,wind\n")
    write_key(List.filled_by(589, i => "{i},").join("\n"))
    expect_refused(
      "g.csv {keyed}",
      1,
      "the key and the grids have 591 labels in all, but there are only 590 patterns",
    )
  })
}

// Keys

test "a bad key is refused, and nothing is saved" with scenarios {
  with_tool(() => {
    write_file("g.csv", "coal,wind\n")
    write_key("coal,0xaa55aa55aa55aa55\npeat,AA55AA55AA55AA55")
    expect_refused("g.csv {keyed}", 1, "line 3 of the key: \"peat\" has the same tile as \"coal\"")
  })
}

test "a shifted copy of a pattern is refused" with scenarios {
  with_tool(() => {
    write_file("g.csv", "coal,wind\n")
    write_key("wind,0x4000000000000000")
    expect_refused(
      "g.csv {keyed}",
      1,
      "line 2 of the key: the tile for \"wind\" isn't one of this program's patterns",
    )
  })
}

test "a key in a missing folder is refused" with scenarios {
  with_tool(() => {
    write_file("g.csv", "coal,wind\n")
    expect_refused("g.csv -o g.png --key no/k.csv", 2, "\"no/k.csv\": no such file or folder")
  })
}

// Orders

test "an order needs two or more labels, each in a grid or the key" with scenarios {
  (options, message) = each(
    ("--order low", "--order needs two or more labels with commas between them, not \"low\""),
    ("--order low,top", "--order names \"top\", which isn't in the grid"),
    ("--key k.csv --order gas,oil", "--order names \"oil\", which isn't in the key or any grid"),
  )
  with_tool(() => {
    write_key("gas,")
    expect_refused("grid.csv -o out.png {options}", 1, message)
  })
}

test "orders that form a loop are refused" with scenarios {
  orders = each("low,mid,high --order high,low", "low,mid --order mid,low")
  with_tool(() => {
    write_file("g.csv", "low,mid,high\n")
    expect_refused(
      "g.csv -o g.png --order {orders}",
      1,
      "--order asks for \"low\" to be darker than itself",
    )
  })
}

test "an order with more labels than there are darknesses is refused" with scenarios {
  long_order = List.filled_by(64, i => "{i}").join(",")
  with_tool(() => {
    expect_refused(
      "- -o out.png --order {long_order}",
      1,
      "can't find enough patterns for these orders, with 63 levels of darkness",
      input: long_order,
    )
  })
}

test "an order that the key contradicts, or leaves no room, is refused by its labels"
    with scenarios {
  (rows, stretch) = each(
    ("damp,0x7fffffffffffffff", "\"damp\", \"wet\""),
    ("dry,0xaa55aa55aa55aa55\ndamp,0x0101010101010101", "\"dry\", \"damp\""),
    ("dry,0xaa55aa55aa55aa55\ndamp,\nwet,0xff00ff00ff00ff00", "\"dry\", \"damp\", \"wet\""),
  )
  with_tool(() => {
    write_file("g.csv", "dry,wet\n")
    write_key(rows)
    expect_refused(
      "g.csv {keyed} --order dry,damp,wet",
      1,
      "with the key's tiles, can't find room for --order to get darker through {stretch}",
    )
  })
}

// --max-dark

test "--max-dark takes only a whole number from 1 to 63" with scenarios {
  with_tool(() => {
    for bad in [" 0", " 64", " -1", " 3.5", " half", " 99999999999999999999", "=", ""] {
      result = run_command("grid.csv -o g.png --max-dark{bad}")
      expect result.exit_code == 2 and result.stdout == "" and result.stderr.contains("--max-dark")
    }

    expect read_file_bytes("g.png") is none
  })
}

test "a chart that doesn't fit --max-dark is refused, and nothing is saved" with scenarios {
  no_room = "can't find room for these orders to get darker at each step, within --max-dark 2"
  (cells, rows, options, message): (Text, Text?, Text, Text) = each(
    (
      "coal,gas,wind,solar,hydro\n",
      none,
      "--max-dark 2",
      "the grid needs 5 patterns, but only 4 are light enough for --max-dark 2",
    ),
    ("low,mid,high\n", none, "--order low,mid,high --max-dark 2", no_room),
    ("a,b,c,d\n", none, "--key k.csv --order a,b --order c,d --max-dark 2", no_room),
    (
      "coal\n",
      "{dark_rows}\nspare,",
      "--key k.csv --max-dark 1",
      "the key and the grids need 2 patterns, but only 1 is light enough for --max-dark 1",
    ),
    (
      "oil,coal,peat\n",
      dark_rows,
      "--key k.csv --max-dark 31",
      "--max-dark 31 rules out the key's tile for \"oil\", \"peat\": empty a tile to have it chosen again",
    ),
  )
  with_tool(() => {
    write_file("g.csv", cells)
    write_key(rows)
    expect_refused("g.csv -o g.png {options}", 1, message)
  })
}

test "an order that has no room between the key's tiles and the limit is refused by its labels"
    with scenarios {
  (max_dark, stretch) = (each(31, 32, 33), "\"peat\", \"a\", \"b\"")
  cause = "with the key's tiles and --max-dark {max_dark}"
  with_tool(() => {
    write_file("g.csv", "a,b\n")
    write_key(dark_rows)
    expect_refused(
      "g.csv {keyed} --order peat,a,b --max-dark {max_dark}",
      1,
      "{cause}, can't find room for --order to get darker through {stretch}",
    )
  })
}

// The picture's size

const too_large =
  "the picture is too large, at over 100,000,000,000 pixels, so lower --cell or --zoom"

// At the default cell size, this chart is 248 by 96 dots.
test "a picture that's over the limit is refused, and nothing is saved" with scenarios {
  size = each(
    "--zoom 2050",
    "--zoom 1000000",
    "--zoom 2000000000",
    "--cell 1000000",
    "--cell 2147483647 --zoom 2147483647",
  )
  with_tool(() => {
    write_file("g.csv", "coal,gas\n")
    expect_refused("g.csv {keyed} {size}", 2, too_large)
  })
}

// Two cells of this many pixels on a side are over the limit by themselves.
const huge_cell = 223_607

test "any mix of --cell and --zoom that's over the limit is refused" (one: png.Scale, is_zoom: Bool)
    with scenarios {
  other = huge_cell.ceil_div(one)
  (cell, zoom): (Int, Int) = if is_zoom { (other, one) } else { (one, other) }
  with_quick_series(none, () => {
    expect_refused("one.csv {keyed} --cell {cell} --zoom {zoom}", 2, too_large)
  })
}

// Overwriting a file

const not_a_png =
  "-o names a file that isn't a PNG, so the picture might overwrite the grid, a key or other work"

test "a run that's refused leaves the grid and the earlier picture alone" with scenarios {
  with_tool(() => {
    expect run_command("grid.csv -o out.png").exit_code == 0
    expect read_file_bytes("out.png") is some(file) and file[1..4] == "PNG".bytes
    expect_refused(
      "grid.csv -o ./grid.csv",
      2,
      "the picture would overwrite the grid, which isn't a PNG",
    )
    expect_refused("- -o grid.csv", 2, not_a_png, input: grid)
    expect_refused(
      "grid.csv -o out.png --order low,low",
      1,
      "--order asks for \"low\" to be darker than itself",
    )
    expect_refused("grid.csv -o out.png --cell 0", 2, "--cell must be 1 to 2147483647 (see --help)")
    expect_refused("grid.csv -o out.png --zoom 2000000000", 2, too_large)
  })
}

test "a picture that would overwrite another grid is refused, and no key is made" with scenarios {
  with_tool(() => {
    write_file("g.csv", "coal,gas\n")
    write_file("w.csv", "wind,gas\n")
    expect_refused(
      "g.csv -o ./w.csv --key k.csv --with w.csv",
      2,
      "\"w.csv\": the picture would overwrite the grid, which isn't a PNG",
    )
  })
}

test "a key that's also the picture or the grid is refused" with scenarios {
  (rows, options, message): (Text?, Text, Text) = each(
    (none, "-o ./k.csv --key k.csv", "the picture would overwrite the key, which isn't a PNG"),
    ("gas,", "-o ./k.csv --key k.csv", "the picture would overwrite the key, which isn't a PNG"),
    (none, "-o g.png --key ./g.csv", "the key is the same file as the grid"),
  )
  with_tool(() => {
    write_file("g.csv", "coal,wind\n")
    write_key(rows)
    expect_refused("g.csv {options}", 2, message)
  })
}

test "the picture doesn't replace a key that the run isn't given" with scenarios {
  with_tool(() => {
    write_file("g.csv", "coal,gas\n")
    write_key("coal,0x0101010101010101\ngas,0xaa55aa55aa55aa55")
    expect_refused("g.csv -o k.csv", 2, not_a_png)
  })
}

type SignatureSize = Int where 0 <= it <= 8

test "whatever a run reads, it replaces just an empty file or a PNG, and else saves nothing" (
  size: SignatureSize,
  rest: List<u8>,
) with scenarios {
  signature = concat([[0x89], "PNG\r\n\u{1a}\n"])
  held = concat([signature[..size], rest])
  inputs = each("one.csv", "-", "one.csv --key k.csv", "- --key new.csv --with other.csv")
  with_quick_series(quick_row, () => {
    write_file("out.png", held)
    if held.is_empty() or held.starts_with(signature) {
      result = run_command("{inputs} -o out.png", input: "a,b")
      expect result.exit_code == 0 and run_command("{inputs} -o new.png", input: "a,b") == result
      expect read_file_bytes("out.png") == read_file_bytes("new.png")
    } else {
      expect_refused("{inputs} -o out.png", 2, not_a_png, input: "a,b")
    }
  })
}
