// What a run reads from its grid and its options, and the legend that it prints.
import sim
import server/scenarios {
  CommandResult, main_host, read_file_bytes, run_command, start_command, write_file,
}
import ../main { grid, keyed, printed, with_quick_tool, with_tool, write_key }

test "it prints a legend, for a file or standard input" with scenarios {
  legend = """
    #  label   tile              dark  family   most alike neighbor
    1  low     0101000000000000     2  dots     mid (122)
    2  mid     aa55aa55aa55aa55    32  weave    low (122)
    3  high    fefeffffffffffff    62  dots     mid (122)
    4  island  ff00ff00ff00ff00    32  stripes  -
    """
  with_tool(() => {
    expect run_command("grid.csv -o out.png --order low,mid,high") == printed(legend)
    expect run_command("- -o out.png --order low,mid --order mid,high", input: grid)
      == printed(legend)
  })
}

test "a label can't break the legend's rows or control the terminal" with scenarios {
  with_tool(() => {
    legend = run_command("- -o out.png", input: "\"a\nb\",\u{1b}[2J").stdout
    expect legend.lines().size == 3 and not legend.contains("\u{1b}")
  })
}

test "a reader that goes away ends the tool with 141" with scenarios {
  with_tool(() => {
    process = start_command("grid.csv -o out.png")
    process.close_output()
    expect process.wait_for_exit(1m) == 141
  })
}

test "--help says how to use it" with scenarios {
  with_tool(() => {
    help = run_command("--help").stdout
    expect help.contains("usage") and help.contains("--max-dark N")
  })
}

test "a column of background lets a label with a semicolon through" with scenarios {
  with_tool(() => {
    write_file("g.csv", "wind; onshore,.\ngas,.\n")
    write_key("wind; onshore,0x0101010101010101\ngas,0xaa55aa55aa55aa55")
    expect run_command("g.csv {keyed}") == printed("""
      #  label          tile              dark  family   most alike neighbor
      1  wind; onshore  0101010101010101     8  stripes  gas (122)
      2  gas            aa55aa55aa55aa55    32  weave    wind; onshore (122)
      """)
  })
}

test "a label has one fill in exports that were joined with their byte order marks" with scenarios {
  with_tool(() => {
    write_file("g.csv", "\u{feff}a,b\r\n\u{feff}a,b\r\n\u{feff}\"b\",\"a\"\r\n")
    write_key("a,0x0101010101010101\nb,0xaa55aa55aa55aa55")
    expect run_command("g.csv {keyed}") == printed("""
      #  label  tile              dark  family   most alike neighbor
      1  a      0101010101010101     8  stripes  b (122)
      2  b      aa55aa55aa55aa55    32  weave    a (122)
      """)
  })
}

test "an order may branch off another" with scenarios {
  with_tool(() => {
    expect run_command(
      "- -o g.png --order low,mid,high --order mid,peak",
      input: "low,mid,high\n.,peak,.\n",
    )
      == printed("""
        #  label  tile              dark  family   most alike neighbor
        1  low    c000000000000000     2  dots     mid (122)
        2  mid    aa55aa55aa55aa55    32  weave    low (122)
        3  high   00ffffffffffffff    56  stripes  mid (122)
        4  peak   fefefefeffffffff    60  dots     mid (123)
        """)
  })
}

test "two orders are both spread up to --max-dark, around a kept tile" with scenarios {
  with_tool(() => {
    write_file("g.csv", "a1,a2,a3,a4,.,b1,b2,b3,b4\n")
    write_key("b2,0x0101010101010101")
    expect run_command("g.csv {keyed} --order a1,a2,a3,a4 --order b1,b2,b3,b4 --max-dark 20")
      == printed("""
        #  label  tile              dark  family   most alike neighbor
        1  a1     8040200000000000     3  dots     a2 (57)
        2  a2     0102040810204080     8  stripes  a1 (57)
        3  a3     fe01010101010101    14  weave    a4 (56)
        4  a4     f8f800008f8f0000    20  dots     a3 (56)
        5  b1     8000000000000000     1  dots     b2 (53)
        6  b2     0101010101010101     8  stripes  b1 (53)
        7  b3     00003c3c3c180000    14  dots     b4 (37)
        8  b4     44ee440044ee4400    20  dots     b3 (37)
        """)
  })
}

test "--max-dark 1 leaves one pattern, which is all that's scored" with scenarios {
  with_tool(() => {
    write_file("g.csv", "coal,.,coal\n")
    expect run_command("g.csv -o g.png --max-dark 1") == printed("""
      #  label  tile              dark  family  most alike neighbor
      1  coal   8000000000000000     1  dots    -
      """)
    expect run_command("g.csv -o g.png --max-dark 1 --stats").stderr.starts_with("compared 1 pair")
  })
}

test "--max-dark 63 changes nothing" with scenarios {
  with_tool(() => {
    write_file("g.csv", "coal,gas,wind,solar\n")
    expect run_command("g.csv -o g.png --max-dark 63") == printed("""
      #  label  tile              dark  family   most alike neighbor
      1  coal   be7dfaf5ebd7af5f    48  stripes  gas (131)
      2  gas    f101010100000000     8  weave    coal (131)
      3  wind   fefeffffffffffff    62  dots     solar (136)
      4  solar  81c06030180c0603    16  stripes  wind (136)
      """)
    command = "g.csv -o g.png --order coal,gas,wind"
    plain = (run_command(command), read_file_bytes("g.png"))
    expect (run_command("{command} --max-dark 63"), read_file_bytes("g.png")) == plain
  })
}

// At 100 bytes a row, 700 rows are enough to be read a buffer at a time.
fn rows_of(label: Str, count: Size) -> Text { "{label.pad_end(99)}\n".repeat(count) }

// The picture that a run makes, and what it prints.
fn outputs() -> (CommandResult, List<u8>?) {
  result = run_command("grid.csv -o out.png --cell 1 --zoom 1")
  (result, read_file_bytes("out.png"))
}

type Export = in_place | as_new_file

fn export(how: Export, text: Str) {
  match how {
    :in_place => write_file("grid.csv", text)
    :as_new_file => {
      write_file("new.csv", text)
      main_host().edit_disk(disk => {
        with Fs = edit disk {
          expect Fs.rename(:path("new.csv"), :path("grid.csv")) is :done
        }
      })
    }
  }
}

test "whenever a grid is exported again, a run draws all of the old one or all of the new"
    with scenarios {
  (old_count, new_count) = each((700, 700), (700, 800), (800, 700), (700, 2), (2, 700), (2, 3))
  (old_grid, new_grid) = (rows_of("old", old_count), rows_of("new", new_count))
  how = each(Export.all)
  with_quick_tool(() => {
    allowed = [old_grid, new_grid].map(text => {
      write_file("grid.csv", text)
      outputs()
    })

    expect allowed.all(((result, _)) => result.exit_code == 0)
    var operation = 1
    loop {
      write_file("grid.csv", old_grid)
      (found, exported) =
        sim.pause_at_file_operation(operation, 1m, outputs, _ => export(how, new_grid))
      expect allowed.has(found)
      if exported is none { break }
      operation += 1
    }
  })
}
