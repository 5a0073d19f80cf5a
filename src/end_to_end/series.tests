// Charts that share a key.
import server/scenarios { read_file, read_file_bytes, run_command, write_file }
import ../main { agrees_with_key, dark_rows, keyed, printed, saved_key, with_tool, write_key }

test "a later chart keeps its labels' tiles, whatever the seed" with scenarios {
  with_tool(() => {
    write_file("2025.csv", "coal,gas,wind,solar\n")
    write_file("2026.csv", "solar,solar\nwind,coal\n")
    expect run_command("2025.csv -o 2025.png --key fuels.csv") == printed("""
      #  label  tile              dark  family   most alike neighbor
      1  coal   be7dfaf5ebd7af5f    48  stripes  gas (131)
      2  gas    f101010100000000     8  weave    coal (131)
      3  wind   fefeffffffffffff    62  dots     solar (136)
      4  solar  81c06030180c0603    16  stripes  wind (136)
      """)
    expect run_command("2026.csv -o 2026.png --key fuels.csv --seed 7") == printed("""
      #  label  tile              dark  family   most alike neighbor
      1  coal   be7dfaf5ebd7af5f    48  stripes  wind (77)
      2  wind   fefeffffffffffff    62  dots     coal (77)
      3  solar  81c06030180c0603    16  stripes  coal (103)
      """)
    expect read_file("fuels.csv") == """
      label,tile
      coal,0xbe7dfaf5ebd7af5f
      gas,0xf101010100000000
      wind,0xfefeffffffffffff
      solar,0x81c06030180c0603

      """
  })
}

test "a new key gives the picture and legend that no key does, and so does a repeat"
    with scenarios {
  (orders, is_empty_file) = (each("", " --order mid,island,low"), each(false, true))
  with_tool(() => {
    if is_empty_file { write_file("k.csv", "") }
    plain = (run_command("grid.csv -o out.png{orders}"), read_file_bytes("out.png"))
    for out in ["first.png", "second.png"] {
      expect (run_command("grid.csv -o {out} --key k.csv{orders}"), read_file_bytes(out)) == plain
    }
  })
}

test "a label finds its row in the key through quotes, spaces and accents" with scenarios {
  with_tool(() => {
    write_file(
      "g.csv",
      "caf\u{e9},.,.\r\n\r\n\u{feff}\u{feff}.,\"tea, iced\", cafe\u{301} \r\n.,.,.\r\nTea,.,.\r\n",
    )
    write_file(
      "k.csv",
      """
        label,tile
        Tea,0x8000000000000000
        "tea, iced",0xaa55aa55aa55aa55
        caf\u{e9},0x0101010101010101

        """,
    )
    expect run_command("g.csv {keyed}") == printed("""
      #  label      tile              dark  family   most alike neighbor
      1  Tea        8000000000000000     1  dots     -
      2  tea, iced  aa55aa55aa55aa55    32  weave    caf\u{e9} (122)
      3  caf\u{e9}       0101010101010101     8  stripes  tea, iced (122)
      """)
  })
}

test "a key's label keeps a byte order mark, and its own tile" with scenarios {
  with_tool(() => {
    write_key("a,0x0101010101010101\n\u{feff}a,0xaa55aa55aa55aa55")
    expect run_command("- {keyed}", input: "a,b").exit_code == 0
    expect saved_key("k.csv").rows.map(row => row.label) == ["a", "\u{feff}a", "b"]
    expect saved_key("k.csv").tile_of("\u{feff}a") == 0xaa55_aa55_aa55_aa55
  })
}

test "an empty tile is chosen though no grid has its label, and an order holds through it"
    with scenarios {
  with_tool(() => {
    write_key("high,\nspare,\nhidden,\npeat,AA55AA55AA55AA55")
    legend = run_command("grid.csv -o out.png --key k.csv --order island,hidden,peat,mid").stdout
    expect legend.lines()[1..].map(line => Text(line.words().get(1) else ""))
      == ["island", "mid", "high", "low"]
    key = saved_key("k.csv")
    expect key.rows.map(row => row.label)
      == ["high", "spare", "hidden", "peat", "island", "mid", "low"]
    expect key.rows.all(row => row.tile is not none)
      and key.tile_of("peat") == 0xaa55_aa55_aa55_aa55
    dots =
      ["island", "hidden", "peat", "mid"].map(label => (key.tile_of(label) else 0).count_ones())
    expect [0, 1, 2].all(i => dots[i + 1] - dots[i] >= 8)
  })
}

test "another grid's labels join the key, and an order holds through ones that aren't drawn"
    with scenarios {
  with_tool(() => {
    write_file("may.csv", "lake,dry,city\n")
    write_file("june.csv", "wet,dry,.,lake\nwet,dry,lake,lake\n")
    write_file(
      "rain.csv",
      """
        label,tile
        city,0101010101010101
         lake ,0xEEAAEE00EEAAEE00

        dry,0x8000000000000000
        damp,0xfefeffffffffffff

        """,
    )
    expect run_command("may.csv -o may.png --key rain.csv --with june.csv --order dry,damp,wet")
      == printed("""
        #  label  tile              dark  family   most alike neighbor
        1  dry    8000000000000000     1  dots     city (53)
        2  city   0101010101010101     8  stripes  dry (53)
        3  lake   eeaaee00eeaaee00    32  dots     dry (69)
        """)
    expect run_command("june.csv -o june.png --key rain.csv") == printed("""
      #  label  tile              dark  family  most alike neighbor
      1  lake   eeaaee00eeaaee00    32  dots    dry (69)
      2  dry    8000000000000000     1  dots    lake (69)
      3  wet    7fffffffffffffff    63  dots    dry (124)
      """)
    expect read_file("rain.csv") == """
      label,tile
      city,0x0101010101010101
      lake,0xeeaaee00eeaaee00
      dry,0x8000000000000000
      damp,0xfefeffffffffffff
      wet,0x7fffffffffffffff

      """
  })
}

test "another grid's borders count as the main grid's do, but not in its legend" with scenarios {
  with_tool(() => {
    write_file("one.csv", "d,a")
    write_file("two.csv", "b\nc\ne")
    legend = run_command(
      "- -o out.png --key k.csv --with one.csv --with two.csv",
      input: "a,.,b,.,c",
    ).stdout
    expect legend.lines().size == 4 and legend.lines()[1..].all(line => line.ends_with("  -"))
    expect run_command("- -o out.png --key all.csv", input: "a,.,b,.,c,.,d,a,.,b,c,e").exit_code
      == 0
    expect saved_key("k.csv") == saved_key("all.csv")
  })
}

test "a new label gets the last light pattern that the key has left" with scenarios {
  with_tool(() => {
    key = "label,tile\ncoal,0x8000000000000000\nwind,0x0101000000000000\nsolar,0xc000000000000000\n"
    write_file("g.csv", "coal,gas\n")
    write_file("k.csv", key)
    expect run_command("g.csv {keyed} --max-dark 2") == printed("""
      #  label  tile              dark  family  most alike neighbor
      1  coal   8000000000000000     1  dots    gas (2)
      2  gas    8000000008000000     2  dots    coal (2)
      """)
    expect read_file("k.csv") == "{key}gas,0x8000000008000000\n"
  })
}

test "labels that aren't drawn keep darker tiles, but get no new ones over the limit"
    with scenarios {
  with_tool(() => {
    write_file("w.csv", "oil,low,later\n")
    write_key("{dark_rows}\nspare,")
    result =
      run_command("grid.csv {keyed} --with w.csv --order low,mid,high,peat,oil --max-dark 20")
    expect result.exit_code == 0 and agrees_with_key(result.stdout)
    expect read_file("k.csv") is some(text) and text.starts_with("label,tile\n{dark_rows}\n")
    added = saved_key("k.csv").rows[2..]
    expect added.map(row => row.label) == ["spare", "low", "mid", "high", "island", "later"]
    dots = added.filter_map(row => row.tile?.count_ones())
    expect dots.size == 6 and dots.all(count => count <= 20) and dots[1] < dots[2] < dots[3]
  })
}
