// What's left on the disk when a save fails, or when runs save at the same time.
import tasks
import server/scenarios {
  check_all_or_nothing, check_concurrent, main_host, read_file, read_file_bytes, run_command,
  write_file,
}
import ../main {
  agrees_with_key, keyed, printed, quick_row, saved_key, stopped, with_quick_series,
  with_quick_tool, with_tool,
}

test "a key that gains nothing isn't written" with scenarios {
  with_tool(() => {
    untidy = "label,tile\r\n\r\n a ,AA55AA55AA55AA55"
    write_file("k.csv", untidy)
    expect run_command("- -o out.png --key k.csv", input: "a").exit_code == 0
    expect read_file("k.csv") == untidy
  })
}

test "the key keeps what it gained if the picture then can't be saved" with scenarios {
  with_tool(() => {
    write_file("g.csv", "coal,gas\n")
    write_file("gas.csv", "gas,.,coal\n")
    expect run_command("g.csv -o missing/g.png --key k.csv")
      == stopped(2, "\"missing/g.png\": no such file or folder")
    expect run_command("gas.csv {keyed}") == printed("""
      #  label  tile              dark  family   most alike neighbor
      1  coal   7fbfdfeff7fbfdfe    56  stripes  -
      2  gas    0000001810000000     3  dots     -
      """)
  })
}

test "after a kill, a power loss or a disk fault, the picture is the old one or the new"
    with scenarios {
  with_quick_tool(() => {
    expect run_command("grid.csv -o out.png").exit_code == 0
    check_all_or_nothing("- -o out.png", input: "only")
  })
}

test "after a kill, a power loss or a disk fault, the key is the old one or the whole new one"
    with scenarios {
  rows: Text? = each(none, quick_row)
  with_quick_series(rows, () => { check_all_or_nothing("one.csv -o /dev/null --key k.csv") })
}

test "two runs that save to one file at once leave one of their pictures" with scenarios {
  with_quick_tool(() => {
    write_file("other.csv", "only")
    check_concurrent("grid.csv -o out.png", "other.csv -o out.png")
  })
}

test "two runs that share a key take turns, or one gives way" with scenarios {
  rows: Text? = each(none, quick_row)
  with_quick_series(rows, () => {
    check_concurrent("one.csv -o one.png --key k.csv", "other.csv -o other.png --key k.csv", busy: [
      "run it again",
    ])
  })
}

test "whatever fails among three runs at once, a picture is saved only with its tiles in the key"
    with scenarios {
  with_quick_series(quick_row, () => {
    write_file("third.csv", "b,kept")
    names: List<Text> = ["one", "other", "third"]
    results =
      simulate(() => tasks.map(names, name => run_command("{name}.csv -o {name}.png --key k.csv")))
    main_host().edit_disk(disk => {
      with Disk = edit disk { Disk.restart(0) }
    })

    key = saved_key("k.csv")
    expect key.rows[0].label == "kept" and key.tile_of("kept") == 1 << 63
    for i, name in names {
      if results[i].exit_code == 0 { expect agrees_with_key(results[i].stdout) }
      if read_file_bytes("{name}.png") is some(picture) {
        expect run_command("{name}.csv -o again.png --key k.csv").exit_code == 0
        expect read_file_bytes("again.png") == picture and saved_key("k.csv") == key
      }
    }
  })
}
