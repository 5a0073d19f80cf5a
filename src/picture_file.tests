import sim
import system { FakeDisk }
import server/scenarios
import ./grid_text
import ./picture { Frame, Picture }
import ./samples

test "a picture that's written as it's compressed is the same file" (seed: u16)
    with Fs, Disk, FileInfo, FileControl = FakeDisk.new() {
  chart = grid_text.parse(samples.any_grid(seed))
  picture = Picture(Frame(chart, samples.any_palette(chart, seed), 12))
  image = Image(picture, 2)
  save("out.png", image, max_whole: 0, sync_every: 500)
  expect io.read("out.png") == png.encode(image, image.bands())
}

// A simulation gets only so many steps, so this is a small picture that's cut into small bands.
fn with_small_image<E>(use: fn(Image) fails E) {
  chart = grid_text.parse("a,b")
  picture = Picture(Frame(chart, samples.any_palette(chart, 0), 8))
  use(Image(picture, 1))
}

const small_band = 600
const old_picture: List<u8> = concat([png.signature[..], "old"])

fn save_in_bands(image: Image) {
  save("out.png", image, max_whole: 0, sync_every: 50, min_band: small_band)
}

test "whatever fails as it's written, the picture is the old one or the new"
    with Fs, Disk, FileInfo, FileControl = FakeDisk.new() {
  with_small_image(image => {
    expect image.bands(small_band).size == 3
    new = png.encode(image, image.bands())
    io.save("out.png", old_picture)
    simulate(() => sim.with_crashes(() => {
      save_in_bands(image) catch _ { return }
      Disk.restart(Sim.below(9))
      expect Fs.files.get("out.png") == new
    }))

    Disk.restart(Sim.below(9))
    found = io.read("out.png")
    expect found == new or found == old_picture
  })
}

fn saving_main() -> u8 {
  with_small_image(save_in_bands) catch _ { return 2 }
  0
}

test "if the power fails between two bands, the picture is the old one or the new" with scenarios {
  scenarios.run(saving_main, autostart: false, () => {
    scenarios.write_file("out.png", old_picture)
    scenarios.check_all_or_nothing("")
  })
}

test "a file that takes the name while a large picture is being written is left alone"
    with scenarios {
  scenarios.run(saving_main, autostart: false, () => {
    var operation = 1
    loop {
      scenarios.write_file("out.png", old_picture)
      (result, has_started) = sim.pause_at_file_operation(
        operation,
        1m,
        () => scenarios.run_command(""),
        _ => {
          has_draft = scenarios.main_host().edit_disk(disk => disk.files.size > 1)
          if has_draft { scenarios.write_file("out.png", "notes") }
          has_draft
        },
      )

      expect has_started is not none
      if has_started == true {
        expect result.exit_code == 2 and scenarios.read_file("out.png") == "notes"
        break
      }

      operation += 1
    }
  })
}

// Trying again in the other way would put the whole picture in memory.
test "a large picture whose file can't be started fails there and then, whatever the reason"
    with Fs, Disk, FileInfo, FileControl = FakeDisk.new() {
  // This is how a device is refused, and the next test has that.
  reason = each(system.FsError.all.filter(other => other is not :invalid))
  with_small_image(image => {
    Disk.draft.answer_next(:failed(reason))
    expect save_in_bands(image) fails io.Error { .. }
    expect Fs.files.is_empty()
  })
}

test "a large picture goes to a device whole"
    with Fs, Disk, FileInfo, FileControl = FakeDisk.new() {
  with_small_image(image => {
    Fs.files["/dev/printer"] = []
    save("/dev/printer", image, max_whole: 0)
    expect Fs.files.get("/dev/printer") == png.encode(image, image.bands())
  })
}
