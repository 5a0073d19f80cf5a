import sim
import system { FakeDisk }
import ./chart { Chart }
import ./picture { Picture }
import ./samples

with Fs, Disk, FileInfo, FileControl = FakeDisk.new()

test "a picture that's written as it's compressed is the same file" (seed: u16) {
  chart = Chart.parse(samples.any_grid(seed))
  picture = Picture(chart, samples.any_palette(chart, seed), 12, png.max_side)
  image = Image(picture, 2)
  save("out.png", image, max_whole: 0, sync_every: 500)
  expect io.read("out.png") == png.encode(image, image.bands())
}

test "whatever fails as it's written, the picture is the old one or the new" {
  chart = Chart.parse("a,b")
  picture = Picture(chart, samples.any_palette(chart, 0), 200, png.max_side)
  image = Image(picture, 2)
  new = png.encode(image, image.bands())
  io.save("out.png", "old")
  simulate(() => sim.with_crashes(() => {
    save("out.png", image, max_whole: 0, sync_every: 500) catch _ { return }
    Disk.restart(Sim.below(9))
    expect Fs.files.get("out.png") == new
  }))

  Disk.restart(Sim.below(9))
  found = io.read("out.png")
  expect found == new or found == "old".bytes
}
