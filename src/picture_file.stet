// Saves an image. After a failure or a crash, the file has its old contents or the whole new ones.
import cores
import file_changes
import io
import ./overwrite { check_replaceable, has_nothing_to_lose }
import ./png { Band, Compressed, Image }

// An image with more bytes of pixels than this is written as it's compressed.
const max_whole_size = 1 << 25

// The disk is given this much to store at a time, while the other cores carry on. That leaves
// little for the last sync to wait for.
const sync_size = 1 << 21

pub fn save(
  path: Path,
  image: Image,
  max_whole: Size = max_whole_size,
  sync_every: Size = sync_size,
  min_band: Size = png.min_band_size,
) {
  // Both saves replace a file whole or not at all, and a Writer changes only its save's draft.
  claim never uses files except [
    files.read,
    io.save,
    file_changes.save_by_writer,
    file_changes.Writer.add,
    file_changes.Writer.rewrite,
    file_changes.Writer.sync,
  ]
  claim before io.save(to, _, durable) { to == path and durable }
  claim before file_changes.save_by_writer(to, durable, _) { to == path and durable }

  // No file is replaced unless it was seen to be empty or a PNG.
  claim before io.save(to, _, _) { has_nothing_to_lose(to) }
  claim before file_changes.save_by_writer(to, _, _) { has_nothing_to_lose(to) }

  check_replaceable(path)
  bands = image.bands(min_band)
  if image.byte_count() > max_whole {
    var has_started = false
    file_changes.save_by_writer(path, (edit out) => {
      has_started = true
      out = write_bands(out.take(), image, bands, sync_every)

      // That can take long enough for another file to have been given the name.
      check_replaceable(path)
    }) catch io.Error(error) {
      // A path such as /dev/stdout can only be saved whole.
      if has_started or error.reason is not :invalid { fail error }
    }

    if has_started { return }
  }

  io.save(path, png.encode(image, bands))
}

type Output { png: png.Writer, file: file_changes.Writer, synced: Size }

fn write_bands(
  take file: file_changes.Writer,
  image: Image,
  bands: [Band],
  sync_every: Size,
) -> file_changes.Writer {
  var output = cores.fold(
    bands,
    :in_order,
    Output { png: png.Writer(image), file, synced: 0 },
    band => image.compress(band),
    (edit output, take band) => output.add(band, sync_every),
  )

  correction = output.png.finish()
  output.file.add(output.png.bytes)
  output.file.rewrite(correction.at, correction.bytes)
  take output.file
}

fn Output.add(edit self, band: Compressed, sync_every: Size) {
  @png.add(band)
  @file.add(@png.bytes)
  @png.bytes.clear()
  if @file.position() - @synced >= sync_every {
    @file.sync()
    @synced = @file.position()
  }
}
