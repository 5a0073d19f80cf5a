// Writes a bitmap as a PNG file with one bit for each pixel.
import crc
import ./bitmap { Bitmap }
import ./deflate

// The format allows this many pixels on a side.
pub const max_side = (1 << 31) - 1

pub type Scale = Int where 1 <= it <= max_side

const signature: [u8; 8] = [0x89, 'P', 'N', 'G', '\r', '\n', 0x1a, '\n']
const chunk_size = 1 << 20

// Each dot becomes a square of `zoom` pixels on a side.
pub fn encode(bitmap: Bitmap, zoom: Scale) -> List<u8> {
  require 1 <= bitmap.width <= max_side / zoom, 1 <= bitmap.height <= max_side / zoom

  var header = List<u8>()
  header.put_be32(u32(bitmap.width * zoom))
  header.put_be32(u32(bitmap.height * zoom))
  header.extend([1, 0, 0, 0, 0])  // one bit of gray, and no interlacing

  // The pixels repeat one line up, one tile up and one tile to the left.
  line_size = 1 + (bitmap.width * zoom).ceil_div(8)
  stream =
    deflate.zlib(scan_lines(bitmap, zoom, line_size), [line_size, 8 * zoom * line_size, zoom])

  var file = copy signature[..]
  add_chunk(edit file, "IHDR", header)
  for piece in stream.chunks(chunk_size) { add_chunk(edit file, "IDAT", piece) }
  add_chunk(edit file, "IEND", [])
  file
}

fn scan_lines(bitmap: Bitmap, zoom: Scale, line_size: Size) -> List<u8> {
  // This comes first, so that a zoom too large for memory fails at once.
  var lines = List<u8>(), line = List<u8>()
  lines.reserve(line_size * bitmap.height * zoom)

  pixels_for = List.filled_by(256, dots => pixels(u8(dots), zoom))
  for y in 0..bitmap.height {
    line.clear()
    line.push(0)  // The line isn't filtered.
    for dots in bitmap.row(y) { line.extend(pixels_for[dots]) }
    for _ in 0..zoom { lines.extend(line[..line_size]) }
  }

  lines
}

// Widens eight dots to `zoom` bytes, and flips them, since a set bit is white in a PNG.
fn pixels(dots: u8, zoom: Scale) -> List<u8> {
  var bytes = List.filled(zoom, u8(0))
  for x in 0..8 * zoom {
    if dots & (u8(0x80) >> (x / zoom)) == 0 { bytes[x / 8] |= u8(0x80) >> (x % 8) }
  }

  bytes
}

fn add_chunk(edit file: List<u8>, kind: Str, contents: [u8]) {
  file.put_be32(u32(contents.size))
  start = file.size
  file.extend(kind)
  file.extend(contents)
  file.put_be32(crc.crc32(0, file[start..]))
}
