// Writes a picture as a PNG file with one bit for each pixel. Its rows are painted and compressed
// in bands, which can be worked on side by side, and a Writer joins those in order.
part proofs/png

import crc
import parallel
import ./adler { Sums }
import ./bitmap { has_bit, has_dot }
import ./codes { Bits, Code }
import ./deflate { Deflater }
import ./painter { Painter }
import ./picture { Picture }
import ./size_limit

// The format allows this many pixels on a side, and so --cell and --zoom can be no higher. Nothing
// is refused for its sides, since no picture within size_limit.stet's limit is thin enough.
pub const max_side = (1 << 31) - 1

pub type Scale = Int where 1 <= it <= max_side

pub const signature: [u8; 8] = [0x89, 'P', 'N', 'G', '\r', '\n', 0x1a, '\n']
const default_chunk_size = 1 << 20

// These are in bytes of pixels. Each band paints a few rows of its neighbors too.
pub const min_band_size = 1 << 15
const max_band_size = 1 << 21

// A picture in which each dot becomes a square of `zoom` pixels on a side.
pub type Image {
  pub readonly picture: read Picture,
  zoom: Scale,
  line_size: Size,
  widened: List<u8>,  // the pixels for each byte of dots, if the zoom is over 2
}
  claim @line_size == 1 + (@picture.width * @zoom).ceil_div(8)
  claim @zoom <= 2 or has_widened(@widened, @zoom, 256)

  // No picture of a mistyped size can be saved. The number is the owner's, and is spelled out here
  // so that a slip in `size_limit.max_pixels` would break this claim and not just change it.
  claim @picture.width * @picture.height * @zoom * @zoom <= 100_000_000_000

// Whether some pixels are eight dots, widened and flipped.
spec fn are_pixels(bytes: [u8], at: Int, dots: u8, zoom: Scale) -> Bool {
  0 <= at <= bytes.size - zoom
    and every x in 0..8 * zoom { has_dot(bytes, 8 * at + x) != has_bit(dots, x / zoom) }
}

spec fn has_widened(widened: [u8], zoom: Scale, count: Int) -> Bool {
  require count <= 256

  widened.size == count * zoom
    and every dots in 0..count { are_pixels(widened, dots * zoom, u8(dots), zoom) }
}

// Whether this is how a PNG holds a line of pixels from row y of the picture. It starts with a 0,
// to say that it isn't filtered, and a set bit is white.
spec fn Image.is_line(self, line: [u8], y: Int) -> Bool {
  line.size == @line_size and line.get(0) == 0 and every x in 0..@picture.width * @zoom {
    has_dot(line, 8 + x) != @picture.is_dark(x / @zoom, y)
  }
}

pub fn Image.new(picture: Picture, zoom: Scale) -> Image {
  require 1 <= picture.width <= max_side / zoom, 1 <= picture.height <= max_side / zoom
  proved require size_limit.allows(picture.width, picture.height, zoom)
  claim result.picture == picture

  line_size = 1 + (picture.width * zoom).ceil_div(8)
  var widened = List<u8>()
  if zoom > 2 {
    for dots in 0..256 {
      invariant has_widened(widened, zoom, dots)

      spec before = widened
      widened.extend(pixels(u8(dots), zoom))
      prove every earlier in 0..dots { are_pixels(widened, earlier * zoom, u8(earlier), zoom) } by {
        copied_pixels(before, earlier * zoom, widened, earlier * zoom, u8(earlier), zoom)
      }
    }
  }

  Image { picture, zoom, line_size, widened }
}

// Widens eight dots to `zoom` bytes, and flips them, since a set bit is white in a PNG.
fn pixels(dots: u8, zoom: Scale) -> List<u8> {
  claim result.size == zoom and are_pixels(result, 0, dots, zoom)

  var bytes = List.filled(zoom, u8(0))
  for x in 0..8 * zoom {
    invariant every k in 0..8 * zoom {
      has_dot(bytes, k) == (k < x and not has_bit(dots, k / zoom))
    }

    if dots & (u8(0x80) >> (x / zoom)) == 0 { bytes[x / 8] |= u8(0x80) >> (x % 8) }
  }

  bytes
}

// Its size before it's compressed.
pub fn Image.byte_count(self) -> Int { @line_size * @zoom * @picture.height }

// Some rows of dots.
pub data Band { top: Int, bottom: Int }

pub fn Image.bands(self, min_size: Size = min_band_size) -> List<Band> {
  size = (@byte_count() / 16).clamp(min_size, max_band_size)
  @bands_of(size.ceil_div(@line_size * @zoom))
}

fn Image.bands_of(self, rows: Int) -> List<Band> {
  List.filled_by(@picture.height.ceil_div(rows), i => {
    Band { top: i * rows, bottom: min((i + 1) * rows, @picture.height) }
  })
}

pub type Compressed { bits: Bits, sums: Sums }

pub fn Image.compress(self, band: Band) -> Compressed {
  claim never uses Deflater.add except [Image.send_row]

  // The pixels repeat one line up, one tile up and one tile to the left.
  row_size = @line_size * @zoom
  distances = [@line_size, 8 * row_size, @zoom]
  first = max(band.top - deflate.history_size(distances).ceil_div(row_size), 0)
  var deflater = Deflater(distances, first * row_size, band.top * row_size, band.bottom * row_size)
  var rows = Painter(@picture, first), sums = Sums()

  var buffer = List.filled(@line_size + @zoom + 2 * painter.block_size, u8(0))
  for y in first..@picture.height {
    // The painter is at this row, and the line's first byte stays 0.
    invariant rows.is_ready(@picture) and rows.y == y and buffer.get(0) == 0

    if y >= band.bottom and deflater.is_done() { break }
    rows.advance(@picture)
    @widen(rows.row(), edit buffer[1..])
    line = buffer[..@line_size]
    proof dots_make_line(self, y, rows.row(), buffer)
    @send_row(line, proof_only(y), edit deflater)
    if band.top <= y < band.bottom {
      line_sums = Sums.of(line)
      for _ in 0..@zoom { sums = sums.then(line_sums) }
    }
  }

  Compressed { bits: deflater.finish(), sums }
}

// Every line that's compressed comes through here, so each has just the pixels of its row.
inline fn Image.send_row(self, line: [u8], y: ProofOnly<Int>, edit deflater: Deflater) {
  proved require @is_line(line, y)

  for _ in 0..@zoom { deflater.add(line) }
}

// Both the dots and the pixels have padding, which it may read and write.
simd fn Image.widen(self, dots: [u8], edit out: [u8]) {
  claim @picture.width.ceil_div(8) <= dots.size
  claim every i in 0..@picture.width.ceil_div(8) { are_pixels(out, i * @zoom, dots[i], @zoom) }

  size = @picture.width.ceil_div(8)
  match @zoom {
    1 => for i in 0..size {
      invariant i <= dots.size and i <= out.size and every j in 0..i { out[j] == ~dots[j] }

      out[i] = ~dots[i]
    }
    2 => for at in 0..size by 32 {
      invariant min(at, size) <= dots.size
        and every i in 0..min(at, size) { are_doubled(out, i, dots[i]) }

      double_block(dots[at..][..32], edit out[2 * at..][..64])
    }
    else => for i in 0..size {
      invariant i <= dots.size and every j in 0..i { are_pixels(out, j * @zoom, dots[j], @zoom) }

      out.chunk(i, @zoom).copy_from(@widened.chunk(dots[i], @zoom))
      proof copied_pixels(@widened, dots[i] * @zoom, out, i * @zoom, dots[i], @zoom)
    }
  }

  prove every i in 0..size {
    if @zoom == 2 { are_pixels(out, 2 * i, dots[i], 2) }
  } by {
    doubled_pixels(out, i, dots[i])
  }
}

inline fn double_block(block: [u8], edit out: [u8]) {
  require block.size == 32, out.size == 64
  claim every k in 0..32 { are_doubled(out, k, block[k]) }

  var doubled = [u16(0); 32]
  for k in 0..32 {
    invariant every j in 0..k {
      doubled[j] & 0xff == doubled_nibbles[block[j] >> 4]
        and doubled[j] >> 8 == doubled_nibbles[block[j] & 15]
    }

    doubled[k] = doubled_nibbles[block[k] >> 4] | (doubled_nibbles[block[k] & 15] <<% 8)
  }

  for k in 0..32 {
    invariant every j in 0..k { are_doubled(out, j, block[j]) }

    out.store_le16(2 * k, doubled[k])
  }
}

// The pixels for four dots, at a zoom of 2.
const doubled_nibbles: [u16; 16] = [
  0xff, 0xfc, 0xf3, 0xf0, 0xcf, 0xcc, 0xc3, 0xc0, 0x3f, 0x3c, 0x33, 0x30, 0x0f, 0x0c, 0x03, 0x00,
]

// Joins an image's bands into a file. Its caller may take the bytes out as they come.
pub type Writer {
  pub bytes: List<u8>,  // what it has written, less any that the caller has removed
  size: Size,           // all that it has written
  stream: Bits,         // what's still to go in a chunk
  sums: Sums,
  chunk_size: Size,
  chunk_start: Size,
  chunk_room: Size,
  chunk_crc: u32,
}

pub fn Writer.new(image: Image, chunk_size: Size = default_chunk_size) -> Writer {
  var header = List<u8>()
  header.put_be32(u32(image.picture.width * image.zoom))
  header.put_be32(u32(image.picture.height * image.zoom))
  header.extend([1, 0, 0, 0, 0])  // one bit of gray, and no interlacing

  var writer = Writer {
    bytes: copy signature[..],
    size: signature.size,
    stream: Bits(),
    sums: Sums(),
    chunk_size,
    chunk_start: 0,
    chunk_room: 0,
    chunk_crc: 0,
  }

  writer.start_chunk("IHDR", header.size)
  writer.stream.add_bytes(header)
  writer.empty_stream()
  writer.stream.add_bytes([0x78, 0x01])              // This starts a zlib stream.
  writer.stream.add(Code { bits: 0b011, count: 3 })  // It's one block, with the fixed codes.
  writer
}

pub fn Writer.add(edit self, band: Compressed) {
  @sums = @sums.then(band.sums)
  for piece in band.bits.whole_bytes().chunks(1 << 13) {
    @stream.add_bytes(piece)
    @empty_stream()
  }

  @stream.add(band.bits.partial_byte())
}

// The last chunk of pixels was started as a full one, so its size has to be written over.
pub data Correction { at: Size, bytes: [u8; 4] }

pub fn Writer.finish(edit self) -> Correction {
  @stream.add(codes.end_of_block)
  @stream.add(Code { count: (8 - @stream.partial_byte().count) % 8 })
  @stream.add_bytes(@sums.checksum().be_bytes())
  @empty_stream()
  correction = Correction { at: @chunk_start, bytes: u32(@chunk_size - @chunk_room).be_bytes() }
  @end_chunk()
  @start_chunk("IEND", 0)
  @end_chunk()
  correction
}

fn Writer.empty_stream(edit self) {
  var at = 0
  while at < @stream.whole_bytes().size {
    if @chunk_room == 0 {
      @end_chunk()
      @start_chunk("IDAT", @chunk_size)
    }

    piece = @stream.whole_bytes()[at..].first_items(@chunk_room)
    @bytes.extend(piece)
    @chunk_crc = crc.crc32(@chunk_crc, piece)
    (@size, @chunk_room, at) = (@size + piece.size, @chunk_room - piece.size, at + piece.size)
  }

  @stream.drop_whole_bytes()
}

fn Writer.start_chunk(edit self, kind: Str, size: Size) {
  (@chunk_start, @chunk_room, @chunk_crc) = (@size, size, crc.crc32(0, kind))
  @bytes.put_be32(u32(size))
  @bytes.extend(kind)
  @size += 4 + kind.size
}

fn Writer.end_chunk(edit self) {
  @bytes.put_be32(@chunk_crc)
  @size += 4
}

// Returns the whole file.
pub fn encode(image: Image, bands: [Band], chunk_size: Size = default_chunk_size) -> List<u8> {
  var writer = Writer(image, chunk_size)
  compressed = parallel.map(bands, band => image.compress(band))
  writer.bytes.reserve(compressed.sum(band => band.bits.whole_bytes().size + 1) + 1024)
  for band in take compressed { writer.add(band) }
  correction = writer.finish()
  writer.bytes[correction.at..][..4].copy_from(correction.bytes)
  take writer.bytes
}
