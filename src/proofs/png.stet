// Why widening a row's bytes gives a line of the PNG.
part of png

spec fn are_doubled(bytes: [u8], at: Int, dots: u8) -> Bool {
  0 <= at
    and 2 * at + 1 < bytes.size
    and bytes[2 * at] == doubled_nibbles[dots >> 4]
    and bytes[2 * at + 1] == doubled_nibbles[dots & 15]
}

proof fn doubled_pixels(bytes: [u8], at: Int, dots: u8) {
  require are_doubled(bytes, at, dots)
  claim are_pixels(bytes, 2 * at, dots, 2)

  prove every x in 0..8 {
    has_bit(u8(doubled_nibbles[dots >> 4]), x) != has_bit(dots, x / 2)
  }

  prove every x in 0..8 {
    has_bit(u8(doubled_nibbles[dots & 15]), x) != has_bit(dots, 4 + x / 2)
  }
}

proof fn copied_pixels(from: [u8], from_at: Int, to: [u8], to_at: Int, dots: u8, zoom: Scale) {
  require 0 <= from_at <= from.size - zoom, 0 <= to_at <= to.size - zoom
  require are_pixels(from, from_at, dots, zoom),
    every k in 0..zoom { to[to_at + k] == from[from_at + k] }
  claim are_pixels(to, to_at, dots, zoom)
}

// Pixel x comes from this byte of dots, and is this far into that byte's pixels.
proof fn place_of_pixel(x: Int, zoom: Scale) {
  require x >= 0

  spec byte = x / zoom / 8
  claim 0 <= x - 8 * (byte * zoom) < 8 * zoom
  claim (x - 8 * (byte * zoom)) / zoom == x / zoom % 8
}

proof fn dots_make_line(image: Image, y: Int, dots: [u8], buffer: [u8]) {
  spec zoom = image.zoom
  spec width = image.picture.width

  require buffer.get(0) == 0, image.line_size <= buffer.size, width.ceil_div(8) <= dots.size
  require every x in 0..width { has_dot(dots, x) == image.picture.is_dark(x, y) }
  require every i in 0..width.ceil_div(8) { are_pixels(buffer[1..], i * zoom, dots[i], zoom) }

  claim image.is_line(buffer[..image.line_size], y)

  prove every x in 0..width * zoom {
    has_dot(buffer[..image.line_size], 8 + x) != image.picture.is_dark(x / zoom, y)
  } by {
    place_of_pixel(x, zoom)
    byte = x / zoom / 8
    within = x - 8 * (byte * zoom)
    prove has_dot(buffer[1..], 8 * (byte * zoom) + within) != has_bit(dots[byte], within / zoom)
  }
}
