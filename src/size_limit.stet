// The limit on a picture's size, which keeps a mistyped --cell or --zoom from filling the disk.
import ./chart { Chart }
import ./palette { Palette }
import ./picture { Frame }
import ./png { Scale }

// This counts the legend and the margins too.
const max_pixels = 100_000_000_000

// Whether a rectangle of squares is within the limit, if each is `scale` pixels on a side.
pub spec fn allows(width: Int, height: Int, scale: Int) -> Bool {
  width * height * scale * scale <= max_pixels
}

pub data TooLarge {}

pub fn TooLarge.message(self) -> Text {
  "the picture is too large, at over {max_pixels.with_commas()} pixels, so lower --cell or --zoom"
}

// Measures a chart's picture, and refuses it if it would be too large at this zoom.
pub fn checked_frame(chart: Chart, palette: Palette, cell_size: Scale, zoom: Scale) -> Frame {
  // The cells alone may be so far over the limit that measuring the rest would overflow.
  check(chart.width(), chart.rows.size, cell_size * zoom)
  frame = Frame(chart, palette, cell_size)
  check(frame.width, frame.height, zoom)
  frame
}

fn check(width: Size, height: Size, scale: Int) {
  require height > 0, scale > 0
  claim succeeds == allows(width, height, scale)

  // The product itself could overflow.
  if width > max_pixels / scale / scale / height { fail TooLarge {} }
}
