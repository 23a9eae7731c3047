// The words in the picture. A canvas keeps only pixels, so they go through a port, where a test can
// read them.
import browser
import ./point { Point }
import ./shapes { Pen }

pub port Lettering {
  // Clears the whole picture, and its words with it.
  wipe(pen: Pen)
  write(pen: Pen, text: Str, center: Point, size: F64, color: Str)
}

pub data OnCanvas {}

pub OnCanvas is Lettering {
  fn wipe(self, pen: Pen) { pen.clear_rect(0, 0, point.width, point.height) }

  fn write(self, pen: Pen, text: Str, center: Point, size: F64, color: Str) {
    set_font(pen, size)
    pen.fill_style = color
    pen.fill_text(text, center.x, center.y + size * 0.36)
  }
}

pub fn width_of(pen: Pen, text: Str, size: F64) -> F64 {
  set_font(pen, size)
  pen.measure_text(text).width
}

fn set_font(pen: Pen, size: F64) {
  pen.font = "700 {size}px system-ui, sans-serif"
  pen.text_align = :center
}
