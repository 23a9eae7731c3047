// Pointing at the picture, and looking at it. Places are in the canyon's centimeters.
import test_tabs { BrowserTab, TestColor, css }

// These are written out, and not imported, so that a slip in the page's own would show.
pub const crack_red = "#c81e1e"
pub const ink_brown = "#3a2418"

pub fn canvas() -> Text { css("canvas[role=img]") }

pub fn pixel_of(tab: BrowserTab, x: Int, y: Int) -> (F64, F64) {
  scale = tab.bounding_box(canvas()).width / 2400.0
  (F64(x) * scale, F64(1350 - y) * scale)
}

pub fn point_at(tab: BrowserTab, x: Int, y: Int) {
  (across, down) = pixel_of(tab, x, y)
  tab.point_at(canvas(), across, down)
}

// Presses and moves, and doesn't let go.
pub fn hold(tab: BrowserTab, from: (Int, Int), to: (Int, Int)) {
  point_at(tab, from.0, from.1)
  tab.pointer_down()
  point_at(tab, (from.0 + to.0) / 2, (from.1 + to.1) / 2)
  point_at(tab, to.0, to.1)
}

pub fn drag(tab: BrowserTab, from: (Int, Int), to: (Int, Int)) {
  hold(tab, from, to)
  tab.pointer_up()
}

fn hex_of(color: TestColor) -> Text { "#{color.r.hex(2)}{color.g.hex(2)}{color.b.hex(2)}" }

// Its place on the color wheel, in degrees.
pub fn hue_of(color: TestColor) -> F64 {
  (red, green, blue) = (F64(color.r), F64(color.g), F64(color.b))
  (3.0.sqrt() * (green - blue)).atan2(2.0 * red - green - blue).to_degrees()
}

pub fn scenery_at(tab: BrowserTab, x: Int, y: Int) -> Text {
  (across, down) = pixel_of(tab, x, y)
  hex_of(tab.color_at(css("canvas[aria-hidden]"), across, down))
}

// The color that's painted over the scenery, or "clear" if the scenery shows through.
pub fn paint_at(tab: BrowserTab, x: Int, y: Int) -> Text {
  (across, down) = pixel_of(tab, x, y)
  color = tab.color_at(canvas(), across, down)
  if color.a < 128 { "clear" } else { hex_of(color) }
}

// Where the canvas says that the beds are, as in "A 530 680 B 900 500".
pub fn bed_places(tab: BrowserTab) -> Text {
  label = tab.name_of(canvas())
  label.words().list().filter(word => word.size == 1 or word.to_int() is not none).join(" ")
}
