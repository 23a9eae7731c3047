// A window of a known size, upright or sideways, and what's in view in it.
import test_tabs { BoundingBox, BrowserTab, css, open_blank_tab }
import ./panel { borrow_farmers_rig, choose_level }
import ./picture { canvas, pixel_of }

pub data Phone { tab: BrowserTab, width: F64, height: F64 }

pub fn Phone.new(tab: BrowserTab, width: Int, height: Int) -> Phone {
  tab.resize(width, height)
  Phone { tab, width: F64(width), height: F64(height) }
}

// Opens a canyon on a touch screen, with the farmer's rig, and scrolled to the top.
pub fn open_phone(name: Str, width: Int, height: Int) -> Phone {
  tab = open_blank_tab()
  tab.add_touch_screen()
  phone = Phone(tab, width, height)
  tab.visit("/")
  choose_level(tab, name)
  borrow_farmers_rig(tab)
  tab.visit("/")
  phone
}

pub fn Phone.picture(self) -> BoundingBox { @tab.bounding_box(canvas()) }
pub fn Phone.scrolled(self) -> F64 { -@tab.bounding_box(css("html")).y }

// The half pixel is because a page scrolls by whole ones.
pub fn Phone.shows(self, box: BoundingBox) -> Bool {
  0.0 <= box.x <= @width - box.width + 0.5 and 0.0 <= box.y <= @height - box.height + 0.5
}

pub fn Phone.expect_whole_picture(self) {
  picture = @picture()
  expect @shows(picture) and picture.width.is_near(picture.height * 16.0 / 9.0, 1.0)
}

// The control and the picture are both wholly in view, and neither hides the other.
pub fn Phone.expect_in_view(self, control: Str) {
  box = @tab.bounding_box(control)
  expect @shows(box) and not box.overlaps(@picture())
  @expect_whole_picture()
}

// The same on an upright phone, where the control is under the picture, and nothing is too wide.
pub fn Phone.expect_under_picture(self, control: Str) {
  @expect_in_view(control)
  (picture, box) = (@picture(), @tab.bounding_box(control))
  expect picture.y + picture.height <= box.y and box.y + box.height <= @height
  expect not @tab.overflows_horizontally(css("html"))
}

// With the mouse's wheel.
pub fn Phone.scroll(self, down: F64) { @tab.scroll_by(canvas(), 0.0, down) }

// From a point of the screen, straight up or down.
pub fn Phone.swipe(self, x: F64, y: F64, down: F64) {
  @tab.finger_down(css("html"), x, y + @scrolled())
  @tab.finger_move(css("html"), x, y + down + @scrolled())
  @tab.finger_up()
}

// With a finger, between two places in the canyon.
pub fn Phone.drag(self, from: (Int, Int), to: (Int, Int)) {
  (start, end) = (pixel_of(@tab, from.0, from.1), pixel_of(@tab, to.0, to.1))
  @tab.finger_down(canvas(), start.0, start.1)
  @tab.finger_move(canvas(), end.0, end.1)
  @tab.finger_up()
}
