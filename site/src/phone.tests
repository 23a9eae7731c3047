// Playing on an upright phone, where the controls are far below the top of the page.
import test_tabs { BoundingBox, BrowserTab, css, wait }
import ./helpers

with test_tabs

data Phone { tab: BrowserTab, height: Int }

// Three Farms, with six trampolines mounted.
fn open_phone(width: Int, height: Int) -> Phone {
  tab = helpers.open_level("Three Farms")
  helpers.borrow_farmers_rig(tab)
  for _ in 0..3 { tab.click("Add a trampoline") }
  tab.resize(width, height)
  tab.reload()
  Phone { tab, height }
}

fn Phone.picture(self) -> BoundingBox { @tab.bounding_box(helpers.canvas()) }
fn Phone.shows(self, box: BoundingBox) -> Bool { 0.0 <= box.y <= F64(@height) - box.height + 0.5 }

fn Phone.expect_in_view(self, control: Str) {
  box = @tab.bounding_box(control)
  expect @shows(@picture())
  expect @shows(box) and not box.overlaps(@picture())
}

test "the whole picture is in view as a slider is moved, and as the first egg leaves" {
  set_time_limit(120s)
  (width, height) = each((390, 800), (320, 568))
  phone = open_phone(width, height)
  for (slider, value) in [(css("input[step='5']"), "100"), ("Tilt of F", "20")] {
    phone.tab.type(slider, value)
    phone.expect_in_view(slider)
  }

  phone.tab.click("Send the dozen")
  wait(100ms)
  expect phone.tab.is_visible("Egg 1, flying")
  phone.expect_in_view("Back to building")
}
