// Playing on an upright phone, where the controls are far below the top of the page.
import test_tabs { becomes_true, css, role, wait }
import ./helpers/opening { open_level }
import ./helpers/panel { borrow_farmers_rig, interval_slider }
import ./helpers/phone { Phone }
import ./helpers/picture { point_at }

with test_tabs

// Three Farms with all six trampolines mounted, which makes the longest panel.
fn open_full_rig(width: Int, height: Int) -> Phone {
  tab = open_level("Three Farms")
  borrow_farmers_rig(tab)
  for _ in 0..3 { tab.click("Add a trampoline") }
  phone = Phone(tab, width, height)
  tab.reload()
  phone
}

test "the whole picture is in view as a slider is moved, and as the first egg leaves" {
  set_time_limit(120s)
  (width, height) = each((390, 800), (320, 568))
  phone = open_full_rig(width, height)
  for (slider, value) in [(interval_slider(), "100"), ("Tilt of F", "20")] {
    phone.tab.type(slider, value)
    phone.expect_in_view(slider)
  }

  phone.tab.click("Send the dozen")
  wait(100ms)
  expect phone.tab.is_visible("Egg 1, flying")
  phone.expect_in_view("Back to building")
}

test "however far the page is scrolled, the whole picture is in view, with nothing over it" {
  set_time_limit(300s)
  (width, height) = each((320, 568), (430, 932), (768, 1024))
  phone = open_full_rig(width, height)
  phone.tab.press("e")
  var top = 1.0
  while phone.tab.bounding_box(css("main")).y != top {
    top = phone.tab.bounding_box(css("main")).y
    phone.expect_whole_picture()

    // This fails if something else is at the point.
    for y in [100, 675, 1250] { point_at(phone.tab, 600, y) }
    phone.scroll(150.0)
  }

  expect top < 0.0
}

test "wherever Tab takes the focus, down or up, that control and the picture are both in view" {
  set_time_limit(300s)
  (width, height) = each((320, 568), (390, 800))
  phone = open_full_rig(width, height)
  phone.tab.press("e")
  phone.tab.focus("Play")
  for (key, last) in [("tab", "Ask the farmer"), ("shift+tab", role(:button, "Play"))] {
    while not phone.tab.is_focused(last) {
      phone.tab.press(key)
      phone.expect_in_view(css(":focus"))
    }
  }
}

test "a control that has been scrolled behind the picture comes out when it's used" {
  set_time_limit(300s)
  phone = open_full_rig(320, 568)
  for (control, key) in [
    ("Replay position", "end"),
    (css(".carton :first-child"), "enter"),
    ("Tilt of A", "right"),
    ("Select B", "up"),
    ("Rope of C", "down"),
    (interval_slider(), "left"),
    ("Tilt of F", "ctrl+z"),
    (css(".send"), "enter"),
  ] {
    // The log makes the page long enough to scroll that far.
    phone.tab.click("Skip to the end")
    phone.tab.focus(control)
    phone.scroll(phone.tab.bounding_box(control).y - 100.0)
    expect phone.tab.bounding_box(control).overlaps(phone.picture())
    phone.tab.press(key)
    phone.expect_in_view(control)
  }
}

test "a slider stays under the finger as it makes the chart grow" {
  set_time_limit(120s)
  (width, height) = each((320, 568), (430, 1200))
  phone = open_full_rig(width, height)
  slider = interval_slider()
  phone.scroll(phone.tab.bounding_box(slider).y - F64(height) / 2.0)
  (place, chart) = (phone.tab.bounding_box(slider), phone.tab.bounding_box(css(".timing")))
  phone.tab.type(slider, "30")
  expect phone.tab.bounding_box(css(".timing")).height > chart.height
  expect phone.tab.bounding_box(slider) == place
}

test "the keys still scroll the page while a button has the focus" {
  phone = open_full_rig(320, 568)
  phone.tab.press("e")
  phone.tab.focus("Play")
  for _ in 0..12 { phone.tab.press("down") }
  expect becomes_true(2s, () => phone.tab.bounding_box(role(:button, "Play")).y < 0.0)
}

test "on a desk, wide or narrow, the picture scrolls away with the page" {
  set_time_limit(120s)
  (width, height) = each((1280, 800), (900, 600))
  phone = open_full_rig(width, height)
  phone.tab.press("e")
  before = phone.picture().y
  phone.scroll(300.0)
  expect phone.picture().y.is_near(before - 300.0, 1.0)
}
