// Touching the sliders, on an upright phone.
import test_tabs { BrowserTab, css, role }
import ./helpers { open_by_touch }

with test_tabs

fn interval() -> Text { role(:field, "Time between eggs") }
fn figures(tab: BrowserTab) -> List<Text> { tab.texts(css(".tilt, .interval")) }

// The point of a slider that's `share` of the way along it.
fn spot_on(tab: BrowserTab, slider: Str, share: F64) -> (F64, F64) {
  box = tab.bounding_box(slider)
  (8.0 + (box.width - 16.0) * share, box.height / 2.0)
}

fn put_finger(tab: BrowserTab, slider: Str, share: F64) {
  (x, y) = spot_on(tab, slider, share)
  tab.finger_down(slider, x, y)
}

fn move_finger(tab: BrowserTab, slider: Str, share: F64, down: F64 = 0.0) {
  (x, y) = spot_on(tab, slider, share)
  tab.finger_move(slider, x, y + down)
}

test "a swipe that starts on a tilt scrolls the page, and leaves the tilt" {
  set_time_limit(120s)
  tab = open_by_touch("First Crossing", 390, 800)
  tab.reload()
  put_finger(tab, "Tilt of A", 0.12)
  move_finger(tab, "Tilt of A", 0.12, down: -120.0)
  tab.finger_up()
  expect tab.bounding_box(css("main")).y < -50.0
  expect figures(tab)[0] == "36°" and tab.value("Tilt of A") == "36"
  tab.reload()
  expect figures(tab)[0] == "36°"
}

test "a drag of the interval goes back if it's canceled, and is one step if the finger lifts" {
  set_time_limit(120s)
  tab = open_by_touch("First Crossing", 390, 800)
  tab.click("Make a canyon")
  for is_canceled in [true, false] {
    put_finger(tab, interval(), 50.0 / 270.0)
    move_finger(tab, interval(), 140.0 / 270.0)
    expect figures(tab)[2] == "1.70 s"
    if is_canceled { tab.cancel_touch() } else { tab.finger_up() }
    expect figures(tab)[2] == if is_canceled { "0.80 s" } else { "1.70 s" }
    expect tab.is_disabled("Undo") == is_canceled
  }

  if each(true, false) { tab.reload() }
  expect figures(tab)[2] == "1.70 s"
  tab.click("Undo")
  expect figures(tab)[2] == "0.80 s" and tab.is_disabled("Undo")
}
