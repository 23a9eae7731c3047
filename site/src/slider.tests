// Touching the sliders, on an upright phone.
import test_tabs { BrowserTab, css, role, wait }
import ./helpers/panel { interval_slider, open_tab_of, page_and_save, tally }
import ./helpers/phone { open_phone }
import ./helpers/picture { canvas, drag, pixel_of }

with test_tabs

fn figures(tab: BrowserTab) -> List<Text> { tab.texts(css(".tilt, .interval")) }

// The point of a slider that's `share` of the way along it.
fn spot_on(tab: BrowserTab, slider: Str, share: F64) -> (F64, F64) {
  box = tab.bounding_box(slider)
  (8.0 + (box.width - 16.0) * share, box.height / 2.0)
}

fn put_finger(tab: BrowserTab, slider: Str, share: F64) {
  (x, y) = spot_on(tab, slider, share)
  tab.finger_down(slider, x, y)
}

fn move_finger(tab: BrowserTab, slider: Str, share: F64, down: F64 = 0.0) {
  (x, y) = spot_on(tab, slider, share)
  tab.finger_move(slider, x, y + down)
}

test "a swipe that starts on a tilt scrolls the page, and leaves the tilt" {
  set_time_limit(120s)
  tab = open_phone("First Crossing", 390, 800).tab
  put_finger(tab, "Tilt of A", 0.12)
  move_finger(tab, "Tilt of A", 0.12, down: -120.0)
  tab.finger_up()
  expect tab.bounding_box(css("main")).y < -50.0
  expect figures(tab)[0] == "36°" and tab.value("Tilt of A") == "36"
  tab.reload()
  expect figures(tab)[0] == "36°"
}

test "a drag of the interval goes back if it's canceled, and is one step if the finger lifts" {
  set_time_limit(120s)
  tab = open_phone("First Crossing", 390, 800).tab
  tab.click("Make a canyon")
  for is_canceled in [true, false] {
    put_finger(tab, interval_slider(), 50.0 / 270.0)
    move_finger(tab, interval_slider(), 140.0 / 270.0)
    expect figures(tab)[2] == "1.70 s"
    if is_canceled { tab.cancel_touch() } else { tab.finger_up() }
    expect figures(tab)[2] == if is_canceled { "0.80 s" } else { "1.70 s" }
    expect tab.is_disabled("Undo") == is_canceled
  }

  if each(true, false) { tab.reload() }
  expect figures(tab)[2] == "1.70 s"
  tab.click("Undo")
  expect figures(tab)[2] == "0.80 s" and tab.is_disabled("Undo")
}

const sliders: List<Text> = ["Replay position", "Tilt of A", "Tilt of B", "Time between eggs"]

// A made canyon with no score yet, and a step each for Undo and Redo.
fn open_midway() -> BrowserTab {
  tab = open_phone("First Crossing", 390, 800).tab
  tab.click("Make a canyon")
  for key in ["left", "up", "ctrl+z"] { tab.press_in("Select B", key) }
  expect tab.count(css("input[type=range]")) == sliders.size
  tab
}

test "on any slider, a touch that scrolls or is canceled changes nothing, in a replay or out" {
  set_time_limit(300s)
  tab = open_midway()
  if each(true, false) { tab.type("Replay position", "300") }
  before = page_and_save(tab)
  for name in sliders {
    slider = role(:field, name)
    for (share, aside, down) in [(1.0, 0.0, -100.0), (0.1, 0.1, 60.0), (0.3, 0.0, 0.0)] {
      put_finger(tab, slider, share)
      move_finger(tab, slider, share + aside, down: down)
      if down == 0.0 { tab.cancel_touch() } else { tab.finger_up() }
      expect page_and_save(tab) == before
    }
  }
}

test "any slider follows a drag, and all of it goes back if that's canceled, whatever else is touched" {
  set_time_limit(300s)
  tab = open_midway()
  has_second_finger = each(false, true)

  // A drag that's canceled leaves no trampoline selected.
  drag(tab, (2000, 1200), (2000, 1200))
  before = page_and_save(tab)
  for name in sliders {
    slider = role(:field, name)
    put_finger(tab, slider, 0.2)
    move_finger(tab, slider, 1.0)
    expect tab.value(slider) == tab.attribute(slider, "max")
    if has_second_finger {
      (x, y) = pixel_of(tab, 1300, 900)
      tab.finger_down(canvas(), x, y, finger: 2)
      tab.finger_up(finger: 2)
      other = if name == "Tilt of A" { "Tilt of B" } else { "Tilt of A" }
      tab.finger_down(other, 20.0, 8.0, finger: 2)
      tab.finger_up(finger: 2)
    }

    tab.cancel_touch()
    expect page_and_save(tab) == before
  }
}

test "on any slider, a tap or a drag that ends is saved as one step, by finger or by mouse" {
  set_time_limit(300s)
  (is_finger, from) = (each(true, false), each(1.0, 0.2))
  tab = open_midway()
  for name in sliders {
    (slider, rig_before) = (role(:field, name), figures(tab))
    if is_finger {
      put_finger(tab, slider, from)
      move_finger(tab, slider, 1.0)
      tab.finger_up()
    } else {
      (start, end) = (spot_on(tab, slider, from), spot_on(tab, slider, 1.0))
      tab.point_at(slider, start.0, start.1)
      tab.pointer_down()
      tab.point_at(slider, end.0, end.1)
      tab.pointer_up()
    }

    expect tab.value(slider) == tab.attribute(slider, "max")
    if name == "Replay position" { continue }
    tab.click("Undo")
    expect figures(tab) == rig_before
    tab.click("Redo")
  }

  tab.reload()
  expect figures(tab) == ["85°", "85°", "3.00 s"] and open_tab_of(tab) == "My canyon 12/12"
}

fn clock_of(tab: BrowserTab) -> F64 {
  tab.texts(css(".clock"))[0].cut(' ').0.to_float() else panic("the clock shows seconds")
}

test "a replay that a finger has wound to its end earns no score, and plays on, if that's canceled" {
  set_time_limit(120s)
  tab = open_phone("First Crossing", 390, 800).tab
  tab.click("Make a canyon")
  tab.set_frame_rate(10)
  tab.click("¼×")
  tab.click("Send the dozen")
  wait(4s)
  expect clock_of(tab).is_near(1.0, 0.15)

  put_finger(tab, "Replay position", 0.2)
  before = clock_of(tab)
  move_finger(tab, "Replay position", 1.0)
  expect tally(tab) == "0 waiting, 0 flying, 12 delivered, 0 broken"
  expect open_tab_of(tab) == "My canyon"
  tab.cancel_touch()
  expect clock_of(tab).is_near(before, 0.15) and tab.is_visible("Pause")
  wait(4s)
  expect clock_of(tab).is_near(before + 1.0, 0.15) and open_tab_of(tab) == "My canyon"
}
