import test_tabs { css, open_tab }
import ./helpers/opening { open_level }
import ./helpers/panel { borrow_farmers_rig }

with test_tabs

test "each canyon shows its own limit and its own rock" {
  tab = open_tab("/")
  scenery = css("canvas[aria-hidden]")
  box = tab.bounding_box(scenery)
  (x, y) = (box.width * 1210.0 / 2400.0, box.height * 0.5)
  expect tab.texts(css(".limit")) == ["Shells crack if slowed by over 30 g"]
  expect tab.color_at(scenery, x, y).b > 140

  tab.click("The Needle")
  expect tab.texts(css(".limit")) == ["Shells crack if slowed by over 18 g"]
  expect tab.color_at(scenery, x, y).b < 90
}

test "the help opens and closes" {
  tab = open_tab("/")
  tab.click("How to play")
  tab.click("Got it")
  expect not tab.is_visible("Got it")
}

test "the page fits a phone, with a replay showing" {
  tab = open_level("Three Farms")
  borrow_farmers_rig(tab)
  tab.click("Skip to the end")
  tab.resize(360, 740)
  expect not tab.overflows_horizontally(css("html"))
}

// The board's card clips what doesn't fit, so the page's own width says nothing about it.
test "nothing is cut off the board on a narrow phone" {
  tab = open_level("Three Farms")
  borrow_farmers_rig(tab)
  tab.click("Skip to the end")
  for width in [320, 360] {
    tab.resize(width, 740)
    board = tab.bounding_box(css(".level"))
    for box in tab.bounding_boxes(css(".board :is(p, h2, li, span, button, input)")) {
      expect board.x <= box.x and box.x + box.width <= board.x + board.width
    }
  }
}

test "random clicking breaks nothing" {
  set_time_limit(180s)
  tab = open_level("Three Farms")
  tab.set_frame_rate(2)
  tab.run_random_steps(40)
}
