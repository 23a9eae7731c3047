import test_tabs { css, open_tab }
import ./helpers/opening { open_level }
import ./helpers/panel { borrow_farmers_rig, open_tab_of }

with test_tabs

test "each canyon shows its own limit and its own rock" {
  tab = open_tab("/")
  scenery = css("canvas[aria-hidden]")
  box = tab.bounding_box(scenery)
  (x, y) = (box.width * 1210.0 / 2400.0, box.height * 0.5)
  expect tab.texts(css(".limit")) == ["Shells crack if slowed by over 30 g"]
  expect tab.color_at(scenery, x, y).b > 140

  tab.click("The Needle")
  expect tab.texts(css(".limit")) == ["Shells crack if slowed by over 18 g"]
  expect tab.color_at(scenery, x, y).b < 90
}

test "the README's example gets a dozen across" {
  set_time_limit(120s)
  tab = open_tab("/")
  tab.click("Send the dozen")
  tab.click("Skip to the end")
  expect tab.texts(css(".verdict :is(h2, p)")) == ["No breakfast today.", "0 delivered, 12 broken."]

  tab.click("Adjust the rig")
  tab.click("Add a trampoline")
  expect tab.texts(css(".tilt")) == ["24°", "0°"]
  tab.type("Tilt of A", "36")
  tab.click("Send the dozen")
  tab.click("Skip to the end")
  expect tab.texts(css(".verdict :is(h2, p)")) == ["A perfect dozen!", "12 delivered."]
  expect open_tab_of(tab) == "First Crossing 12/12"
  tab.click("Next canyon")
  expect open_tab_of(tab) == "The Needle"
}

test "the help opens and closes" {
  tab = open_tab("/")
  tab.click("How to play")
  tab.click("Got it")
  expect not tab.is_visible("Got it")
}

test "the page fits a phone, with a replay showing" {
  tab = open_level("Three Farms")
  borrow_farmers_rig(tab)
  tab.click("Skip to the end")
  tab.resize(360, 740)
  expect not tab.overflows_horizontally(css("html"))
}

// The board's card clips what doesn't fit, so the page's own width says nothing about it.
test "nothing is cut off the board on a narrow phone" {
  tab = open_level("Three Farms")
  borrow_farmers_rig(tab)
  tab.click("Skip to the end")
  for width in [320, 360] {
    tab.resize(width, 740)
    board = tab.bounding_box(css(".level"))
    for box in tab.bounding_boxes(css(".board :is(p, h2, li, span, button, input)")) {
      expect board.x <= box.x and box.x + box.width <= board.x + board.width
    }
  }
}

test "random clicking breaks nothing" {
  set_time_limit(180s)
  tab = open_level("Three Farms")
  tab.set_frame_rate(2)
  tab.run_random_steps(40)
}
