import test_tabs { BrowserTab, role }
import ./helpers/opening { edit_copy_of, open_copy_of }
import ./helpers/panel { messages, open_tab_of, place_of, saved_in, set }
import ./helpers/phone { open_phone }
import ./helpers/picture { bed_places, drag, hold, paint_at, point_at, scenery_at }
import ./helpers/words { Reader, texts_with }
import ./picture/lettering { Lettering }

with test_tabs

fn box_of(tab: BrowserTab) -> Text {
  ["Left", "Right", "Bottom", "Top"].map(edge => tab.value(role(:field, edge))).join(" ")
}

test "the rock and the dotted line follow a drag, which is one step to undo"
    with Lettering = Reader {} {
  set_time_limit(120s)
  tab = edit_copy_of("First Crossing")
  (sky, landings) = (scenery_at(tab, 1300, 300), texts_with(" g").size)
  tab.click("Skip to the end")

  // This spire stops the eggs before they reach the straw.
  hold(tab, (1200, 70), (1300, 900))
  expect scenery_at(tab, 1300, 300) != sky and texts_with(" g").size < landings
  tab.pointer_up()
  expect place_of(tab, "corner 1") == "1300 900" and open_tab_of(tab) == "My canyon"

  tab.click("Undo")
  expect place_of(tab, "corner 1") == "1500 70" and open_tab_of(tab) == "My canyon 12/12"
  expect scenery_at(tab, 1300, 300) == sky and tab.is_disabled("Undo")
}

test "corners and nests are carried from where they're gripped, and stop at their bounds" {
  set_time_limit(120s)
  tab = edit_copy_of("First Crossing")
  drag(tab, (1850, 360), (2390, 1300))
  drag(tab, (1510, 80), (1410, 5))
  drag(tab, (2390, 330), (2000, 430))
  expect ["the nest", "corner 1", "corner 4"].map(part => place_of(tab, part))
    == ["2200 1000", "1400 50", "2400 430"]
  expect paint_at(tab, 2110, 1015) == "#d9a441" and paint_at(tab, 1700, 345) == "clear"
  tab.press("up")
  expect place_of(tab, "corner 4") == "2400 440"
}

test "the box is dragged by a corner, by an edge or as a whole, and a bed can be moved meanwhile" {
  set_time_limit(120s)
  tab = edit_copy_of("First Crossing")
  drag(tab, (1440, 1000), (1300, 900))
  drag(tab, (800, 200), (850, 300))
  expect box_of(tab) == "430 1300 300 900"
  drag(tab, (800, 800), (900, 1200))
  expect box_of(tab) == "530 1400 400 1000"

  drag(tab, (530, 850), (600, 850))
  expect messages(tab) == ["That would leave a trampoline outside the box. Move it first."]
  drag(tab, (570, 580), (650, 580))
  drag(tab, (530, 850), (600, 850))
  expect box_of(tab) == "600 1400 400 1000" and bed_places(tab) == "A 650 580 B 1000 500"
}

test "a drag that's refused, canceled or only a click leaves the canyon and its score"
    with Lettering = Reader {} {
  set_time_limit(120s)
  tab = edit_copy_of("Half and Half")
  tab.click("Skip to the end")
  saved = tab.stored(:local, "progress")

  // It passes places that are allowed, on its way to one that isn't.
  hold(tab, (1500, 70), (1550, 120))
  expect place_of(tab, "corner 4") == "1550 120"
  point_at(tab, 1000, 150)
  expect texts_with("ground") == ["The ground can't cross or touch itself."]
  tab.pointer_up()
  expect messages(tab) == ["The ground can't cross or touch itself."] and texts_with("ground") == []

  drag(tab, (1290, 230), (1290, 180))
  expect messages(tab)[0] == "A nest may rest on the rock, but can't be in it."
  hold(tab, (1290, 230), (1290, 600))
  tab.press("escape")
  point_at(tab, 1290, 700)
  tab.pointer_up()
  for at in [(700, 70), (1500, 70), (1400, 600)] { drag(tab, at, (at.0 + 7, at.1)) }
  expect place_of(tab, "corner 4") == "1500 70" and place_of(tab, "the near nest") == "1290 200"
  expect open_tab_of(tab) == "My canyon 12/12" and tab.stored(:local, "progress") == saved
}

test "a drag does no more once its corner is deleted" {
  set_time_limit(120s)
  tab = edit_copy_of("First Crossing")
  hold(tab, (1560, 330), (1560, 300))
  tab.press("delete")
  point_at(tab, 1500, 250)
  tab.pointer_up()
  expect place_of(tab, "corner 2") == "1570 190" and place_of(tab, "corner 3") == "2400 330"
}

test "on a phone a finger drags a nest, and only while the canyon is being edited" {
  set_time_limit(120s)
  phone = open_phone("First Crossing", 390, 800)
  tab = phone.tab
  tab.click("Make a canyon")
  for expected in ["1760 330", "1900 730"] {
    phone.drag((1760, 360), (1900, 760))
    if tab.is_visible("Edit the canyon") { tab.click("Edit the canyon") }
    expect place_of(tab, "the nest") == expected
  }
}

test "an arrow key moves the corner or the bed that was clicked last, and nothing after the sky" {
  set_time_limit(120s)
  tab = edit_copy_of("First Crossing")
  for (clicked, corner, b) in [
    ((1570, 190), 1580, 1000),
    ((1000, 500), 1580, 1010),
    ((1580, 190), 1590, 1010),
    ((2000, 1200), 1590, 1010),
  ] {
    drag(tab, clicked, clicked)
    tab.press("right")
    expect place_of(tab, "corner 2") == "{corner} 190" and bed_places(tab) == "A 570 580 B {b} 500"
  }
}

test "a corner stays selected as the rig starts over" {
  set_time_limit(120s)
  tab = edit_copy_of("First Crossing")
  tab.click("Select corner 2")
  tab.click("Start over")
  expect bed_places(tab) == "" and tab.attribute("Select corner 2", "aria-pressed") == "true"
}

test "a key that changes the rig during a drag of the box, or the other way round, loses neither" {
  set_time_limit(120s)
  tab = open_copy_of("First Crossing")
  tab.click("Edit the canyon")
  hold(tab, (1000, 500), (900, 500))
  set(tab, "Right", "950")
  tab.pointer_up()
  expect saved_in(tab).0.zone.right == 950 and saved_in(tab).1 == "A 570 580 B 900 500"

  hold(tab, (950, 800), (1200, 800))
  tab.press_in("Start over", "enter")
  tab.pointer_up()
  expect saved_in(tab).0.zone.right == 1200 and saved_in(tab).1 == ""
}
