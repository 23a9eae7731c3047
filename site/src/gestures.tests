import test_tabs { BrowserTab, css, open_blank_tab }
import ./helpers/opening { open_level }
import ./helpers/panel { borrow_farmers_rig, choose_level, set }
import ./helpers/picture { bed_places, canvas, drag, pixel_of, point_at }

with test_tabs

test "a click mounts a bed inside the pale box, and nowhere else" {
  tab = open_level("First Crossing")
  drag(tab, (1800, 900), (1800, 900))
  drag(tab, (1000, 500), (1000, 500))
  expect bed_places(tab) == "A 530 680 B 1000 500"
}

test "a bed is carried from where it was gripped, stops at the box's edge, and is undone in one step" {
  tab = open_level("First Crossing")
  drag(tab, (570, 660), (770, 560))
  expect bed_places(tab) == "A 730 580"
  drag(tab, (730, 580), (2000, 1200))
  expect bed_places(tab) == "A 1440 1000"
  tab.click("Undo")
  tab.click("Undo")
  expect bed_places(tab) == "A 530 680" and tab.is_disabled("Undo")
  tab.click("Redo")
  expect bed_places(tab) == "A 730 580"
}

test "either end tilts a bed" {
  tab = open_level("First Crossing")
  drag(tab, (640, 630), (830, 980))
  expect tab.value("Tilt of A") == "-45"
  drag(tab, (445, 595), (230, 980))
  expect tab.value("Tilt of A") == "45"
}

test "a rope is dragged from a pulley to another bed, while there's one to spare" {
  tab = open_level("Half and Half")
  for x in [600, 900, 1200, 1500] { drag(tab, (x, 800), (x, 800)) }
  drag(tab, (600, 705), (700, 450))
  expect tab.value("Rope of A") == "none"
  drag(tab, (600, 705), (900, 800))
  expect tab.value("Rope of A") == "1"
  drag(tab, (1200, 705), (1500, 705))
  expect tab.value("Rope of C") == "none"
  expect tab.is_visible("There's no rope left. Untie another pair first.")
  drag(tab, (700, 450), (700, 450))
  expect tab.is_visible("There's no trampoline left. Move one that you've mounted.")
}

test "a second finger is ignored, and a touch that's canceled puts the bed back" {
  tab = open_blank_tab()
  tab.add_touch_screen()
  tab.visit("/")
  (bed, aside, far) = (pixel_of(tab, 530, 680), pixel_of(tab, 800, 500), pixel_of(tab, 1200, 900))
  tab.finger_down(canvas(), bed.0, bed.1)
  tab.finger_move(canvas(), aside.0, aside.1)
  tab.finger_down(canvas(), far.0, far.1, finger: 2)
  expect bed_places(tab) == "A 800 500"
  tab.cancel_touch()
  expect bed_places(tab) == "A 530 680" and tab.is_disabled("Undo")
}

test "starting over can be undone, but nothing is undone into another canyon" {
  tab = open_level("First Crossing")
  tab.type("Tilt of A", "50")
  tab.click("Start over")
  expect tab.value("Tilt of A") == "24"
  tab.click("Undo")
  expect tab.value("Tilt of A") == "50"
  choose_level(tab, "The Needle")
  expect tab.is_disabled("Undo") and tab.is_disabled("Redo")
}

// The mouse's cursor over B's middle, pulley and end, and then over the nest and the sky. It's
// stage.css that gives each of these classes its cursor.
fn cursors(tab: BrowserTab) -> List<Text> {
  [(1000, 500), (1000, 405), (1120, 496), (1760, 360), (2000, 1200)].map(((x, y)) => {
    point_at(tab, x, y)
    if tab.count(css("canvas.can-pull")) == 1 { return "grab" }
    if tab.count(css("canvas.can-carry")) == 1 { "move" } else { "ordinary" }
  })
}

test "the cursor shows what a drag from there would do" {
  set_time_limit(120s)
  tab = open_level("First Crossing")
  borrow_farmers_rig(tab)
  expect cursors(tab) == ["move", "move", "grab", "ordinary", "ordinary"]
  tab.click("Make a canyon")
  tab.click("Edit the canyon")
  set(tab, "Ropes", "1")
  expect cursors(tab) == ["move", "grab", "grab", "move", "ordinary"]
}
