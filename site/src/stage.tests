import test_tabs { BrowserTab, css }
import ./helpers/opening { open_level, open_made, open_with_rig }
import ./helpers/panel { borrow_farmers_rig, choose_level }
import ./helpers/picture { canvas, crack_red, drag, ink_brown, paint_at, pixel_of, scenery_at }
import ./rules/canyon { Nest }
import ./rules/design { Design }
import ./rules/levels { first_crossing, needle }
import ./rules/rig { rig_of }

with test_tabs

// A dotted line has gaps, so this looks along a stretch of the first fall, which passes (550, 590).
fn colors_of_fall(tab: BrowserTab) -> Set<Text> {
  Set.of(List.filled_by(12, step => paint_at(tab, 550 + step * 2 / 5, 590 - step * 2)))
}

test "the guide of an egg that's followed is drawn over the first, in another color" {
  tab = open_level("The Needle")
  expect colors_of_fall(tab).has("#aa4918")
  tab.click("Egg 7, waiting")
  expect colors_of_fall(tab).has("#1879aa")
}

test "a tied bed is drawn at rest, then tight, then slack" {
  tab = open_level("Half and Half")
  borrow_farmers_rig(tab)

  // The first egg lands on A at tick 148.
  for (tick, color) in [(140, ink_brown), (160, "#e8590c"), (275, "#1c8fc7")] {
    tab.type("Replay position", "{tick}")
    expect paint_at(tab, 910, 730) == color
  }
}

test "eggs that are trapped between two beds are reported as waiting" {
  tab = open_level("The Needle")
  for (name, x, tilt) in [("A", 430, "60"), ("B", 540, "-60")] {
    drag(tab, (x, 760), (x, 760))
    tab.type("Tilt of {name}", tilt)
  }

  tab.click("Skip to the end")
  expect tab.texts(css(".verdict p")) == ["0 delivered, 12 waiting to be fetched."]
  expect tab.count(css("[role=tab] .badge")) == 0
}

test "a rope hangs between its pulleys" {
  tab = open_level("Half and Half")
  for x in [1000, 1400] { drag(tab, (x, 800), (x, 800)) }
  expect paint_at(tab, 1200, 675) == "clear"
  tab.type("Rope of A", "To B")
  expect paint_at(tab, 1200, 675) != "clear"
}

test "a nest gets its lid once it's full" {
  tab = open_level("First Crossing")
  borrow_farmers_rig(tab)
  expect paint_at(tab, 1800, 390) != "#5f3b22"
  tab.click("Skip to the end")
  expect paint_at(tab, 1800, 390) == "#5f3b22"
}

test "the label over a planned landing is red if that would crack the shell" {
  tab = open_level("Thin Shells")

  // This landing is 25 g, and the two limits are 9 g and 35 g.
  for (name, color) in [("Thin Shells", crack_red), ("The Toll", ink_brown)] {
    choose_level(tab, name)
    drag(tab, (550, 590), (550, 590))
    expect paint_at(tab, 568, 683) == color
  }
}

fn covers(tab: BrowserTab, note: Str, x: Int, y: Int) -> Bool {
  (picture, box) = (tab.bounding_box(canvas()), tab.bounding_box(css(note)))
  (across, down) = pixel_of(tab, x, y)
  box.x <= picture.x + across <= box.x + box.width
    and box.y <= picture.y + down <= box.y + box.height
}

test "in a small window, the verdict doesn't hide a high bed and the arcs round it" {
  tab = open_with_rig(needle, rig_of([(500, 900, 20), (860, 960, -85)]))
  tab.resize(980, 700)
  tab.click("Skip to the end")
  expect not covers(tab, ".verdict", 860, 960)
}

test "on a phone, the advice doesn't hide how many eggs the near nest wants" {
  tab = open_level("Three Farms")
  borrow_farmers_rig(tab)
  tab.resize(390, 800)
  expect not covers(tab, ".advice", 1020, 110)
}

// How many of the page's words and controls are inside the picture's frame.
fn things_over_picture(tab: BrowserTab) -> Int {
  picture = tab.bounding_box(canvas())
  tab.bounding_boxes(css("p, h1, h2, li, b, span, button, input, .verdict")).count(box => {
    max(box.x, picture.x) < min(box.x + box.width, picture.x + picture.width)
      and max(box.y, picture.y) < min(box.y + box.height, picture.y + picture.height)
  })
}

test "at any width, nothing lies over the picture, and it stays put as the notes change" {
  set_time_limit(300s)
  tab = open_level("Three Farms")
  tab.resize(each(320, 700, 980, 1280), 1600)
  frame = tab.bounding_box(canvas())
  expect things_over_picture(tab) == 0
  for step in ["Add a trampoline", "Add a trampoline", "Skip to the end"] {
    tab.click(step)
    expect things_over_picture(tab) == 0 and tab.bounding_box(canvas()) == frame
  }
}

test "on uneven ground, the barn, the farmer, the cacti and a nest's posts all reach the rock" {
  corners: List<(Int, Int)> = [
    (400, 200), (500, 200), (700, 400), (800, 400), (900, 70), (2100, 500), (2200, 500),
    (2400, 700),
  ]
  nests: List<Nest> = [Nest { x: 1200, y: 800, wants: 12 }]
  tab = open_made(Design { ..Design("Hills", first_crossing.canyon), corners, nests }, Rig())
  expect scenery_at(tab, 450, 210) == "#74935c" and scenery_at(tab, 760, 410) == "#74935c"
  expect scenery_at(tab, 2175, 510) == "#35608f"
  expect scenery_at(tab, 2230, 720) == "#b93a2e" and scenery_at(tab, 2230, 550) == "#8d8074"
  for (x, y) in [(1075, 780), (1075, 145), (1325, 235)] {
    expect scenery_at(tab, x, y) == "#8a5a36"
  }
}

fn advice_in(tab: BrowserTab) -> List<Text> { tab.texts(css(".advice")) }

test "the advice is the next thing to do, and a replay has none" {
  set_time_limit(120s)
  tab = open_level("Half and Half")
  for _ in 0..2 {
    expect advice_in(tab) == ["Click in the pale box to mount a trampoline."]
    tab.click("Add a trampoline")
  }

  expect advice_in(tab) == ["Drag from one lettered pulley to another to tie a rope."]
  tab.type("Rope of A", "To B")
  expect advice_in(tab) == ["Drag a trampoline to move it, or an end to tilt it."]
  tab.click("Make a canyon")
  tab.click("Edit the canyon")
  expect advice_in(tab) == ["Drag the ground, its corners, a nest or the box."]
  tab.click("Send the dozen")
  expect advice_in(tab) == []
}
