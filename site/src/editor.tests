import test_tabs { BrowserTab, css, open_tab, role }
import ./helpers/opening { edit_copy_of, open_copy_of, open_made }
import ./helpers/panel {
  choose_level, is_replaying, limit_of, messages, open_tab_of, place_of, sent, set, state_of,
  tab_to,
}
import ./helpers/phone { Phone }
import ./helpers/picture { bed_places, drag }
import ./rules/design { Design }
import ./rules/levels { first_crossing }
import ./rules/rig { Rig, rig_of }

with test_tabs

test "a new limit clears the score and ends the replay, Undo brings it back, and a name keeps it" {
  set_time_limit(120s)
  tab = edit_copy_of("First Crossing")
  tab.click("Skip to the end")
  expect open_tab_of(tab) == "My canyon 12/12"
  set(tab, "Limit, in g", "12")
  expect open_tab_of(tab) == "My canyon" and not is_replaying(tab)
  tab.click("Skip to the end")
  expect open_tab_of(tab) == "My canyon 12/12"

  set(tab, "Limit, in g", "11")
  expect limit_of(tab) == "11 g" and sent(tab) == ["Cracked on trampoline A | A at rest | 12 g"]
  tab.click("Undo")
  expect limit_of(tab) == "12 g" and open_tab_of(tab) == "My canyon 12/12" and not is_replaying(tab)

  tab.click("Skip to the end")
  set(tab, "Name", "Brittle")
  expect open_tab_of(tab) == "Brittle 12/12" and is_replaying(tab)
  tab.click("Undo")
  expect open_tab_of(tab) == "My canyon 12/12" and is_replaying(tab)
  tab.click("Redo")
  tab.reload()
  expect limit_of(tab) == "12 g" and open_tab_of(tab) == "Brittle 12/12"
  choose_level(tab, "First Crossing")
  expect limit_of(tab) == "30 g" and open_tab_of(tab) == "First Crossing"
  expect not tab.is_visible("Edit the canyon")
}

test "Undo and Redo take canyon and rig changes in one order, even after a visit to another" {
  set_time_limit(120s)
  tab = edit_copy_of("First Crossing")
  set(tab, "Limit, in g", "20")
  tab.click("Done editing")
  tab.press_in("Select B", "left")
  tab.click("Skip to the end")
  tab.click("Edit the canyon")
  set(tab, "Limit, in g", "25")
  tab.click("Skip to the end")
  tab.click("Start over")
  for name in ["The Toll", "My canyon"] { choose_level(tab, name) }

  // The score goes with the canyon, so the second has the one that a later rig earned.
  states = [
    "30 g, A 570 580 B 1000 500, My canyon",
    "20 g, A 570 580 B 1000 500, My canyon 12/12",
    "20 g, A 570 580 B 990 500, My canyon 12/12",
    "25 g, A 570 580 B 990 500, My canyon 12/12",
    "25 g, , My canyon 12/12",
  ]
  for state in reverse states[..4] {
    tab.click("Undo")
    expect state_of(tab) == state
  }

  expect tab.is_disabled("Undo")
  for state in states[1..] {
    tab.click("Redo")
    expect state_of(tab) == state
  }
}

test "after a reload, Undo reaches only the rigs that the canyon now allows, and none is damage" {
  set_time_limit(120s)
  tab = open_copy_of("First Crossing")
  tab.click("Remove B")
  tab.press_in("Select A", "up")
  tab.click("Edit the canyon")
  set(tab, "Trampolines", "1")
  is_undone = each(false, true)
  if is_undone { tab.click("Undo") }
  tab.reload()
  tab.click("Undo")
  expect bed_places(tab) == "A 570 580" and messages(tab) == []
  expect tab.is_disabled("Undo") == not is_undone
}

test "the shed and the box that were set are the ones that the player builds with" {
  set_time_limit(120s)
  tab = open_made(Design("Narrow", first_crossing.canyon), Rig())
  tab.click("Edit the canyon")
  for (field, text) in [
    ("Trampolines", "2"), ("Ropes", "3"), ("Left", "901"), ("Right", "905"), ("Bottom", "333"),
    ("Top", "335"),
  ] {
    set(tab, field, text)
  }

  tab.click("Done editing")
  tab.click("Add a trampoline")
  expect bed_places(tab) == "A 905 334"
  expect tab.texts(css(".spares")) == ["In the shed: 1 trampoline and 3 ropes"]
}

test "a canyon can still be made and edited when the browser has no room to save it" {
  set_time_limit(120s)
  tab = open_tab("/")
  tab.set_storage_full(true)
  tab.click("Make a canyon")
  tab.click("Edit the canyon")
  set(tab, "Limit, in g", "12")
  expect state_of(tab) == "12 g, A 530 680, My canyon"
}

fn put(tab: BrowserTab, part: Str, x: Int, y: Int) {
  tab.type("How far across {part} is", "{x}")
  set(tab, "How far up {part} is", "{y}")
}

test "a spire is added to the floor by the keyboard alone, and all twelve crack on it" {
  set_time_limit(300s)
  tab = open_copy_of("First Crossing")
  tab.press_in("Edit the canyon", "enter")
  for index, (x, y) in [(1300, 70), (1350, 900), (1400, 70)] {
    tab_to(tab, role(:button, "Add a corner before corner {index + 1}"))
    tab.press("enter")
    for (number, key) in [(x, "tab"), (y, "enter")] {
      tab.type(css(":focus"), "{number}")
      tab.press(key)
    }
  }

  expect [1, 2, 3, 4].map(corner => place_of(tab, "corner {corner}"))
    == ["1300 70", "1350 900", "1400 70", "1500 70"]
  expect sent(tab) == ["Cracked on the rock | A at rest → B at rest | 1,753 g"]

  tab.press_in("Select corner 2", "down")
  expect place_of(tab, "corner 2") == "1350 890"
  tab.press("delete")
  expect place_of(tab, "corner 2") == "1400 70" and sent(tab)[0].starts_with("Delivered")
}

test "on a phone, the picture is in view as the panel moves a nest into the air" {
  set_time_limit(120s)
  tab = open_made(Design("Posts", first_crossing.canyon), rig_of([(570, 550, 0)]))
  phone = Phone(tab, 390, 800)
  tab.click("Edit the canyon")
  for (x, fate) in [
    (730, "Cracked on the underside of the nest | A at rest | 672 g"),
    (800, "Delivered to the nest | A at rest | 27 g"),
  ] {
    put(tab, "the nest", x, 700)
    phone.expect_under_picture(css(":focus"))
    expect sent(tab) == [fate]
  }
}

test "a place that's refused can be mended by its other number, and is forgotten if it isn't" {
  set_time_limit(120s)
  tab = edit_copy_of("Half and Half")
  put(tab, "the near nest", 2100, 800)
  expect messages(tab) == ["A nest may rest on the rock, but can't be in it."]

  // It has passed the other nest, and kept its row.
  expect place_of(tab, "the far nest") == "2100 800"
    and tab.is_focused("How far up the far nest is")
  set(tab, "How far up the far nest is", "420")
  tab.focus("Name")
  expect place_of(tab, "the far nest") == "2100 800"
    and place_of(tab, "the near nest") == "1980 380"
}

test "nests are added and removed, and always want twelve between them" {
  set_time_limit(120s)
  tab = edit_copy_of("Half and Half")
  tab.click("Add a nest")
  expect place_of(tab, "the near nest") == "550 70"
    and place_of(tab, "the middle nest") == "1290 200"
  set(tab, "Eggs that the near nest wants", "3")
  expect ["near", "middle", "far"].map(nest => tab.value("Eggs that the {nest} nest wants"))
    == ["3", "5", "4"]
  tab.click("Remove the middle nest")
  tab.click("Remove the near nest")
  tab.click("Remove the nest")
  expect tab.value("Eggs that the nest wants") == "12" and place_of(tab, "the nest") == "1980 380"
  expect messages(tab) == ["A canyon has 1 to 3 nests."]
}

test "with nests that want 4 and 8, a new rig wins, and no refused change costs the score" {
  set_time_limit(300s)
  tab = edit_copy_of("Half and Half")
  set(tab, "Eggs that the near nest wants", "4")
  expect sent(tab)[2] == "Cracked on the lid of the near nest | A tight | 2,642 g"
  expect tab.texts(css(".carton .broken")) == ["11", "12"] and open_tab_of(tab) == "My canyon 10/12"
  expect not tab.is_visible("Copy link")

  tab.click("Done editing")
  drag(tab, (540, 800), (530, 840))
  drag(tab, (910, 730), (950, 710))
  tab.type("Tilt of A", "17")
  tab.type("Time between eggs", "75")
  tab.click("Edit the canyon")
  tab.click("Skip to the end")
  cells = tab.texts(css("tbody tr > *"))
  rows = cells.chunks(4)
  expect rows.filter(row => row[1] == "Delivered to the near nest").map(row => row[0])
    == ["5", "6", "11", "12"]
  expect rows.map(row => row[3].cut(' ').0.to_int() else 99).max() == 15

  saved = tab.stored(:local, "progress")
  for (field, text, reason) in [
    ("Limit, in g", "61", "The limit is 5 to 60 g."),
    ("Name", "", "A name has 1 to 30 characters."),
    ("Ropes", "0", "The rig has more ropes than that. Untie one first."),
    ("Trampolines", "1", "The rig has more trampolines than that. Remove one first."),
    ("Left", "600", "That would leave a trampoline outside the box. Move it first."),
    ("How far up the near nest is", "150", "A nest may rest on the rock, but can't be in it."),
  ] {
    before = tab.value(role(:field, field))
    set(tab, field, text)
    tab.focus("Done editing")
    expect messages(tab).first() == reason and tab.value(role(:field, field)) == before
  }

  put(tab, "corner 4", 1000, 150)
  expect messages(tab).first() == "The ground can't cross or touch itself."
  expect open_tab_of(tab) == "My canyon 12/12" and tab.is_visible("Copy link")
  expect tab.stored(:local, "progress") == saved
}

test "random clicking and typing in the editor breaks nothing" {
  set_time_limit(300s)
  tab = edit_copy_of("Three Farms")
  tab.set_frame_rate(2)
  tab.run_random_steps(40)
}
