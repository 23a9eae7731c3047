import test_tabs { BrowserTab, css, open_tab }
import ./helpers { bed_places, choose_level, messages, open_copy_of, open_tab_of, set }
import ./rules/design { Design }
import ./rules/levels { levels }
import ./rules/rig { Rig }

with test_tabs

fn edit_copy_of(name: Str) -> BrowserTab {
  tab = open_copy_of(name)
  tab.click("Edit the canyon")
  tab
}

fn limit_of(tab: BrowserTab) -> Text { tab.texts(css(".limit strong"))[0] }
fn is_replaying(tab: BrowserTab) -> Bool { tab.is_visible("Back to building") }

// Sends the dozen, and gives each different line of the log, but for the egg's number.
fn sent(tab: BrowserTab) -> List<Text> {
  tab.click("Skip to the end")
  var lines = List<Text>()
  for cells in tab.texts(css("tbody tr > *")).chunks(4) {
    line = cells[1..].join(" | ")
    if not lines.has(line) { lines.push(line) }
  }

  lines
}

test "a new limit clears the score and ends the replay, Undo brings it back, and a name keeps it" {
  set_time_limit(120s)
  tab = edit_copy_of("First Crossing")
  tab.click("Skip to the end")
  expect open_tab_of(tab) == "My canyon 12/12"
  set(tab, "Limit, in g", "12")
  expect open_tab_of(tab) == "My canyon" and not is_replaying(tab)
  tab.click("Skip to the end")
  expect open_tab_of(tab) == "My canyon 12/12"

  set(tab, "Limit, in g", "11")
  expect limit_of(tab) == "11 g" and sent(tab) == ["Cracked on trampoline A | A at rest | 12 g"]
  tab.click("Undo")
  expect limit_of(tab) == "12 g" and open_tab_of(tab) == "My canyon 12/12" and not is_replaying(tab)

  tab.click("Skip to the end")
  set(tab, "Name", "Brittle")
  expect open_tab_of(tab) == "Brittle 12/12" and is_replaying(tab)
  tab.click("Undo")
  expect open_tab_of(tab) == "My canyon 12/12" and is_replaying(tab)
  tab.click("Redo")
  tab.reload()
  expect limit_of(tab) == "12 g" and open_tab_of(tab) == "Brittle 12/12"
  choose_level(tab, "First Crossing")
  expect limit_of(tab) == "30 g" and open_tab_of(tab) == "First Crossing"
  expect not tab.is_visible("Edit the canyon")
}

fn state_of(tab: BrowserTab) -> Text { "{limit_of(tab)}, {bed_places(tab)}, {open_tab_of(tab)}" }

test "Undo and Redo take canyon and rig changes in one order, even after a visit to another" {
  set_time_limit(120s)
  tab = edit_copy_of("First Crossing")
  set(tab, "Limit, in g", "20")
  tab.click("Done editing")
  tab.press_in("Select B", "left")
  tab.click("Skip to the end")
  tab.click("Edit the canyon")
  set(tab, "Limit, in g", "25")
  tab.click("Skip to the end")
  tab.click("Start over")
  for name in ["The Toll", "My canyon"] { choose_level(tab, name) }

  // The score goes with the canyon, so the second has the one that a later rig earned.
  states = [
    "30 g, A 570 580 B 1000 500, My canyon",
    "20 g, A 570 580 B 1000 500, My canyon 12/12",
    "20 g, A 570 580 B 990 500, My canyon 12/12",
    "25 g, A 570 580 B 990 500, My canyon 12/12",
    "25 g, , My canyon 12/12",
  ]
  for state in reverse states[..4] {
    tab.click("Undo")
    expect state_of(tab) == state
  }

  expect tab.is_disabled("Undo")
  for state in states[1..] {
    tab.click("Redo")
    expect state_of(tab) == state
  }
}

test "after a reload, Undo reaches only the rigs that the canyon now allows, and none is damage" {
  set_time_limit(120s)
  tab = open_copy_of("First Crossing")
  tab.click("Remove B")
  tab.press_in("Select A", "up")
  tab.click("Edit the canyon")
  set(tab, "Trampolines", "1")
  is_undone = each(false, true)
  if is_undone { tab.click("Undo") }
  tab.reload()
  tab.click("Undo")
  expect bed_places(tab) == "A 570 580" and messages(tab) == []
  expect tab.is_disabled("Undo") == not is_undone
}

test "the shed and the box that were set are the ones that the player builds with" {
  set_time_limit(120s)
  tab = helpers.open_made(Design("Narrow", levels[0].canyon), Rig())
  tab.click("Edit the canyon")
  for (field, text) in [
    ("Trampolines", "2"), ("Ropes", "3"), ("Left", "901"), ("Right", "905"), ("Bottom", "333"),
    ("Top", "335"),
  ] {
    set(tab, field, text)
  }

  tab.click("Done editing")
  tab.click("Add a trampoline")
  expect bed_places(tab) == "A 905 334"
  expect tab.texts(css(".spares")) == ["In the shed: 1 trampoline and 3 ropes"]
}

test "a window follows another's edit of its canyon, and leaves every other canyon alone" {
  set_time_limit(120s)
  (first, second) = (edit_copy_of("First Crossing"), open_tab("/"))
  first.click("Skip to the end")
  second.click("Remove B")
  second.click("Edit the canyon")
  set(second, "Trampolines", "1")
  expect state_of(first) == "30 g, A 570 580, My canyon" and not is_replaying(first)

  second.click("Make a canyon")
  second.click("Edit the canyon")
  set(second, "Name", "Second")
  set(first, "Limit, in g", "50")
  set(second, "Limit, in g", "40")
  first.click("Undo")
  second.reload()
  expect state_of(second) == "40 g, A 570 580, Second" and messages(second) == []
  choose_level(second, "My canyon")
  expect state_of(second) == "30 g, A 570 580, My canyon"
}

test "a window that hasn't yet heard of an edit saves no rig, score or edit over it" {
  set_time_limit(120s)
  tab = edit_copy_of("First Crossing")
  saved = (tab.stored(:local, "progress") else "").replace(`"limit":30`, `"limit":11`)
  tab.store(:local, "progress", saved, is_heard: false)
  match each(0..3) {
    0 => tab.click("Skip to the end")
    1 => tab.click("Start over")
    else => set(tab, "Ropes", "1")
  }

  expect tab.stored(:local, "progress") == saved
  expect state_of(tab) == "11 g, A 570 580 B 1000 500, My canyon"
}

test "a canyon can still be made and edited when the browser has no room to save it" {
  set_time_limit(120s)
  tab = open_tab("/")
  tab.set_storage_full(true)
  tab.click("Make a canyon")
  tab.click("Edit the canyon")
  set(tab, "Limit, in g", "12")
  expect state_of(tab) == "12 g, A 530 680, My canyon"
}
