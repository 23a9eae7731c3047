// Two windows that share one save, as they build, edit, and add and delete canyons.
import random
import test_tabs { BrowserTab, css, open_tab, role }
import ./helpers/opening { edit_copy_of, open_copy_of, won_four_and_eight }
import ./helpers/panel {
  borrow_farmers_rig, choose_level, delete_canyon, is_replaying, messages, open_tab_of, partly_read,
  saved_in, set, state_of, tabs_of, tally,
}
import ./helpers/picture { bed_places, drag, hold }
import ./helpers/samples { address_of, four_and_eight }

with test_tabs

test "two tabs keep each other's canyons, and in the same canyon the later change is saved" {
  (first, second) = (open_tab("/"), open_tab("/"))
  first.type("Replay position", "200")
  counts = tally(first)

  // None of this may disturb the first tab's replay, or the limit beside it.
  second.click("Remove A")
  choose_level(second, "The Needle")
  second.click("Add a trampoline")
  expect tally(first) == counts and first.is_visible("30 g") and bed_places(first) == "A 530 680"

  first.click("Add a trampoline")
  second.reload()
  expect bed_places(second) == "A 560 600"
  choose_level(second, "First Crossing")
  expect bed_places(second) == "A 530 680 B 810 600"
}

test "a rig that a stale tab has saved over can be brought back" {
  (stale, fresh) = (open_tab("/"), open_tab("/"))
  fresh.click("Add a trampoline")
  stale.press_in("Select A", "right")
  fresh.reload()
  expect bed_places(fresh) == "A 540 680" and not fresh.is_disabled("Undo")
  fresh.click("Undo")
  expect bed_places(fresh) == "A 530 680 B 810 600"
}

type RigStep = add | nudge | remove | farmer | start_over | undo | redo | wander | reload

fn take_rig_step(tab: BrowserTab, step: RigStep) {
  match step {
    :add => if not tab.is_disabled("Add a trampoline") { tab.click("Add a trampoline") }
    :nudge => if tab.is_visible("Select A") { tab.press_in("Select A", "up") }
    :remove => if tab.is_visible("Remove A") { tab.click("Remove A") }
    :farmer => {
      borrow_farmers_rig(tab)
      tab.click("Ask the farmer")
    }
    :start_over => tab.click("Start over")
    :undo => tab.press("ctrl+z")
    :redo => tab.press("ctrl+shift+z")
    :wander => for name in ["The Needle", "First Crossing"] { choose_level(tab, name) }
    :reload => tab.reload()
  }
}

test "whatever is done in two tabs, Undo can reach every rig that was on show" {
  set_time_limit(300s)
  var chance = random.new(each(0..3)), steps = RigStep.all[..] + RigStep.all
  chance.shuffle(edit steps)
  tabs = [open_tab("/"), open_tab("/")]
  var lost = Set.of([bed_places(tabs[0])])
  for step in steps {
    tab = tabs[chance.below(2)]
    take_rig_step(tab, step)
    lost.add(bed_places(tab))
  }

  later = open_tab("/")
  loop {
    _ = lost.swap_remove(bed_places(later))
    if later.is_disabled("Undo") { break }
    later.click("Undo")
  }

  expect lost == Set<Text>()
}

test "a window follows another's edit of its canyon, and leaves every other canyon alone" {
  set_time_limit(120s)
  (first, second) = (edit_copy_of("First Crossing"), open_tab("/"))
  first.click("Skip to the end")
  second.click("Remove B")
  second.click("Edit the canyon")
  set(second, "Trampolines", "1")
  expect state_of(first) == "30 g, A 570 580, My canyon" and not is_replaying(first)

  second.click("Make a canyon")
  second.click("Edit the canyon")
  set(second, "Name", "Second")
  set(first, "Limit, in g", "50")
  set(second, "Limit, in g", "40")
  first.click("Undo")
  second.reload()
  expect state_of(second) == "40 g, A 570 580, Second" and messages(second) == []
  choose_level(second, "My canyon")
  expect state_of(second) == "30 g, A 570 580, My canyon"
}

test "a window that hasn't yet heard of an edit saves no rig, score or edit over it" {
  set_time_limit(120s)
  tab = edit_copy_of("First Crossing")
  saved = (tab.stored(:local, "progress") else "").replace(`"limit":30`, `"limit":11`)
  tab.store(:local, "progress", saved, is_heard: false)
  match each(0..3) {
    0 => tab.click("Skip to the end")
    1 => tab.click("Start over")
    else => set(tab, "Ropes", "1")
  }

  expect tab.stored(:local, "progress") == saved
  expect state_of(tab) == "11 g, A 570 580 B 1000 500, My canyon"
}

const newer_rig = "A 570 580 B 1300 700"

const outside = "Another window's newer rig has a trampoline outside that box."

fn right_edge(tab: BrowserTab) -> Text { tab.value(role(:field, "Right")) }

fn expect_newer_rig_is_kept(first: BrowserTab, second: BrowserTab) {
  expect bed_places(second) == newer_rig
  for tab in [first, second] {
    tab.reload()
    expect bed_places(tab) == newer_rig
  }
}

test "a box that would shut out another window's rig is refused, whether it's typed or dragged" {
  set_time_limit(120s)
  (first, second) = (open_copy_of("First Crossing"), open_tab("/"))
  drag(second, (1000, 500), (1300, 700))
  first.click("Edit the canyon")
  if each(true, false) {
    set(first, "Right", "1100")
  } else {
    hold(first, (1440, 800), (1100, 800))
    expect right_edge(first) == "1440"
    first.pointer_up()
  }

  expect messages(first) == [outside] and right_edge(first) == "1440" and first.is_disabled("Undo")
  expect_newer_rig_is_kept(first, second)
}

test "a new name, and undoing it, leave another window's rig as the saved one" {
  set_time_limit(120s)
  (first, second) = (open_copy_of("First Crossing"), open_tab("/"))
  drag(first, (1000, 500), (900, 500))
  drag(second, (1000, 500), (1300, 700))
  first.click("Edit the canyon")
  set(first, "Name", "Gulch")
  expect open_tab_of(first) == "Gulch" and open_tab_of(second) == "Gulch"
  expect bed_places(second) == newer_rig

  first.click("Undo")
  expect open_tab_of(first) == "My canyon" and open_tab_of(second) == "My canyon"
  expect_newer_rig_is_kept(first, second)
}

test "an Undo or a Redo that would shut out another window's rig is refused, and keeps its step" {
  set_time_limit(120s)
  (button, edges) = each(("Undo", ["1100", "1440"]), ("Redo", ["1440", "1100"]))
  first = open_copy_of("First Crossing")
  first.click("Edit the canyon")
  for edge in edges { set(first, "Right", edge) }
  if button == "Redo" { first.click("Undo") }

  second = open_tab("/")
  drag(second, (1000, 500), (1300, 700))
  first.click(button)
  expect messages(first) == [outside] and right_edge(first) == "1440"
  expect bed_places(second) == newer_rig

  drag(second, (1300, 700), (1050, 700))
  first.click(button)
  expect right_edge(first) == "1100" and bed_places(second) == "A 570 580 B 1050 700"
}

test "an edit is refused for a newer rig that its window hasn't yet heard of, and costs nothing" {
  set_time_limit(120s)
  tab = open_copy_of("First Crossing")
  tab.click("Edit the canyon")
  tab.click("Skip to the end")
  saved = (tab.stored(:local, "progress") else "").replace(`"x":1000`, `"x":1300`)
  tab.store(:local, "progress", saved, is_heard: false)
  is_typed = each(true, false)
  if is_typed { set(tab, "Right", "1100") } else { drag(tab, (1440, 800), (1100, 800)) }
  expect messages(tab) == [outside] and right_edge(tab) == "1440"
  expect tab.stored(:local, "progress") == saved and tab.is_disabled("Undo")

  // A press on the picture always ends the replay.
  expect tab.is_visible("Back to building") == is_typed
}

test "a smaller shed is refused if another window's rig needs what would go" {
  set_time_limit(120s)
  (first, second) = (open_copy_of("First Crossing"), open_tab("/"))
  first.click("Edit the canyon")
  set(first, "Ropes", "1")
  second.click("Add a trampoline")
  second.type("Rope of A", "To B")
  for (field, fewer, parts) in [("Trampolines", "2", "trampolines"), ("Ropes", "0", "ropes")] {
    set(first, field, fewer)
    expect messages(first)[0] == "Another window's newer rig has more {parts} than that."
  }

  expect second.texts(css(".spares")) == ["In the shed: 0 trampolines and 0 ropes"]
}

test "a canyon's edits can't be undone after a visit, once another window has saved a newer rig" {
  set_time_limit(120s)
  (first, second) = (open_copy_of("First Crossing"), open_tab("/"))
  first.click("Edit the canyon")
  set(first, "Limit, in g", "20")
  choose_level(first, "The Toll")
  drag(second, (1000, 500), (1300, 700))
  choose_level(first, "My canyon")
  expect bed_places(first) == newer_rig
  first.click("Undo")
  expect bed_places(first) == "A 570 580 B 1000 500" and first.is_visible("20 g")
  expect first.is_disabled("Undo")
}

type EditStep = build | rename | limit | box | shed | undo | redo

fn take_edit_step(tab: BrowserTab, step: EditStep, number: Int) {
  if tab.is_visible("Edit the canyon") { tab.click("Edit the canyon") }
  match step {
    :build => {
      tab.click("Done editing")
      if number % 2 == 0 and tab.is_enabled("Add a trampoline") {
        tab.click("Add a trampoline")
      } else {
        tab.press_in("Select B", "right")
      }
    }
    :rename => set(tab, "Name", "Gulch {number}")
    :limit => set(tab, "Limit, in g", "{20 + number}")
    :box => set(tab, "Right", "{1000 + 10 * number}")
    :shed => set(tab, "Trampolines", "{2 + number % 3}")
    :undo => tab.press_in("Done editing", "ctrl+z")
    :redo => tab.press_in("Done editing", "ctrl+shift+z")
  }
}

test "whatever is done in two windows, the saved rig is the one that was built last" {
  set_time_limit(300s)
  var chance = random.new(each(0..4))
  var steps = EditStep.all[..] + EditStep.all + [:build; 4] + [:undo; 2]
  chance.shuffle(edit steps)
  tabs = [open_copy_of("First Crossing"), open_tab("/")]
  var newest = bed_places(tabs[0])
  for step in steps {
    tab = tabs[chance.below(2)]
    (canyon, shown) = (saved_in(tab).0, bed_places(tab))
    take_edit_step(tab, step, chance.below(10))
    if saved_in(tab).0 == canyon and bed_places(tab) != shown { newest = bed_places(tab) }
    expect saved_in(tab).1 == newest
  }
}

test "two windows make and delete canyons without touching each other's" {
  set_time_limit(120s)
  (first, second) = (open_copy_of("The Needle"), open_tab("/"))
  choose_level(second, "Thin Shells")
  second.click("Make a canyon")
  first.click("Skip to the end")
  second.click("Add a trampoline")
  expect tabs_of(second)[7..] == ["My canyon 12/12", "My canyon"]

  // The second window's canyon moves up a place, and is still the one that it's building in.
  delete_canyon(first)
  second.click("Add a trampoline")
  first.reload()
  choose_level(first, "My canyon")
  expect first.is_visible("9 g") and bed_places(first) == "A 560 410 B 810 410"

  delete_canyon(first)
  expect messages(second) == ["“My canyon” was deleted in another window."]
  expect tabs_of(second).size == 7 and bed_places(second) == "A 530 680"
}

test "a window that hasn't yet heard of a deletion doesn't bring any of the canyon back" {
  set_time_limit(120s)
  tab = open_copy_of("The Needle")
  tab.store(:local, "progress", "\{}", is_heard: false)
  tab.click(each("Remove A", "Skip to the end"))
  expect tab.stored(:local, "progress")?.contains("added") == false and tabs_of(tab).size == 7
}

test "a link doesn't hide that the save was damaged, or disturb another window" {
  set_time_limit(120s)
  (first, name) = (won_four_and_eight(), four_and_eight().design.name)
  saved = (first.stored(:local, "progress") else "").replace(`"best":{`, `"best":{"toll":99,`)
  first.store(:local, "progress", saved)
  second = open_tab(address_of(four_and_eight()))
  expect messages(second) == [partly_read]
  expect tabs_of(first)[7..] == ["My canyon 12/12", name] and open_tab_of(second) == name
  expect first.is_visible("Copy link") and bed_places(first) == "A 530 840 B 950 710"
}
