// Editing a made canyon in one window, while its rig is built in another.
import random
import test_tabs { BrowserTab, css, open_tab, role }
import ./helpers/opening { open_copy_of }
import ./helpers/panel { choose_level, messages, open_tab_of, set }
import ./helpers/picture { bed_places, drag, hold }
import ./rules/design { Design }
import ./rules/progress { read_save }
import ./rules/rig { bed_name }

with test_tabs

const newer_rig = "A 570 580 B 1300 700"

const outside = "Another window's newer rig has a trampoline outside that box."

fn right_edge(tab: BrowserTab) -> Text { tab.value(role(:field, "Right")) }

fn expect_newer_rig_is_kept(first: BrowserTab, second: BrowserTab) {
  expect bed_places(second) == newer_rig
  for tab in [first, second] {
    tab.reload()
    expect bed_places(tab) == newer_rig
  }
}

test "a box that would shut out another window's rig is refused, whether it's typed or dragged" {
  set_time_limit(120s)
  (first, second) = (open_copy_of("First Crossing"), open_tab("/"))
  drag(second, (1000, 500), (1300, 700))
  first.click("Edit the canyon")
  if each(true, false) {
    set(first, "Right", "1100")
  } else {
    hold(first, (1440, 800), (1100, 800))
    expect right_edge(first) == "1440"
    first.pointer_up()
  }

  expect messages(first) == [outside] and right_edge(first) == "1440" and first.is_disabled("Undo")
  expect_newer_rig_is_kept(first, second)
}

test "a new name, and undoing it, leave another window's rig as the saved one" {
  set_time_limit(120s)
  (first, second) = (open_copy_of("First Crossing"), open_tab("/"))
  drag(first, (1000, 500), (900, 500))
  drag(second, (1000, 500), (1300, 700))
  first.click("Edit the canyon")
  set(first, "Name", "Gulch")
  expect open_tab_of(first) == "Gulch" and open_tab_of(second) == "Gulch"
  expect bed_places(second) == newer_rig

  first.click("Undo")
  expect open_tab_of(first) == "My canyon" and open_tab_of(second) == "My canyon"
  expect_newer_rig_is_kept(first, second)
}

test "an Undo or a Redo that would shut out another window's rig is refused, and keeps its step" {
  set_time_limit(120s)
  (button, edges) = each(("Undo", ["1100", "1440"]), ("Redo", ["1440", "1100"]))
  first = open_copy_of("First Crossing")
  first.click("Edit the canyon")
  for edge in edges { set(first, "Right", edge) }
  if button == "Redo" { first.click("Undo") }

  second = open_tab("/")
  drag(second, (1000, 500), (1300, 700))
  first.click(button)
  expect messages(first) == [outside] and right_edge(first) == "1440"
  expect bed_places(second) == newer_rig

  drag(second, (1300, 700), (1050, 700))
  first.click(button)
  expect right_edge(first) == "1100" and bed_places(second) == "A 570 580 B 1050 700"
}

test "an edit is refused for a newer rig that its window hasn't yet heard of, and costs nothing" {
  set_time_limit(120s)
  tab = open_copy_of("First Crossing")
  tab.click("Edit the canyon")
  tab.click("Skip to the end")
  saved = (tab.stored(:local, "progress") else "").replace(`"x":1000`, `"x":1300`)
  tab.store(:local, "progress", saved, is_heard: false)
  is_typed = each(true, false)
  if is_typed { set(tab, "Right", "1100") } else { drag(tab, (1440, 800), (1100, 800)) }
  expect messages(tab) == [outside] and right_edge(tab) == "1440"
  expect tab.stored(:local, "progress") == saved and tab.is_disabled("Undo")

  // A press on the picture always ends the replay.
  expect tab.is_visible("Back to building") == is_typed
}

test "a smaller shed is refused if another window's rig needs what would go" {
  set_time_limit(120s)
  (first, second) = (open_copy_of("First Crossing"), open_tab("/"))
  first.click("Edit the canyon")
  set(first, "Ropes", "1")
  second.click("Add a trampoline")
  second.type("Rope of A", "To B")
  for (field, fewer, parts) in [("Trampolines", "2", "trampolines"), ("Ropes", "0", "ropes")] {
    set(first, field, fewer)
    expect messages(first)[0] == "Another window's newer rig has more {parts} than that."
  }

  expect second.texts(css(".spares")) == ["In the shed: 0 trampolines and 0 ropes"]
}

test "a canyon's edits can't be undone after a visit, once another window has saved a newer rig" {
  set_time_limit(120s)
  (first, second) = (open_copy_of("First Crossing"), open_tab("/"))
  first.click("Edit the canyon")
  set(first, "Limit, in g", "20")
  choose_level(first, "The Toll")
  drag(second, (1000, 500), (1300, 700))
  choose_level(first, "My canyon")
  expect bed_places(first) == newer_rig
  first.click("Undo")
  expect bed_places(first) == "A 570 580 B 1000 500" and first.is_visible("20 g")
  expect first.is_disabled("Undo")
}

test "a key that changes the rig during a drag of the box, or the other way round, loses neither" {
  set_time_limit(120s)
  tab = open_copy_of("First Crossing")
  tab.click("Edit the canyon")
  hold(tab, (1000, 500), (900, 500))
  set(tab, "Right", "950")
  tab.pointer_up()
  expect saved_in(tab).0.zone.right == 950 and saved_in(tab).1 == "A 570 580 B 900 500"

  hold(tab, (950, 800), (1200, 800))
  tab.press_in("Start over", "enter")
  tab.pointer_up()
  expect saved_in(tab).0.zone.right == 1200 and saved_in(tab).1 == ""
}

type Step = build | rename | limit | box | shed | undo | redo

fn take_step(tab: BrowserTab, step: Step, number: Int) {
  if tab.is_visible("Edit the canyon") { tab.click("Edit the canyon") }
  match step {
    :build => {
      tab.click("Done editing")
      if number % 2 == 0 and tab.is_enabled("Add a trampoline") {
        tab.click("Add a trampoline")
      } else {
        tab.press_in("Select B", "right")
      }
    }
    :rename => set(tab, "Name", "Gulch {number}")
    :limit => set(tab, "Limit, in g", "{20 + number}")
    :box => set(tab, "Right", "{1000 + 10 * number}")
    :shed => set(tab, "Trampolines", "{2 + number % 3}")
    :undo => tab.press_in("Done editing", "ctrl+z")
    :redo => tab.press_in("Done editing", "ctrl+shift+z")
  }
}

// What a reload would open: the canyon, and its beds as `bed_places` gives them.
fn saved_in(tab: BrowserTab) -> (Design, Text) {
  reading = read_save(tab.stored(:local, "progress") else "") else panic("there's a save")
  expect not reading.has_dropped
  (id, save) = (reading.kept.open, reading.kept)
  beds = save.rigs[id].beds
  places = List.filled_by(beds.size, index => "{bed_name(index)} {beds[index].x} {beds[index].y}")
  (save.canyons[id].design, places.join(" "))
}

test "whatever is done in two windows, the saved rig is the one that was built last" {
  set_time_limit(300s)
  var chance = random.new(each(0..4)), steps = Step.all[..] + Step.all + [:build; 4] + [:undo; 2]
  chance.shuffle(edit steps)
  tabs = [open_copy_of("First Crossing"), open_tab("/")]
  var newest = bed_places(tabs[0])
  for step in steps {
    tab = tabs[chance.below(2)]
    (canyon, shown) = (saved_in(tab).0, bed_places(tab))
    take_step(tab, step, chance.below(10))
    if saved_in(tab).0 == canyon and bed_places(tab) != shown { newest = bed_places(tab) }
    expect saved_in(tab).1 == newest
  }
}
