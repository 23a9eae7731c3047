import json
import test_tabs { BrowserTab, css, open_tab }
import ./helpers/opening { open_level, open_with_save }
import ./helpers/panel { borrow_farmers_rig, choose_level, messages, partly_read, tally }
import ./helpers/picture { bed_places, drag }
import ./rules/rig { rig_of }

with test_tabs

fn scores(tab: BrowserTab) -> List<Text> { tab.texts(css("[role=tab] .badge")) }

test "a win is kept through a worse try and a reload, and so is each canyon's rig" {
  tab = open_tab("/")
  drag(tab, (530, 680), (570, 580))
  tab.type("Tilt of A", "36")
  drag(tab, (990, 500), (990, 500))
  expect scores(tab).is_empty()
  tab.click("Skip to the end")
  expect tab.texts(css(".verdict :is(h2, p)")) == ["A perfect dozen!", "12 delivered."]

  tab.click("Next canyon")
  tab.click("Add a trampoline")
  tab.reload()
  expect tab.is_visible("18 g") and bed_places(tab) == "A 560 600"

  choose_level(tab, "First Crossing")
  expect bed_places(tab) == "A 570 580 B 990 500"
  tab.click("Remove B")
  tab.click("Skip to the end")
  expect tab.texts(css(".verdict p")) == ["0 delivered, 12 broken."]
  expect scores(tab) == ["12/12"]

  tab.click("Undo")
  tab.reload()
  expect bed_places(tab) == "A 570 580 B 990 500"
}

test "the farmer's rig works, earns no score, and can be undone" {
  tab = open_level("Three Farms")
  tab.click("Add a trampoline")
  borrow_farmers_rig(tab)
  tab.click("Skip to the end")
  expect tally(tab) == "0 waiting, 0 flying, 12 delivered, 0 broken"
  expect scores(tab).is_empty() and not tab.is_visible("Next canyon")
  tab.click("Undo")
  expect bed_places(tab) == "A 560 700"
}

test "a saved rig that the canyon doesn't allow is ignored" {
  tab = open_tab("/")
  for (x, shown) in [(900, "A 900 500"), (99_999, "A 530 680")] {
    saved = `{"rigs":{"first-crossing":{"interval":80,"beds":[{"y":500,"x":` + "{x}" + `}]}}}`
    tab.store(:local, "progress", saved)
    tab.reload()
    expect bed_places(tab) == shown
  }
}

test "a rig that was replaced can be brought back after another canyon, or after a reload" {
  set_time_limit(120s)
  tab = open_tab("/")
  tab.click("Add a trampoline")
  if each(true, false) {
    borrow_farmers_rig(tab)
    tab.click("Skip to the end")
    tab.click("Next canyon")
    choose_level(tab, "First Crossing")
  } else {
    tab.click("Start over")
    tab.reload()
  }

  expect not tab.is_disabled("Undo")
  tab.click("Undo")
  expect bed_places(tab) == "A 530 680 B 810 600"
}

test "Undo skips a saved draft that the canyon doesn't allow" {
  tab = open_tab("/")
  (allowed, refused) = (rig_of([(900, 500, 0)]), rig_of([(99_999, 500, 0)]))
  saved = `{"drafts":{"first-crossing":` + json.encode([allowed, refused]) + `}}`
  tab.store(:local, "progress", saved)
  tab.reload()
  tab.click("Undo")
  expect bed_places(tab) == "A 900 500" and tab.is_disabled("Undo")
}

const not_read = "Your saved game couldn't be read."

test "a rig that can't be read is dropped by itself, and the rest outlasts a change and a reload" {
  set_time_limit(120s)
  tab = open_with_save("""
    \{"rigs": \{
      "first-crossing": \{"interval": 80, "beds": [\{"x": 900, "y": 500, "tilt": 0}]},
      "needle": \{"interval": 80, "beds": [\{"x": 500, "y": 850, "tilt": 99}]}},
    "best": \{"first-crossing": 12, "needle": 7}}
    """)
  expect bed_places(tab) == "A 900 500" and scores(tab) == ["12/12", "7/12"]
  expect messages(tab) == [partly_read]
  choose_level(tab, "The Needle")
  expect bed_places(tab) == ""

  tab.click("Add a trampoline")
  tab.reload()
  expect bed_places(tab) == "A 560 600" and messages(tab).is_empty()
  choose_level(tab, "First Crossing")
  expect bed_places(tab) == "A 900 500" and scores(tab) == ["12/12", "7/12"]
}

test "a score that isn't allowed is dropped by itself, and the page says so once" {
  tab = open_with_save(`{"best": {"first-crossing": 99, "needle": "x", "toll": 5}}`)
  for times_said in [1, 0] {
    expect scores(tab) == ["5/12"] and tab.has_text(css("[role=tab]", showing: "The Toll"), "5/12")
    expect messages(tab) == List<Text>.filled(times_said, partly_read)
    tab.reload()
  }
}

test "a save that can't be read at all starts the game afresh, and the page says so once" {
  tab = open_with_save(`{"rigs":`)
  expect messages(tab) == [not_read]
  expect bed_places(tab) == "A 530 680" and scores(tab).is_empty()
  tab.reload()
  expect messages(tab).is_empty() and tab.stored(:local, "progress.unread") == `{"rigs":`
}

test "a first visit gets no message, and nor does a sound save, old or new" {
  set_time_limit(120s)
  tab = open_tab("/")
  expect messages(tab).is_empty() and tab.stored(:local, "progress") is none
  tab.click("Add a trampoline")
  tab.click("Skip to the end")
  tab.reload()
  expect messages(tab).is_empty() and bed_places(tab) == "A 530 680 B 810 600"

  // This is from before drafts were saved.
  tab.store(:local, "progress", `{"open":"needle","rigs":{},"best":{"needle":12}}`)
  tab.reload()
  expect messages(tab).is_empty() and tab.is_visible("18 g") and scores(tab) == ["12/12"]
}

test "a tab that's already open saves over damage without losing the rest" {
  set_time_limit(120s)
  tab = open_tab("/")
  saved = `{"best":{"first-crossing":99,"toll":5},"drafts":{"first-crossing":[7,RIG]}}`
  tab.store(
    :local,
    "progress",
    saved.replace("RIG", json.encode(rig_of([(900, 500, 0)]))),
    is_heard: each(true, false),
  )
  tab.click("Add a trampoline")
  expect scores(tab) == ["5/12"]
  tab.reload()
  for _ in 0..2 { tab.click("Undo") }
  expect bed_places(tab) == "A 900 500" and scores(tab) == ["5/12"]
}

test "a save from before players could make canyons opens whole, with no message" {
  set_time_limit(120s)
  saved = `{"open":"toll","rigs":{"toll":{"beds":[{"x":450,"y":850,"tilt":15,"partner":1},`
    + `{"x":1110,"y":660,"tilt":-4,"partner":0}],"interval":160}},`
    + `"drafts":{"toll":[{"beds":[{"x":560,"y":710,"tilt":0}],"interval":80}]},`
    + `"best":{"needle":7,"toll":12}}`
  tab = open_with_save(saved)
  expect messages(tab).is_empty() and scores(tab) == ["7/12", "12/12"]
  expect bed_places(tab) == "A 450 850 B 1110 660" and tab.stored(:local, "progress") == saved
  tab.click("Undo")
  expect bed_places(tab) == "A 560 710"
}
