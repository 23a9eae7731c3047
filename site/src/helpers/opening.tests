// The ways to open the page for a test.
import json
import test_tabs { BrowserTab, open_blank_tab, open_tab }
import ../rules/added { Added }
import ../rules/design { Design }
import ../rules/levels { Level }
import ../rules/progress { Progress }
import ../rules/rig { Rig }
import ./panel { borrow_farmers_rig, choose_level }
import ./samples { four_and_eight }

pub fn open_level(name: Str) -> BrowserTab {
  tab = open_tab("/")
  choose_level(tab, name)
  tab
}

// Makes a copy of a canyon, with the farmer's rig.
pub fn open_copy_of(name: Str) -> BrowserTab {
  tab = open_level(name)
  borrow_farmers_rig(tab)
  tab.click("Make a canyon")
  tab
}

// The same, with the editor open.
pub fn edit_copy_of(name: Str) -> BrowserTab {
  tab = open_copy_of(name)
  tab.click("Edit the canyon")
  tab
}

pub fn open_with_save(saved: Str) -> BrowserTab {
  tab = open_blank_tab()
  tab.store(:local, "progress", saved)
  tab.visit("/")
  tab
}

// Opens a canyon as if this rig had been built there on an earlier visit.
pub fn open_with_rig(level: Level, built: Rig) -> BrowserTab {
  var saved = Progress { open: level.id }
  saved.rigs[level.id] = built
  open_with_save(json.encode(saved))
}

// Opens a canyon as if it had been made on an earlier visit, and this rig built there.
pub fn open_made(design: Design, built: Rig) -> BrowserTab {
  var saved = Progress { open: "added-1" }
  _ = saved.add("added-1", Added { design }, built)
  open_with_save(json.encode(saved))
}

// Opens the four-and-eight canyon as a made one, and wins it.
pub fn won_four_and_eight() -> BrowserTab {
  sent = four_and_eight()
  tab = open_made(Design { ..sent.design, name: "My canyon" }, sent.rig)
  expect not tab.is_visible("Copy link")
  tab.click("Skip to the end")
  tab
}
