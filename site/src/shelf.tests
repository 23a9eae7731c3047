import test_tabs { BrowserTab, css }
import ./helpers/opening { open_copy_of, open_with_save }
import ./helpers/panel {
  borrow_farmers_rig, choose_level, delete_canyon, messages, open_tab_of, partly_read, tabs_of,
}
import ./helpers/picture { bed_places }
import ./helpers/samples { twenty_canyons }

with test_tabs

test "a made canyon is a copy with the same rig, no score and no farmer, and outlasts a reload" {
  set_time_limit(120s)
  tab = open_with_save(`{"open":"needle","best":{"needle":7}}`)
  borrow_farmers_rig(tab)
  expect tab.is_visible("Ask the farmer") and not tab.is_visible("Delete the canyon")
  tab.click("Make a canyon")
  expect tabs_of(tab).size == 8 and open_tab_of(tab) == "My canyon"
  expect tab.is_visible("18 g") and bed_places(tab) == "A 500 850 B 890 650 C 1410 780"
  expect not tab.is_visible("Ask the farmer") and tab.is_disabled("Undo")

  tab.click("Skip to the end")
  expect tab.texts(css(".verdict p")) == ["12 delivered."] and not tab.is_visible("Next canyon")
  tab.click("Remove C")
  tab.reload()
  expect open_tab_of(tab) == "My canyon 12/12" and bed_places(tab) == "A 500 850 B 890 650"
  choose_level(tab, "The Needle")
  expect open_tab_of(tab) == "The Needle 7/12" and bed_places(tab).ends_with("C 1410 780")
}

test "deleting asks first, and leaves nothing of the canyon in the save" {
  set_time_limit(120s)
  tab = open_copy_of("The Toll")
  tab.click("Skip to the end")
  tab.click("Remove A")
  tab.click("Delete the canyon")
  tab.click("Cancel")
  expect open_tab_of(tab) == "My canyon 12/12"

  delete_canyon(tab)
  expect tabs_of(tab).size == 7 and open_tab_of(tab) == "First Crossing" and messages(tab) == []
  expect tab.stored(:local, "progress")?.contains("added") == false
}

fn is_in_window(tab: BrowserTab, target: Str) -> Bool {
  box = tab.bounding_box(target)
  box.x >= 0.0 and box.x + box.width <= 320.5
}

test "a twenty-first canyon is refused, and each of the 27 tabs can be reached on a narrow phone" {
  set_time_limit(300s)
  tab = open_with_save(twenty_canyons())
  tab.resize(320, 568)
  tab.click("Make a canyon")
  expect messages(tab) == ["You have 20 canyons. Delete one first."]
  expect tab.stored(:local, "progress") == twenty_canyons()

  selected = css("[role=tab][aria-selected=true]")
  tab.focus(selected)
  for name in tabs_of(tab)[1..] {
    tab.press("right")
    expect open_tab_of(tab) == name and is_in_window(tab, selected)
  }

  delete_canyon(tab)
  tab.click("Make a canyon")
  expect tabs_of(tab)[25..] == ["Canyon 19 8/12", "My canyon"] and is_in_window(tab, selected)
  tab.reload()
  expect is_in_window(tab, selected) and not tab.overflows_horizontally(css("html"))
}

test "one damaged canyon in twenty is dropped by itself, and the page says so once" {
  set_time_limit(300s)
  tab = open_with_save(twenty_canyons().replace(`"Canyon 7","limit":30`, `"Canyon 7","limit":99`))
  expect messages(tab) == [partly_read]
  tab.reload()
  expect messages(tab) == [] and tabs_of(tab).size == 26
  for number in 1..=20 {
    if number == 7 { continue }
    choose_level(tab, "Canyon {number}")
    expect open_tab_of(tab) == "Canyon {number} {number % 12 + 1}/12"
    expect bed_places(tab) == "A {500 + number} 500"
  }
}

test "damage to the canyon that's open is still reported, at the next reload" {
  set_time_limit(120s)
  tab = open_copy_of("First Crossing")
  tab.store(:local, "progress", tab.stored(:local, "progress")?.replace(`"limit":30`, `"limit":99`))
  tab.reload()
  expect messages(tab) == [partly_read]
}
