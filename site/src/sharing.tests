import test_tabs { css, open_blank_tab, open_tab }
import ./helpers/opening { open_copy_of, open_with_save, won_four_and_eight }
import ./helpers/panel {
  borrow_farmers_rig, choose_level, delete_canyon, messages, open_tab_of, set, tabs_of,
}
import ./helpers/picture { bed_places }
import ./helpers/samples { address_of, four_and_eight, twenty_canyons }
import ./helpers/words { Reader, texts_with }
import ./picture/lettering { Lettering }

with test_tabs

const name = "<b>Żółw</b> & 🥚"
const no_canyon = "That link isn't a canyon that can be won."

test "a link opens the canyon in another browser, where the sender's rig is the farmer's"
    with Lettering = Reader {} {
  set_time_limit(300s)
  sender = won_four_and_eight()
  sender.click("Edit the canyon")
  set(sender, "Name", name)
  sender.click("Copy link")
  copied = sender.copied() else panic("the link is copied")
  expect copied.size < 2000
    and copied.starts_with("http")
    and copied.ends_with(address_of(four_and_eight()))
  sender.close()

  tab = open_blank_tab(browser: "friend")
  tab.store(:local, "progress", `{"best":{"needle":7}}`)
  tab.visit("/#{copied.cut('#').1 else ""}")
  expect tabs_of(tab)[7..] == [name]
    and open_tab_of(tab) == name
    and tabs_of(tab)[1] == "The Needle 7/12"
  expect texts_with(" of ") == ["0 of 4", "0 of 8"]
    and bed_places(tab) == ""
    and messages(tab) == []
  expect not tab.is_visible("Edit the canyon") and tab.is_disabled("Undo")

  borrow_farmers_rig(tab)
  tab.click("Skip to the end")
  expect bed_places(tab) == "A 530 840 B 950 710" and open_tab_of(tab) == name
  expect tab.texts(css(".verdict p")) == ["12 delivered by the farmer's rig. Now find your own."]
  expect not tab.is_visible("Copy link")

  // The second has another name and another rig that wins, and lists its nests the other way round.
  tab.press_in("Select A", "up")
  var other = four_and_eight()
  other.design.name = "Again"
  other.design.nests.reverse()
  other.rig.mount(1600, 1000, 85)
  for parcel in [four_and_eight(), other] {
    choose_level(tab, "The Toll")
    tab.visit(address_of(parcel))
    expect tabs_of(tab)[7..] == [name] and open_tab_of(tab) == name and messages(tab) == []
    expect bed_places(tab) == "A 530 850 B 950 710"
  }

  delete_canyon(tab)
  tab.reload()
  expect tabs_of(tab).size == 7 and messages(tab) == []
}

test "a canyon that differs at all is another tab, and a received one's copy can be edited" {
  set_time_limit(120s)
  tab = open_tab(address_of(four_and_eight()))
  tab.click("Make a canyon")
  tab.click("Edit the canyon")
  set(tab, "Limit, in g", "15")

  // This is now the same as the copy, which wasn't received.
  var stricter = four_and_eight()
  stricter.design.limit = 15
  tab.visit(address_of(stricter))
  expect tabs_of(tab)[7..] == [name, "My canyon", name] and tab.is_visible("15 g")
  expect not tab.is_visible("Edit the canyon") and not tab.is_visible("Done editing")
  tab.visit(address_of(four_and_eight()))
  expect tabs_of(tab).size == 10 and tab.is_visible("35 g")
}

test "a link brings its speckled egg, and another speckled egg or none makes another canyon" {
  set_time_limit(300s)
  sender = open_copy_of("Half and Half")
  sender.click("Edit the canyon")
  tab = open_blank_tab(browser: "friend")
  for (choice, speckled, tabs) in [("2", "2", 8), ("6", "6", 9), ("None", "", 10), ("2", "2", 10)] {
    sender.type(css(".editor select"), choice)
    sender.click("Skip to the end")
    sender.click("Copy link")
    tab.visit("/#{sender.copied()?.cut('#').1 else ""}")
    expect tab.texts(css(".carton .speckled")).join(" ") == speckled and tabs_of(tab).size == tabs
  }
}

test "a link that's damaged or can't be won changes nothing, and the page says so" {
  set_time_limit(300s)
  var brittle = four_and_eight(), greedy = four_and_eight(), huge = four_and_eight()
  brittle.design.limit = 14
  greedy.design.nests[1].wants = 9
  huge.design.corners[0] = (Int.max_value(), Int.min_value())
  whole = address_of(four_and_eight())
  var addresses = [brittle, greedy, huge].map(parcel => address_of(parcel))
  for size in [2, 3, 200, whole.size - 1] { addresses.push(whole[..size]) }
  for other in ["A", "%", "#", "?", "ż"] { addresses.push("{whole[..99]}{other}{whole[100..]}") }

  saved = `{"open":"needle","best":{"needle":7}}`
  tab = open_with_save(saved)
  for address in addresses {
    tab.visit(address)
    expect messages(tab) == [no_canyon] and tab.stored(:local, "progress") == saved
    expect tabs_of(tab).size == 7 and open_tab_of(tab) == "The Needle 7/12"
    tab.click(css(".toast button"))
  }
}

test "with 20 canyons, a link to a new one is refused, and one that was received still opens" {
  set_time_limit(120s)
  tab = open_with_save(twenty_canyons())
  tab.visit(address_of(four_and_eight()))
  expect messages(tab) == ["You have 20 canyons. Delete one first."]
  expect tab.stored(:local, "progress") == twenty_canyons()

  choose_level(tab, "Canyon 3")
  delete_canyon(tab)
  for _ in 0..2 {
    choose_level(tab, "The Toll")
    tab.visit(address_of(four_and_eight()))
    expect tabs_of(tab).size == 27 and open_tab_of(tab) == name
  }
}
