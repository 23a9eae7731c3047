// Using and reading the page around the picture: its tabs, panel, log and messages.
import test_tabs { BrowserTab, css, role }
import ../rules/design { Design }
import ../rules/rescue { read_save }
import ../rules/rig { bed_name }
import ./picture { bed_places }

pub fn choose_level(tab: BrowserTab, name: Str) { tab.click(css("[role=tab] .title", text: name)) }

pub fn borrow_farmers_rig(tab: BrowserTab) {
  tab.click("Ask the farmer")
  tab.click("Show me a rig that works")
}

// Types in one of the editor's fields, and presses Enter.
pub fn set(tab: BrowserTab, field: Str, text: Str) {
  tab.type(role(:field, field), text)
  tab.press("enter")
}

pub fn delete_canyon(tab: BrowserTab) {
  tab.click("Delete the canyon")
  tab.click("Delete")
}

// Presses Tab until the control has the focus.
pub fn tab_to(tab: BrowserTab, control: Str) {
  for _ in 0..60 {
    if tab.is_focused(control) { return }
    tab.press("tab")
  }

  expect tab.is_focused(control)
}

// Each tab's name, and its score if it has one.
pub fn tabs_of(tab: BrowserTab) -> List<Text> { tab.texts(css("[role=tab]")) }

pub fn open_tab_of(tab: BrowserTab) -> Text { tab.texts(css("[role=tab][aria-selected=true]"))[0] }

// The × is a toast's button.
pub fn messages(tab: BrowserTab) -> List<Text> {
  tab.texts(css(".toast")).map(text => text.replace(" ×", ""))
}

pub const partly_read = "Part of your saved game couldn't be read. The rest is as you left it."

pub fn tally(tab: BrowserTab) -> Text { tab.texts(css(".tally li")).join(", ") }

pub fn is_replaying(tab: BrowserTab) -> Bool { tab.is_visible("Back to building") }

// The two numbers in the editor's row for a corner or a nest, as in "1500 70".
pub fn place_of(tab: BrowserTab, part: Str) -> Text {
  "{tab.value("How far across {part} is")} {tab.value("How far up {part} is")}"
}

// Sends the dozen, and gives each different line of the log, but for the egg's number.
pub fn sent(tab: BrowserTab) -> List<Text> {
  tab.click("Skip to the end")
  var lines = List<Text>()
  for cells in tab.texts(css("tbody tr > *")).chunks(4) {
    line = cells[1..].join(" | ")
    if not lines.has(line) { lines.push(line) }
  }

  lines
}

pub fn interval_slider() -> Text { role(:field, "Time between eggs") }

// All that shows, and all that's saved. Two of these are equal if nothing has changed between them.
pub fn page_and_save(tab: BrowserTab) -> (Text, Text?) {
  (tab.screen(), tab.stored(:local, "progress"))
}

pub fn limit_of(tab: BrowserTab) -> Text { tab.texts(css(".limit strong"))[0] }

// The limit, the beds and the open tab, as in "30 g, A 570 580, My canyon 12/12".
pub fn state_of(tab: BrowserTab) -> Text {
  "{limit_of(tab)}, {bed_places(tab)}, {open_tab_of(tab)}"
}

// What a reload would open: the canyon, and its beds as `bed_places` gives them.
pub fn saved_in(tab: BrowserTab) -> (Design, Text) {
  reading = read_save(tab.stored(:local, "progress") else "") else panic("there's a save")
  expect not reading.has_dropped
  (id, save) = (reading.kept.open, reading.kept)
  beds = save.rigs[id].beds
  places = List.filled_by(beds.size, index => "{bed_name(index)} {beds[index].x} {beds[index].y}")
  (save.canyons[id].design, places.join(" "))
}
