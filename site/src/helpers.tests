// Steps that the page's tests share. Places are in the canyon's centimeters.
import json
import test_tabs { BrowserTab, css, open_blank_tab, open_tab, role }
import ./picture/lettering { Lettering }
import ./picture/point { Point }
import ./picture/shapes { Pen, cream }
import ./rules/added { Added }
import ./rules/design { Design }
import ./rules/levels { Level }
import ./rules/progress { Progress }
import ./rules/rig { Rig }

pub fn canvas() -> Text { css("canvas[role=img]") }

pub fn open_level(name: Str) -> BrowserTab {
  tab = open_tab("/")
  choose_level(tab, name)
  tab
}

// Opens a canyon as if this rig had been built there on an earlier visit.
pub fn open_with_rig(level: Level, built: Rig) -> BrowserTab {
  tab = open_blank_tab()
  saved =
    `{"open":"ID","rigs":{"ID":RIG}}`.replace("ID", level.id).replace("RIG", json.encode(built))
  tab.store(:local, "progress", saved)
  tab.visit("/")
  tab
}

// Opens a canyon on a touch screen, with the farmer's rig.
pub fn open_by_touch(name: Str, width: Int, height: Int) -> BrowserTab {
  tab = open_blank_tab()
  tab.add_touch_screen()
  tab.resize(width, height)
  tab.visit("/")
  choose_level(tab, name)
  borrow_farmers_rig(tab)
  tab
}

pub fn choose_level(tab: BrowserTab, name: Str) { tab.click(css("[role=tab] .title", text: name)) }

pub fn pixel_of(tab: BrowserTab, x: Int, y: Int) -> (F64, F64) {
  scale = tab.bounding_box(canvas()).width / 2400.0
  (F64(x) * scale, F64(1350 - y) * scale)
}

pub fn point_at(tab: BrowserTab, x: Int, y: Int) {
  (across, down) = pixel_of(tab, x, y)
  tab.point_at(canvas(), across, down)
}

// Presses and moves, and doesn't let go.
pub fn hold(tab: BrowserTab, from: (Int, Int), to: (Int, Int)) {
  point_at(tab, from.0, from.1)
  tab.pointer_down()
  point_at(tab, (from.0 + to.0) / 2, (from.1 + to.1) / 2)
  point_at(tab, to.0, to.1)
}

pub fn drag(tab: BrowserTab, from: (Int, Int), to: (Int, Int)) {
  hold(tab, from, to)
  tab.pointer_up()
}

pub fn tally(tab: BrowserTab) -> Text { tab.texts(css(".tally li")).join(", ") }

pub fn scenery_at(tab: BrowserTab, x: Int, y: Int) -> Text {
  (across, down) = pixel_of(tab, x, y)
  color = tab.color_at(css("canvas[aria-hidden]"), across, down)
  "#{color.r.hex(2)}{color.g.hex(2)}{color.b.hex(2)}"
}

// The color that's painted over the scenery, or "clear" if the scenery shows through.
pub fn paint_at(tab: BrowserTab, x: Int, y: Int) -> Text {
  (across, down) = pixel_of(tab, x, y)
  color = tab.color_at(canvas(), across, down)
  if color.a < 128 { "clear" } else { "#{color.r.hex(2)}{color.g.hex(2)}{color.b.hex(2)}" }
}

// Where the canvas says that the beds are, as in "A 530 680 B 900 500".
pub fn bed_places(tab: BrowserTab) -> Text {
  label = tab.name_of(canvas())
  label.words().list().filter(word => word.size == 1 or word.to_int() is not none).join(" ")
}

pub fn borrow_farmers_rig(tab: BrowserTab) {
  tab.click("Ask the farmer")
  tab.click("Show me a rig that works")
}

// Each tab's name, and its score if it has one.
pub fn tabs_of(tab: BrowserTab) -> List<Text> { tab.texts(css("[role=tab]")) }
pub fn open_tab_of(tab: BrowserTab) -> Text { tab.texts(css("[role=tab][aria-selected=true]"))[0] }

// The × is a toast's button.
pub fn messages(tab: BrowserTab) -> List<Text> {
  tab.texts(css(".toast")).map(text => text.replace(" ×", ""))
}

pub fn open_with_save(saved: Str) -> BrowserTab {
  tab = open_blank_tab()
  tab.store(:local, "progress", saved)
  tab.visit("/")
  tab
}

// Opens a canyon as if it had been made on an earlier visit, and this rig built there.
pub fn open_made(design: Design, built: Rig) -> BrowserTab {
  var saved = Progress { open: "added-1" }
  _ = saved.add("added-1", Added { design }, built)
  open_with_save(json.encode(saved))
}

// Makes a copy of a canyon, with the farmer's rig.
pub fn open_copy_of(name: Str) -> BrowserTab {
  tab = open_level(name)
  borrow_farmers_rig(tab)
  tab.click("Make a canyon")
  tab
}

// Types in one of the editor's fields, and presses Enter.
pub fn set(tab: BrowserTab, field: Str, text: Str) {
  tab.type(role(:field, field), text)
  tab.press("enter")
}

pub fn delete_canyon(tab: BrowserTab) {
  tab.click("Delete the canyon")
  tab.click("Delete")
}

// A test that provides this is handed the picture's words, in place of the canvas.
pub data Reader {}

pub Reader is Lettering {
  fn wipe(self, _pen: Pen) {}
  fn write(self, _pen: Pen, _text: Str, _center: Point, _size: F64, _color: Str) {}
}

pub data Word { text: Text, x: Int, y: Int }

fn last_wipe() -> Int {
  Lettering.wipe.calls.last()?.start_index else panic("nothing has been painted")
}

// All that has been written on the canvas since it was last wiped.
pub fn words(in_color: Str? = none) -> List<Word> {
  wiped = last_wipe()
  calls = Lettering.write.calls.filter(call => call.start_index > wiped)
  calls.filter(call => in_color is none or in_color == call.args.color).map(call => {
    (x, y) = (call.args.center.x, 1350.0 - call.args.center.y)
    Word { text: call.args.text, x: x.round().to_int_clamped(), y: y.round().to_int_clamped() }
  })
}

pub fn words_with(part: Str) -> List<Word> { words().filter(word => word.text.contains(part)) }
pub fn texts_with(part: Str) -> List<Text> { words_with(part).map(word => word.text) }

// Each pair of labels whose letters overlap. Only a label's letters are pale, and in any font
// they're at least half as wide as they're high.
pub fn overlapping_labels() -> List<Text> {
  wiped = last_wipe()
  labels = Lettering.write.calls.filter(it => it.start_index > wiped and it.args.color == cream)
  var found = List<Text>()
  for index, later in labels {
    for earlier in labels[..index] {
      (a, b) = (earlier.args, later.args)
      widths = (F64(a.text.char_count()) * a.size + F64(b.text.char_count()) * b.size) / 2.0
      gap = a.center - b.center
      if gap.x.abs() < widths / 2.0 and gap.y.abs() < (a.size + b.size) / 2.0 {
        found.push("{b.text} over {a.text}")
      }
    }
  }

  found
}
