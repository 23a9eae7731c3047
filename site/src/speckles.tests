// The speckled egg, as a maker chooses it and a player sees it.
import test_tabs { BrowserTab, css, role }
import ./helpers/opening { edit_copy_of, open_copy_of, open_made, open_with_save }
import ./helpers/panel { is_replaying, messages, open_tab_of, sent, set, tab_to }
import ./helpers/phone { Phone }
import ./helpers/picture { canvas, crack_red, ink_brown, paint_at }
import ./helpers/samples { farmers_rig }
import ./helpers/words { Reader, label_on_a, texts_with, words }
import ./picture/lettering { Lettering }
import ./rules/design { Design }
import ./rules/levels { Level, first_crossing, half_and_half }
import ./rules/rig { Rig }

with test_tabs

fn chooser() -> Text { role(:field, "Speckled egg") }
fn speckled(tab: BrowserTab) -> List<Text> { tab.texts(css(".carton .speckled")) }

fn column(tab: BrowserTab, place: Int) -> List<Text> {
  tab.texts(css("tbody tr > :nth-child({place})"))
}

fn open_speckled(level: Level, number: Int, built: Rig) -> BrowserTab {
  open_made(Design { ..Design("Spots", level.canyon), speckled_egg: number }, built)
}

test "making egg 5 speckled ends the replay and clears the score, and 12 g doesn't crack it" {
  set_time_limit(120s)
  tab = edit_copy_of("First Crossing")
  tab.click("Skip to the end")
  expect open_tab_of(tab) == "My canyon 12/12" and speckled(tab) == []
  tab.type(chooser(), "5")
  expect open_tab_of(tab) == "My canyon" and not is_replaying(tab) and speckled(tab) == ["5"]
  expect tab.is_visible("Egg 5, speckled, waiting") and tab.is_visible("Egg 5 is speckled.")

  delivered = "Delivered to the nest | A at rest → B at rest | 12 g"
  expect sent(tab) == [delivered] and open_tab_of(tab) == "My canyon 12/12"
  set(tab, "Limit, in g", "24")
  expect sent(tab) == [delivered] and open_tab_of(tab) == "My canyon 12/12"
}

test "the table calls egg 2 speckled, and the choice is undone, redone, saved and copied" {
  set_time_limit(300s)
  tab = edit_copy_of("Half and Half")
  tab.type(chooser(), "2")
  tab.click("Skip to the end")
  (numbers, fates, hardest) = (column(tab, 1), column(tab, 2), column(tab, 4))
  expect numbers.filter(text => text.to_int() is none) == ["2, speckled"]
  expect (fates[1], hardest[1]) == ("Delivered to the far nest", "11 g")
  for egg in [3, 4, 7, 8, 11, 12] {
    expect (fates[egg - 1], hardest[egg - 1]) == ("Delivered to the near nest", "18 g")
  }

  expect open_tab_of(tab) == "My canyon 12/12" and tab.count(css(".over")) == 0
  tab.type(chooser(), "6")
  expect open_tab_of(tab) == "My canyon" and speckled(tab) == ["6"]
  tab.click("Undo")
  expect open_tab_of(tab) == "My canyon 12/12" and speckled(tab) == ["2"]
  expect tab.value(chooser()) == "2"
  tab.click("Redo")
  tab.reload()
  expect speckled(tab) == ["6"] and messages(tab) == []

  tab.click("Make a canyon")
  tab.click("Edit the canyon")
  expect speckled(tab) == ["6"] and tab.value(chooser()) == "6"
  tab.type(chooser(), "None")
  expect speckled(tab) == [] and not tab.is_visible("Egg 6 is speckled.")
  tab.click(css("[role=tab]:nth-child(8)"))
  expect speckled(tab) == ["6"]
}

test "with no trampolines, a speckled egg cracks on the rock as the others do" {
  set_time_limit(120s)
  tab = open_speckled(first_crossing, 1, Rig())
  expect sent(tab) == ["Cracked on the rock |  | 4,035 g"]
  expect tab.count(css(".carton .broken")) == 12 and tab.is_visible("Egg 1, speckled, broken")
}

test "on a phone, the keyboard alone makes egg 12 speckled and then none, with the picture in view" {
  set_time_limit(300s)
  tab = open_copy_of("First Crossing")
  phone = Phone(tab, 390, 800)
  tab.press_in("Edit the canyon", "enter")
  tab_to(tab, chooser())
  for (key, expected) in [("end", "12"), ("home", "")] {
    tab.press(key)
    expect speckled(tab).join(" ") == expected and tab.is_focused(chooser())
    phone.expect_under_picture(chooser())
  }
}

test "a save from before there were speckled eggs opens whole, and has none" {
  set_time_limit(120s)
  pieces = [
    `{"open":"added-6a3b","rigs":{"added-6a3b":{"beds":[{"x":570,"y":580,"tilt":36},`,
    `{"x":1000,"y":500,"tilt":2}],"interval":80}},"drafts":{},"best":{"added-6a3b":12},`,
    `"canyons":{"added-6a3b":{"design":{"name":"My canyon","limit":30,"max_beds":3,"max_ropes":0,`,
    `"zone":{"left":430,"right":1440,"bottom":200,"top":1000},`,
    `"corners":[[1500,70],[1570,190],[1560,330],[2400,330]],`,
    `"nests":[{"x":1760,"y":330,"wants":12}]}}}}`,
  ]
  tab = open_with_save(pieces.join(""))
  tab.click("Edit the canyon")
  expect messages(tab) == [] and open_tab_of(tab) == "My canyon 12/12"
  expect speckled(tab) == [] and tab.value(chooser()) == "none"
}

fn limits(tab: BrowserTab) -> List<Text> { tab.texts(css(".limit, .speckled-limit")) }

test "a speckled egg survives the limit that's shown for it, and cracks at 1 g more"
    with Lettering = Reader {} {
  set_time_limit(300s)
  tab = edit_copy_of("First Crossing")
  expect limits(tab) == ["Shells crack if slowed by over 30 g"]
  tab.type(chooser(), "1")
  for (limit, half, color, cracks) in [(25, 12, ink_brown, 0), (23, 11, crack_red, 1)] {
    set(tab, "Limit, in g", "{limit}")
    expect limits(tab)
      == ["Shells crack if slowed by over {limit} g", "Speckled egg 1 cracks at over {half} g"]
    expect label_on_a(tab) == ("12 g", color)
    tab.click("Skip to the end")
    expect texts_with(" g") == List.filled(cracks, "Egg 1: 12 g") and limits(tab).size == 2
    expect tab.count(css(".over")) == cracks
    expect tab.count(css("tbody tr:first-child .over")) == cracks
    expect open_tab_of(tab) == "My canyon {12 - cracks}/12"
  }
}

// Egg 1 finds A at rest, and egg 4 finds it tight.
test "a planned crack isn't hidden by a harder landing beside it that does no harm"
    with Lettering = Reader {} {
  set_time_limit(120s)
  plan = Design { ..Design("Spots", half_and_half.canyon), limit: 20, speckled_egg: 1 }
  tab = open_made(plan, farmers_rig(half_and_half))
  tab.click("Egg 4, waiting")
  expect label_on_a(tab) == ("11 g", crack_red)
  tab.click("Skip to the end")
  expect column(tab, 4)[3] == "18 g" and column(tab, 2)[3] == "Delivered to the near nest"
}

test "on a narrow phone, both limits are clear of each other and of the picture" {
  set_time_limit(120s)
  tab = open_speckled(half_and_half, 12, farmers_rig(half_and_half))
  tab.resize(320, 568)
  (plain, thin) = (tab.bounding_box(css(".limit")), tab.bounding_box(css(".speckled-limit")))
  expect not thin.overlaps(plain) and not thin.overlaps(tab.bounding_box(canvas()))
  expect thin.y >= 0.0 and not tab.overflows_horizontally(css("html"))
}

// Looks for the spots' color in a ring round the egg's number.
fn has_spots(tab: BrowserTab, number: Str) -> Bool {
  word = words(in_color: ink_brown).first_where(it => it.text == number) else panic("it's drawn")
  ring = List.filled_by(40, step => F64(step) * 0.157)
  ring.any(angle => {
    (x, y) = ((angle.cos() * 18.0).to_int_clamped(), (angle.sin() * 18.0).to_int_clamped())
    paint_at(tab, word.x + x, word.y + y) == "#a56a32"
  })
}

test "the speckled egg has spots and a number, on the chute and in flight, and the others have none"
    with Lettering = Reader {} {
  set_time_limit(300s)
  tab = open_speckled(first_crossing, 2, farmers_rig(first_crossing))
  expect has_spots(tab, "2") and not has_spots(tab, "1")
  tab.type("Replay position", "260")
  expect tab.is_visible("Egg 2, speckled, flying")
  expect has_spots(tab, "2") and not has_spots(tab, "1") and not has_spots(tab, "3")
}
