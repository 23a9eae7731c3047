// The words that the page draws on its canvas.
import test_tabs { BrowserTab, css }
import ./helpers/drawn { drawn_rig }
import ./helpers/opening { open_level, open_with_rig }
import ./helpers/panel { borrow_farmers_rig }
import ./helpers/picture { drag, paint_at }
import ./helpers/words { Reader, Word, overlapping_labels, texts_with, words, words_with }
import ./picture/lettering { Lettering }
import ./picture/point { Point }
import ./picture/shapes { ink }
import ./rules/delivery { Delivery }
import ./rules/levels { half_and_half, high_pasture, three_farms, toll }
import ./rules/rig { rig_of }

with test_tabs

test "a planned landing has its g written over it, which follows the bed"
    with Lettering = Reader {} {
  tab = open_level("The Needle")
  expect words_with(" g").is_empty()

  // A level bed gives 40 cm, so it's 5 g for each meter of the fall. That's 4.9 m, and then 2.5 m.
  drag(tab, (550, 590), (550, 590))
  expect words_with(" g")[0] == Word { text: "25 g", x: 569, y: 667 }
  drag(tab, (550, 590), (500, 830))
  expect words_with(" g") == [Word { text: "13 g", x: 512, y: 905 }]
}

test "a replay gives the g of each landing of the egg that's followed" with Lettering = Reader {} {
  tab = open_level("Half and Half")
  borrow_farmers_rig(tab)
  tab.click("Skip to the end")
  expect texts_with(" g").is_empty()

  // Both meet A at 6.55 m/s. That's 10.9 g in the 40 cm of a bed at rest, and 17.5 g in 25 cm.
  for (egg, on_a, landings) in [(1, "11 g", 3), (3, "18 g", 2)] {
    tab.click("Egg {egg}, delivered")
    expect words_with(" g").min_by(word => word.x)?.text == on_a
    expect words_with(" g").size == landings
  }

  // In the plan, those two landings share a label, which gives the harder.
  tab.click("Back to building")
  expect words_with(" g").filter(word => word.x < 700).map(word => word.text) == ["18 g"]
}

test "a crack's label comes with the crack, and goes when that's wound back"
    with Lettering = Reader {} {
  tab = open_level("The Needle")

  // The first egg hits the floor at (637, 71) in tick 287, at 14.06 m/s, and stops in 5 mm.
  for (tick, which) in [(288, "Egg 1"), (448, "Eggs 1, 2"), (768, "4 eggs"), (2048, "12 eggs")] {
    tab.type("Replay position", "{tick}")
    expect words_with(" g") == [Word { text: "{which}: 4,035 g", x: 637, y: 167 }]
  }

  tab.type("Replay position", "287")
  expect words_with(" g").is_empty()
}

test "each nest has its own count under it, of the eggs that it has so far"
    with Lettering = Reader {} {
  tab = open_level("The Toll")
  borrow_farmers_rig(tab)
  expect words_with(" of ")
    == [Word { text: "0 of 1", x: 1480, y: 200 }, Word { text: "0 of 11", x: 1970, y: 250 }]

  // An egg leaves every 1.6 s and takes about 3.5 s, so four have arrived after 9 s.
  tab.type("Replay position", "1800")
  expect texts_with(" of ") == ["1 of 1", "3 of 11"]
  tab.click("Skip to the end")
  expect texts_with(" of ") == ["1 of 1", "11 of 11"]
  tab.click("Back to building")
  expect texts_with(" of ") == ["0 of 1", "0 of 11"]
}

test "an egg carries its number, and a pulley its letter" with Lettering = Reader {} {
  tab = open_level("The Needle")
  for x in [900, 1500] { drag(tab, (x, 800), (x, 800)) }
  tab.type("Replay position", "200")
  for (text, x, y) in [("A", 900, 705), ("B", 1500, 705), ("1", 550, 590), ("2", 390, 1060)] {
    expect words().has(Word { text, x, y })
  }
}

// Which points along the middle of a nest's dark label are pale, whatever the font.
fn strokes_across(tab: BrowserTab, x: Int, y: Int) -> List<Bool> {
  List.filled_by(40, step => paint_at(tab, x - 40 + step * 2, y) > "#a0")
}

test "the words really are painted" {
  tab = open_level("First Crossing")
  none_yet = strokes_across(tab, 1760, 280)
  borrow_farmers_rig(tab)
  tab.click("Skip to the end")
  all_twelve = strokes_across(tab, 1760, 280)
  for strokes in [none_yet, all_twelve] { expect strokes.has(true) and strokes.has(false) }
  expect none_yet != all_twelve
}

// Some eggs crack on the cliff just below the far nest, so both labels belong in one place.
test "on a phone, a nest's count doesn't hide a crack's label" with Lettering = Reader {} {
  beds = [(540, 800, 14), (910, 730, 15), (1590, 420, 41)]
  tab = open_with_rig(half_and_half, rig_of(beds, ropes: [(0, 1)], interval: 250))
  tab.resize(390, 800)
  tab.click("Skip to the end")
  crack = words_with(" g").max_by(word => word.x) else panic("some eggs crack")
  count = words_with(" of ")[1]

  // A phone's letters are about 50 cm high.
  expect (crack.x - count.x).abs() < 200 and (crack.y - count.y).abs() > 50
}

test "with a drawn rig, no label is written over another, on a desk or a phone"
    with Lettering = Reader {} {
  set_time_limit(300s)
  (level, seed) = each(
    (half_and_half, 9),
    (half_and_half, 45),
    (toll, 11),
    (high_pasture, 132),
    (three_farms, 11),
  )
  tab = open_with_rig(level, drawn_rig(level, u32(seed)))
  for width in [1280, 390] {
    tab.resize(width, 800)

    // This is the plan, the replay, the replay with an egg followed, and the plan with that.
    for key in ["escape", "e", "follow", "escape"] {
      if key == "follow" { tab.click(css(".carton :last-child")) } else { tab.press(key) }
      expect overlapping_labels() == []
    }

    tab.click(css(".carton :last-child"))
  }
}

fn farmers_three_farms(interval: Int) -> BrowserTab {
  tab = open_level("Three Farms")
  borrow_farmers_rig(tab)
  tab.type("Time between eggs", "{interval}")
  tab.click("Skip to the end")
  tab
}

test "cracks on two nests have a label each, at their own nest" with Lettering = Reader {} {
  _ = farmers_three_farms(100)
  expect texts_with(" g") == ["Eggs 9, 11: 2,167 g", "Eggs 10, 12: 3,461 g"]

  // The nests are 3 m wide, and their lids are 2.8 m and 2.2 m up.
  (middle, near) = (words_with(" g")[0], words_with(" g")[1])
  expect (middle.x - 1500).abs() <= 150 and 280 < middle.y < 400
  expect (near.x - 1020).abs() <= 150 and 220 < near.y < 340
}

test "cracks whose circles overlap share a label, and one further off has its own"
    with Lettering = Reader {} {
  _ = farmers_three_farms(60)
  expect texts_with(" g") == ["Egg 7: 4,264 g", "Eggs 9, 12: up to 2,464 g"]
}

// Two rigs for Half and Half, by how many places their eggs crack in.
const four_places =
  rig_of([(480, 380, 5), (1310, 430, 14), (1670, 420, -8)], ropes: [(0, 2)], interval: 30)

const eight_places =
  rig_of([(510, 740, 33), (760, 690, -46), (760, 670, 25)], ropes: [(0, 1)], interval: 30)

test "four places where eggs crack have four labels, and none hides another"
    with Lettering = Reader {} {
  tab = open_with_rig(half_and_half, four_places)
  tab.resize(each(1280, 390), 800)
  tab.click("Skip to the end")
  expect texts_with(" g")
    == ["↑ Egg 1: 299 g", "Eggs 2, 3: 478 g", "7 eggs: up to 651 g", "Eggs 11, 12: 55 g"]
  expect overlapping_labels() == []
}

fn has_ink(tab: BrowserTab, at: Point) -> Bool {
  paint_at(tab, at.x.round().to_int_clamped(), (1350.0 - at.y).round().to_int_clamped()) == ink
}

test "a crack's label stands just over its circle, or else a line joins the two"
    with Lettering = Reader {} {
  set_time_limit(300s)
  (built, first_eggs) =
    each((four_places, [1, 2, 4, 11][..]), (eight_places, [1, 3, 5, 6, 8, 10, 11, 12][..]))
  eggs = Delivery(half_and_half.canyon, built).finished().eggs
  tab = open_with_rig(half_and_half, built)
  tab.click("Skip to the end")
  for (width, half_height) in [(1280, 21.6), (390, 38.9)] {
    tab.resize(width, 800)
    labels = words_with(" g").map(word => Point.from_cm(word.x, word.y))
    expect labels.size == first_eggs.size and overlapping_labels() == []
    var moved = 0
    for index, label in labels {
      crack = eggs[first_eggs[index] - 1].crack() else panic("a label's first egg is broken")
      at = Point.from_place(crack.arrival.place)
      circle = if at.y < 0.0 { Point(at.x, 54.0) } else { at }
      if label.distance_to(circle - Point(0.0, 96.0)) < 1.0 {
        expect not has_ink(tab, circle)
      } else {
        side = label + Point(0.0, if label.y < circle.y { half_height } else { -half_height })
        for part in [0.0, 0.4, 1.0] { expect has_ink(tab, circle + (side - circle) * part) }
        moved += 1
      }
    }

    expect 0 < moved < labels.size
  }
}
