import test_tabs { BrowserTab, css }
import ./helpers { borrow_farmers_rig, open_level, paint_at }

with test_tabs

// A dotted line has gaps, so this looks along a stretch of the first fall, which passes (550, 590).
fn colors_of_fall(tab: BrowserTab) -> Set<Text> {
  Set.of(List.filled_by(12, step => paint_at(tab, 550 + step * 2 / 5, 590 - step * 2)))
}

test "the guide is drawn in the first egg's color, or in that of the egg that's followed" {
  tab = open_level("The Needle")
  expect colors_of_fall(tab).has("#aa4918")
  tab.click("Egg 7, waiting")
  expect colors_of_fall(tab).has("#1879aa")
}

test "a tied bed is drawn at rest, then tight, then slack" {
  tab = open_level("Half and Half")
  borrow_farmers_rig(tab)

  // The first egg lands on A at tick 148.
  for (tick, color) in [(140, "#3a2418"), (160, "#e8590c"), (275, "#1c8fc7")] {
    tab.type("Replay position", "{tick}")
    expect paint_at(tab, 910, 730) == color
  }
}

test "eggs that are trapped between two beds are reported as waiting" {
  tab = open_level("The Needle")
  for (name, x, tilt) in [("A", 430, "60"), ("B", 540, "-60")] {
    helpers.drag(tab, (x, 760), (x, 760))
    tab.type("Tilt of {name}", tilt)
  }

  tab.click("Skip to the end")
  expect tab.texts(css(".verdict p")) == ["0 delivered, 12 waiting to be fetched."]
}
