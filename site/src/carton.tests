import test_tabs { BrowserTab, css }
import ./helpers/opening { open_level }
import ./helpers/panel { borrow_farmers_rig }
import ./helpers/picture { crack_red, drag, paint_at }

with test_tabs

fn row(tab: BrowserTab, egg: Int) -> List<Text> { tab.texts(css("tbody tr:nth-child({egg}) > *")) }

test "the log tells each egg's story, with the rope and without it" {
  tab = open_level("Half and Half")
  borrow_farmers_rig(tab)
  tab.type("Replay position", "160")

  // It meets A at 6.55 m/s and stops in 40 cm, which is 10.9 g.
  expect row(tab, 1) == ["1", "Flying", "A at rest", "11 g"]
  tab.click("Skip to the end")
  expect row(tab, 1)[1..3] == ["Delivered to the far nest", "A at rest → B tight"]
  expect row(tab, 3) == ["3", "Delivered to the near nest", "A tight", "18 g"]
  expect tab.count(css(".carton .delivered")) == 12 and tab.count(css(".over")) == 0

  tab.type("Rope of A", "No rope")
  tab.click("Skip to the end")
  expect row(tab, 12)[1..3] == ["Cracked on the rock", "A at rest → B at rest"]
  expect tab.count(css(".carton .broken")) == 12 and tab.count(css(".over")) == 12
}

test "a trampoline that stops an egg too sharply is named and circled" {
  tab = open_level("Thin Shells")
  drag(tab, (550, 590), (550, 590))
  tab.click("Skip to the end")

  // After a second it's falling at 9.8 m/s, and stops in 40 cm, which is 24.5 g.
  expect row(tab, 1) == ["1", "Cracked on trampoline A", "A at rest", "25 g"]
  expect paint_at(tab, 604, 592) == crack_red
}

test "following an egg fades the other arcs, until it's clicked again" {
  tab = open_level("The Needle")
  tab.click("Skip to the end")
  tab.click("Egg 4, broken")
  expect paint_at(tab, 564, 590) == "clear" and paint_at(tab, 550, 590) != "clear"
  tab.click("Egg 4, broken")
  expect paint_at(tab, 564, 590) != "clear"
}
