import test_tabs { css, wait }
import ./helpers { bed_places, choose_level, open_level, paint_at, tally }

with test_tabs

const all_waiting = "12 waiting, 0 flying, 0 delivered, 0 broken"

// In The Needle, an egg leaves every 0.8 s, and with no bed in its way it falls for 1.44 s.
test "the eggs are counted as they go, and Pause holds them" {
  tab = open_level("The Needle")
  tab.set_frame_rate(10)
  expect tally(tab) == all_waiting
  tab.click("Send the dozen")
  wait(3600ms)
  tab.click("Pause")
  wait(2s)
  expect tally(tab) == "7 waiting, 2 flying, 0 delivered, 3 broken"

  tab.click("3×")
  tab.click("Play")
  wait(3s)
  expect tally(tab) == "0 waiting, 0 flying, 0 delivered, 12 broken"
  tab.click("Play")
  expect tally(tab) == all_waiting
}

test "the replay can be wound back, and draws an egg where it was" {
  tab = open_level("The Needle")
  tab.click("Skip to the end")
  tab.type("Replay position", "200")
  expect tab.texts(css(".clock")) == ["1.0 s"]
  expect tally(tab) == "10 waiting, 2 flying, 0 delivered, 0 broken"

  // In a second, the first egg has gone 2 m across and 4.9 m down. This is just beside its number.
  expect paint_at(tab, 564, 590) == "#fffaf0"
}

test "changing the rig or the canyon in midflight calls the eggs back" {
  tab = open_level("First Crossing")
  tab.set_frame_rate(10)
  tab.click("Add a trampoline")
  tab.click("Send the dozen")
  wait(1s)
  match each(0..3) {
    0 => tab.click("Remove A")
    1 => tab.click("Undo")
    else => choose_level(tab, "The Toll")
  }

  wait(1s)
  expect tally(tab) == all_waiting and tab.is_visible("Send the dozen")
}

test "a click on a replay goes back to building, and mounts nothing" {
  tab = open_level("First Crossing")
  tab.click("Skip to the end")
  helpers.drag(tab, (1000, 500), (1000, 500))
  expect tally(tab) == all_waiting and bed_places(tab) == "A 530 680"
}
