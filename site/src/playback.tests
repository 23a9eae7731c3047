import test_tabs { css, wait }
import ./helpers/opening { open_level, open_with_rig }
import ./helpers/panel { choose_level, tally }
import ./helpers/picture { bed_places, canvas, crack_red, drag, hue_of, paint_at, pixel_of }
import ./rules/levels { half_and_half }
import ./rules/rig { rig_of }

with test_tabs

const all_waiting = "12 waiting, 0 flying, 0 delivered, 0 broken"

// In The Needle, an egg leaves every 0.8 s, and with no bed in its way it falls for 1.44 s.
test "the eggs are counted as they go, and Pause holds them" {
  tab = open_level("The Needle")
  tab.set_frame_rate(10)
  expect tally(tab) == all_waiting
  tab.click("Send the dozen")
  wait(3600ms)
  tab.click("Pause")
  wait(2s)
  expect tally(tab) == "7 waiting, 2 flying, 0 delivered, 3 broken"

  tab.click("3×")
  tab.click("Play")
  wait(3s)
  expect tally(tab) == "0 waiting, 0 flying, 0 delivered, 12 broken"
  tab.click("Play")
  expect tally(tab) == all_waiting
}

test "the replay can be wound back, and draws an egg where it was" {
  tab = open_level("The Needle")
  tab.click("Skip to the end")
  tab.type("Replay position", "200")
  expect tab.texts(css(".clock")) == ["1.0 s"]
  expect tally(tab) == "10 waiting, 2 flying, 0 delivered, 0 broken"

  // In a second, the first egg has gone 2 m across and 4.9 m down. This is just beside its number.
  expect paint_at(tab, 564, 590) == "#fffaf0"
}

test "changing the rig or the canyon in midflight calls the eggs back" {
  set_time_limit(120s)
  tab = open_level("First Crossing")
  tab.set_frame_rate(10)
  tab.click("Add a trampoline")
  tab.click("Send the dozen")
  wait(1s)
  match each(0..3) {
    0 => tab.click("Remove A")
    1 => tab.click("Undo")
    else => choose_level(tab, "The Toll")
  }

  wait(1s)
  expect tally(tab) == all_waiting and tab.is_visible("Send the dozen")
}

test "a click on a replay goes back to building, and mounts nothing" {
  tab = open_level("First Crossing")
  tab.click("Skip to the end")
  drag(tab, (1000, 500), (1000, 500))
  expect tally(tab) == all_waiting and bed_places(tab) == "A 530 680"
}

test "the replay draws twelve arcs, and circles a crack once it has happened" {
  tab = open_level("The Needle")

  // The eggs hit the floor at (637, 71), and a circle's radius is 54.
  tab.type("Replay position", "280")
  expect paint_at(tab, 691, 71) == "clear"
  tab.click("Skip to the end")
  expect paint_at(tab, 691, 71) == crack_red and paint_at(tab, 583, 71) == crack_red

  // The arcs pass (550, 590) side by side, and each has its own twelfth of the color wheel.
  (left, down) = pixel_of(tab, 525, 590)
  var hues = Set<Int>()
  for step in 0..60 {
    color = tab.color_at(canvas(), left + F64(step) / 3.0, down)
    if color.a > 180 {
      hues.add(((hue_of(color) - 20.0) / 30.0).round().to_int_clamped().floor_mod(12))
    }
  }

  expect hues.size == 12
}

// The first egg is thrown against the far wall at (2382, 1643), and the picture ends at 1350.
test "a crack that's above the picture is circled at its top edge" {
  beds = [(480, 380, 5), (1310, 430, 14), (1670, 420, -8)]
  tab = open_with_rig(half_and_half, rig_of(beds, ropes: [(0, 2)], interval: 30))
  tab.click("Skip to the end")
  expect paint_at(tab, 2382, 1242) == crack_red and paint_at(tab, 2328, 1296) == crack_red
}
