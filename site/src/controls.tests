import test_tabs { css }
import ./helpers/opening { open_level }
import ./helpers/panel { interval_slider }
import ./helpers/picture { bed_places, ink_brown, paint_at }

with test_tabs

test "trampolines are added in clear places until the shed is empty, and can be put back" {
  tab = open_level("First Crossing")
  tab.click("Add a trampoline")
  tab.click("Add a trampoline")
  expect bed_places(tab) == "A 530 680 B 810 600 C 1060 600"
  expect paint_at(tab, 860, 600) == ink_brown
  expect tab.is_disabled("Add a trampoline")

  tab.click("Remove B")
  expect bed_places(tab) == "A 530 680 B 1060 600"
  expect paint_at(tab, 860, 600) == "clear"
  expect tab.texts(css(".spares")) == ["In the shed: 1 trampoline"]
}

test "the sliders set a tilt and the interval" {
  tab = open_level("First Crossing")
  tab.type("Tilt of A", "-45")
  tab.type(interval_slider(), "125")
  expect tab.texts(css(".tilt, .interval")) == ["-45°", "1.25 s"]
  expect paint_at(tab, 590, 740) == ink_brown
  tab.click("Undo")
  expect tab.texts(css(".tilt, .interval")) == ["-45°", "0.80 s"]
}

test "a rope shows at both of its ends, can be moved, and goes back to the shed with its bed" {
  tab = open_level("Half and Half")
  for _ in 0..4 { tab.click("Add a trampoline") }
  tab.type("Rope of A", "To B")
  expect tab.value("Rope of B") == "0"
  expect tab.texts(css(".spares")) == ["In the shed: 0 trampolines and 0 ropes"]

  // Only C and D can't be tied to each other.
  expect tab.count(css("select:has(option:disabled)")) == 2
  tab.type("Rope of D", "To B")
  expect tab.value("Rope of A") == "none" and tab.value("Rope of B") == "3"
  tab.click("Remove A")
  expect tab.value("Rope of A") == "2" and tab.value("Rope of C") == "0"
  tab.click("Remove C")
  expect tab.texts(css(".spares")) == ["In the shed: 2 trampolines and 1 rope"]
}
