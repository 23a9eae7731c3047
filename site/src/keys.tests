import test_tabs { open_tab }
import ./helpers/panel { tally }
import ./helpers/picture { bed_places, drag, hold, point_at }

with test_tabs

test "the keys move, tilt and remove a bed, and undo that" {
  tab = open_tab("/")
  tab.focus("Select A")
  for key in ["right", "right", "down", "shift+left"] { tab.press(key) }
  expect bed_places(tab) == "A 550 670" and tab.value("Tilt of A") == "23"
  tab.press("delete")
  expect bed_places(tab) == ""
  tab.press("ctrl+z")
  expect bed_places(tab) == "A 550 670"

  tab.press("e")
  expect tally(tab) == "0 waiting, 0 flying, 0 delivered, 12 broken"
  tab.press("escape")
  expect tab.is_visible("Send the dozen")
}

test "a slider keeps its arrow keys while a bed is selected" {
  tab = open_tab("/")
  tab.click("Select A")
  tab.press_in("Tilt of A", "right")
  expect bed_places(tab) == "A 530 680" and tab.value("Tilt of A") == "25"
}

test "a drag that's interrupted by a key does nothing more" {
  tab = open_tab("/")
  drag(tab, (1200, 400), (1200, 400))
  both = "A 530 680 B 1200 400"
  for (key, left) in [("escape", both), ("ctrl+z", both), ("p", both), ("delete", "A 1200 400")] {
    hold(tab, (530, 680), (800, 800))
    tab.press(key)
    point_at(tab, 900, 900)
    tab.pointer_up()
    expect bed_places(tab) == left
  }
}
