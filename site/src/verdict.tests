import test_tabs { BrowserTab, css }
import ./helpers/opening { open_level }
import ./helpers/panel { borrow_farmers_rig, open_tab_of }
import ./helpers/picture { bed_places }

with test_tabs

fn verdict_of(tab: BrowserTab) -> List<Text> {
  tab.click("Skip to the end")
  tab.texts(css(".verdict :is(h2, p)"))
}

test "the verdict goes by how many were delivered, and the tab keeps the best score" {
  set_time_limit(120s)
  tab = open_level("Three Farms")
  borrow_farmers_rig(tab)
  rig = bed_places(tab)
  for (interval, remark, counts, best) in [
    (100, "It's a start.", "8 delivered, 4 broken.", 8),
    (60, "So close.", "9 delivered, 3 broken.", 9),
    (100, "It's a start.", "8 delivered, 4 broken.", 9),
  ] {
    tab.type("Time between eggs", "{interval}")
    expect verdict_of(tab) == [remark, counts] and open_tab_of(tab) == "Three Farms {best}/12"
  }

  tab.click("Adjust the rig")
  expect tab.is_visible("Send the dozen") and bed_places(tab) == rig
  expect tab.texts(css(".interval")) == ["1.00 s"]
  tab.click("Start over")
  expect verdict_of(tab) == ["No breakfast today.", "0 delivered, 12 broken."]
}
