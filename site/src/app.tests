import test_tabs { css, open_tab }

with test_tabs

test "each canyon shows its own limit and its own rock" {
  tab = open_tab("/")
  scenery = css("canvas[aria-hidden]")
  box = tab.bounding_box(scenery)
  (x, y) = (box.width * 1210.0 / 2400.0, box.height * 0.5)
  expect tab.texts(css(".limit")) == ["Shells crack above 30 g"]
  expect tab.color_at(scenery, x, y).b > 140

  tab.click("The Needle")
  expect tab.texts(css(".limit")) == ["Shells crack above 18 g"]
  expect tab.color_at(scenery, x, y).b < 90
}
