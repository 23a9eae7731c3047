// Playing with one finger, on a phone that's turned on its side.
import test_tabs { css, role, wait }
import ./helpers/panel { interval_slider, page_and_save, set, tally }
import ./helpers/phone { Phone, open_phone }
import ./helpers/picture { bed_places, canvas, pixel_of }
import ./helpers/samples { farmers_rig }
import ./rules/levels { three_farms }

with test_tabs

// Swipes the column beside the picture until the control is in view.
fn swipe_to(phone: Phone, control: Str) {
  for _ in 0..20 {
    box = phone.tab.bounding_box(control)
    if phone.shows(box) { break }
    phone.swipe(phone.width - 150.0, phone.height / 2.0, if box.y < 0.0 { 150.0 } else { -150.0 })
  }

  phone.expect_in_view(control)
}

test "one finger reaches the panel with the whole picture in view, and can send, watch and build" {
  set_time_limit(300s)
  (width, height) = each((844, 390), (932, 430), (667, 375))
  phone = open_phone("Three Farms", width, height)
  tab = phone.tab
  before = page_and_save(tab)
  for control in [interval_slider(), "Make a canyon", "Send the dozen"] { swipe_to(phone, control) }

  expect page_and_save(tab) == before
  tab.set_frame_rate(4)
  tab.tap("Send the dozen")
  while not tab.is_visible(css(".verdict")) {
    phone.expect_whole_picture()
    wait(2s)
  }

  phone.expect_whole_picture()
  expect tally(tab) == "0 waiting, 0 flying, 12 delivered, 0 broken"

  swipe_to(phone, "Back to building")
  tab.tap("Back to building")
  bed = farmers_rig(three_farms).beds[0]
  phone.drag((bed.x, bed.y), (bed.x, bed.y - 300))
  expect bed_places(tab).starts_with("A {bed.x} {bed.y - 300} B")
}

test "a swipe from the middle of the picture scrolls the page, and mounts nothing" {
  set_time_limit(120s)
  phone = open_phone("First Crossing", 844, 390)
  (picture, (x, y)) = (phone.picture(), pixel_of(phone.tab, 1300, 900))
  phone.swipe(picture.x + x, picture.y + y, -120.0)
  expect phone.scrolled() > 80.0 and bed_places(phone.tab) == "A 570 580 B 1000 500"
}

type Doing = building | watching | editing

fn controls() -> Text {
  css("main :is(button, input, select, summary):not([role=tab])")
}

test "wherever a finger scrolls to, the whole picture shows, nothing changes, and no control is missed" {
  set_time_limit(600s)
  ((width, height), doing) = each(
    ((568, 320), Doing.editing),
    ((667, 375), Doing.watching),
    ((740, 280), Doing.building),
    ((844, 390), Doing.editing),
    ((960, 540), Doing.watching),
    ((1096, 411), Doing.editing),
  )
  phone = open_phone("Three Farms", width, height)
  tab = phone.tab
  tab.click("Make a canyon")
  if doing == :editing { tab.click("Edit the canyon") }
  if doing == :watching { tab.click("Skip to the end") }
  phone.scroll(-9000.0)
  before = page_and_save(tab)
  expect phone.scrolled() == 0.0 and not tab.overflows_horizontally(css("html"))

  // The swipes take turns: from the picture's sky, from the margin, and from among the controls.
  var seen = Set<Int>(), last = -1.0, swipes = 0
  while phone.scrolled() != last {
    last = phone.scrolled()
    phone.expect_whole_picture()
    (picture, sky) = (phone.picture(), pixel_of(tab, 2000, 1200))
    for index, box in tab.bounding_boxes(controls()) {
      if phone.shows(box) and not box.overlaps(picture) { seen.add(index) }
    }

    (x, y) = match swipes % 3 {
      0 => (phone.width - 150.0, phone.height - 10.0)
      1 => (picture.x + sky.0, picture.y + sky.1)
      else => (2.0, phone.height - 10.0)
    }

    phone.swipe(x, y, 1.0 - min(y, phone.height / 2.0))
    swipes += 1
  }

  expect seen.size == tab.bounding_boxes(controls()).size
  expect page_and_save(tab) == before
}

test "a swipe from the picture leaves a replay playing, and a tap there ends it" {
  set_time_limit(120s)
  phone = open_phone("First Crossing", 844, 390)
  phone.tab.tap("Play")
  phone.drag((1300, 500), (1300, 1200))
  expect phone.scrolled() > 80.0 and phone.tab.is_visible("Pause")
  phone.drag((1300, 500), (1300, 500))
  expect phone.tab.is_visible("Send the dozen") and bed_places(phone.tab) == "A 570 580 B 1000 500"
}

test "as a phone is turned, the log and a message keep to the column, clear of the picture" {
  set_time_limit(120s)
  tab = open_phone("First Crossing", 390, 844).tab
  tab.click("Make a canyon")
  tab.click("Edit the canyon")
  tab.click("Skip to the end")
  tab.resize(844, 390)
  set(tab, "Ropes", "9")
  picture = tab.bounding_box(canvas())
  for box in tab.bounding_boxes(css(".toast, .log td")) {
    expect picture.x + picture.width <= box.x and box.x + box.width <= 844.0
  }
}

test "a finger still taps and drags in the picture, up and down too, and the page stays put" {
  set_time_limit(120s)
  phone = open_phone("First Crossing", 844, 390)
  tab = phone.tab
  tab.click("Make a canyon")
  tab.click("Remove B")
  top = phone.scrolled()
  for (from, to, beds) in [
    ((800, 900), (800, 900), "A 570 580 B 800 900"),
    ((800, 900), (800, 400), "A 570 580 B 800 400"),
    ((1000, 900), (1300, 850), "A 570 580 B 800 400 C 1300 850"),
  ] {
    phone.drag(from, to)
    expect bed_places(tab) == beds and phone.scrolled() == top
  }

  tab.click("Edit the canyon")
  phone.drag((1760, 360), (1760, 760))
  expect tab.value("How far up the nest is") == "730"
}
