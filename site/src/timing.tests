import test_tabs { BrowserTab, css }
import ./helpers/drawn { drawn_rig }
import ./helpers/opening { open_level, open_with_rig }
import ./helpers/panel { borrow_farmers_rig }
import ./rules/delivery { Delivery }
import ./rules/history
import ./rules/levels { half_and_half, three_farms }
import ./rules/rig { bed_name }

with test_tabs

fn in_lane(name: Str, part: Str) -> Text { css(".lane[aria-label$={name}] {part}") }
fn energy(tab: BrowserTab) -> Text { tab.texts(css(".energy")).join("") }

test "the chart shows B tighten as the first egg lands on A, and then go slack" {
  tab = open_level("Half and Half")
  expect tab.count(css(".lane")) == 0
  borrow_farmers_rig(tab)
  expect tab.count(in_lane("A", ".visit")) == 12
  expect tab.texts(in_lane("B", ".visit")) == ["1", "2", "5", "6", "9", "10"]

  landing = tab.bounding_boxes(in_lane("A", ".visit"))[0]
  tight = tab.bounding_boxes(in_lane("B", ".tight"))[0]
  slack = tab.bounding_boxes(in_lane("B", ".slack"))[0]
  expect tight.x.is_near(landing.x + landing.width / 2.0, 1.0)
  expect slack.x.is_near(tight.x + tight.width, 1.0)

  // The egg falls 2.7 m to A, which takes 0.74 s. B is tight for 0.6 s more, until tick 268.
  tab.type("Replay position", "268")
  expect tab.bounding_box(in_lane("B", ".playhead")).x.is_near(slack.x, 1.0)
}

test "the energy starts in the eggs, and a landing stores a little of it" {
  tab = open_level("Half and Half")
  borrow_farmers_rig(tab)

  // Twelve eggs of 60 g, 10.8 m up and rolling at 2 m/s, have 77.6 J.
  expect energy(tab) == "Energy: 77.6 J in eggs + 0.0 J in trampolines + 0.0 J lost as heat"

  // The first meets A at 6.55 m/s, with 1.29 J. The rope takes 0.39 J, and 0.13 J is lost.
  tab.type("Replay position", "150")
  expect energy(tab) == "Energy: 77.2 J in eggs + 0.3 J in trampolines + 0.1 J lost as heat"
}

// How many pairs of the chart's numbers overlap.
fn overlaps(tab: BrowserTab) -> Int {
  boxes = tab.bounding_boxes(css(".visit"))
  List.filled_by(boxes.size, index => boxes[..index].count(it => it.overlaps(boxes[index]))).sum()
}

test "at the shortest interval, no egg's number covers another" {
  set_time_limit(120s)
  tab = open_level("Three Farms")
  borrow_farmers_rig(tab)
  tab.type("Time between eggs", "30")
  for width in [320, 390, 1280] {
    tab.resize(width, 800)
    expect tab.texts(in_lane("A", ".visit")).join(" ") == "1 2 3 4 5 6 7 8 9 9 10 11 11 12"
    expect tab.texts(in_lane("B", ".visit")).join(" ") == "1 2 3 4 5 6 7 8"
    expect overlaps(tab) == 0
  }
}

test "with a drawn rig, at any width, each number is whole, in its lane and at its time" {
  set_time_limit(300s)

  // The last rig has 188 landings on one bed.
  (level, seed) =
    each((half_and_half, 45), (half_and_half, 162), (half_and_half, 666), (three_farms, 438))
  built = drawn_rig(level, u32(seed))
  expected = history.lanes(Delivery(level.canyon, built).finished(), 0)
  tab = open_with_rig(level, built)
  end_tick = tab.attribute("Replay position", "max")?.to_float() else panic("a slider has an end")
  for width in [1280, 320, 700] {
    tab.resize(width, 800)
    expect overlaps(tab) == 0
    for bed, lane in expected {
      if built.beds[bed].partner is none or lane.visits.is_empty() { continue }
      name = bed_name(bed)
      track = tab.bounding_box(in_lane(name, ".track"))
      expect tab.texts(in_lane(name, ".visit")) == lane.visits.map(visit => "{visit.egg + 1}")
      for at, box in tab.bounding_boxes(in_lane(name, ".visit")) {
        time = F64(lane.visits[at].tick) / end_tick
        expect (box.x + box.width / 2.0).is_near(track.x + track.width * time, 0.5)
        expect track.y <= box.y and box.y + box.height <= track.y + track.height
        expect box.width > 15.8 and box.height > 18.8
      }
    }
  }
}
