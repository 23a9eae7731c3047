const two_pairs = rig_of([(1, 0, 0), (2, 0, 0), (3, 0, 0), (4, 0, 0)], ropes: [(0, 2), (1, 3)])

fn partners(rig: Rig) -> Text {
  rig.beds.map(bed => bed.partner.map(other => bed_name(other)) else "-").join("")
}

test "a bed tilted by 30 degrees has its right end 60 cm below its middle" {
  edge = Bed { x: 500, y: 400, tilt: 30 }.edge()
  expect edge.from.y == at_cm(0, 460).y and edge.to.y == at_cm(0, 340).y
  expect edge.to.x / units_per_cm == 603
}

test "at every tilt, a bed is 2.4 m long, centered where it's mounted, and at that angle" {
  for tilt in -85..=85 {
    edge = Bed { x: 500, y: 400, tilt }.edge()
    (across, down) = (F64(edge.to.x - edge.from.x), F64(edge.from.y - edge.to.y))
    expect edge.from.plus(edge.to) == at_cm(1000, 800)
    expect (across.hypot(down) / 4000.0).is_near(240.0, 0.001)
    expect down.atan2(across).to_degrees().is_near(F64(tilt), 0.001)
  }
}

test "tying two beds frees their old partners" {
  var rig = two_pairs
  expect partners(rig) == "CDAB" and rig.rope_count() == 2
  rig.tie(0, 1)
  expect partners(rig) == "BA--" and rig.rope_count() == 1
}

test "removing a bed takes its rope, and leaves the other pair tied" {
  var rig = two_pairs
  rig.remove(0)
  expect rig.beds.map(bed => bed.x) == [2, 3, 4]
  expect partners(rig) == "C-A"
}

test "a saved rig reads back, unless it has a rope to nowhere" {
  expect json.try_decode<Rig>(json.encode(two_pairs)) == two_pairs
  expect json.try_decode<Rig>(`{"beds":[{"x":1,"y":1,"partner":5}],"interval":80}`) is none
}
