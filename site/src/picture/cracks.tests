import ../rules/levels { needle }

test "cracks in one place share a label, which names the eggs while they're few" {
  var delivery = Delivery(needle.canyon, needle.start)
  expect gather_cracks(delivery).is_empty()

  // They hit rock at 14.06 m/s, and stop in 5 mm.
  for (tick, which) in [(300, "Egg 1"), (620, "Eggs 1, 2, 3"), (3000, "12 eggs")] {
    delivery.run_until(tick)
    expect gather_cracks(delivery).map(group => group.label()) == ["{which}: 4,035 g"]
  }
}

test "a shared label gives the worst of its jolts" {
  cracks = Cracks { at: Point(0.0, 0.0), eggs: [1, 4], jolts: [41, 36] }
  expect cracks.label() == "Eggs 2, 5: up to 41 g"
}

test "a crack that's above the picture has a label that points up to it" {
  cracks = Cracks { at: Point.from_cm(2382, 1643), eggs: [0], jolts: [299] }
  expect cracks.label() == "↑ Egg 1: 299 g"
}

// The walls go up for 300 m.
type Across = Int where 0 <= it <= 2400
type Up = Int where 0 <= it <= 30_000

test "wherever an egg cracks, its circle is in the picture, and round it if that is" (
  x: Across,
  y: Up,
) {
  center = circle_for(Point.from_cm(x, y))
  expect center.x == F64(x) and 0.0 <= center.y <= 1350.0
  if y <= 1350 { expect center == Point.from_cm(x, y) }
}

// Places on a grid of 27 cm, about the picture's top edge, so that circles often overlap or touch.
type Across27 = Int where 0 <= it <= 12
type Up27 = Int where 42 <= it <= 58

// Whether two cracks are circled as one. Those above the picture are circled side by side.
fn are_together(a: (Int, Int), b: (Int, Int)) -> Bool {
  (across, up) = ((a.0 - b.0) * 27, (a.1 - b.1) * 27)
  match (a.1 * 27 > 1350, b.1 * 27 > 1350) {
    (true, true) => across.abs() < 108
    (false, false) => across * across + up * up < 108 * 108
    else => false
  }
}

test "each broken egg is in the earliest label whose first egg's circle overlaps its own" (
  places: [(Across27, Up27)?; 12],
) {
  groups = gather(List.filled_by(12, egg => {
    places[egg].map(((x, y)) => Crack { at: Point.from_cm(x * 27, y * 27), jolt: 100 + egg })
  }))

  firsts = groups.map(group => places[group.eggs[0]] else panic("only a broken egg has a label"))
  for egg, place in places {
    own = place.map(at => firsts.find_where(first => are_together(first, at)) else -1)
    for index, group in groups { expect group.eggs.has(egg) == (own == index) }
    expect own != -1
  }

  expect groups.map(group => group.eggs[0]) == groups.map(group => group.eggs[0]).sorted()
  for index, group in groups {
    expect group.at == Point.from_cm(firsts[index].0 * 27, firsts[index].1 * 27)
    expect group.eggs == group.eggs.sorted() and group.jolts == group.eggs.map(egg => 100 + egg)
  }
}
