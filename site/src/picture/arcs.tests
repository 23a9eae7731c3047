import ../rules/levels { levels }

test "cracks in one place share a label, which names the eggs while they're few" {
  var delivery = Delivery(levels[1].canyon, levels[1].start)
  expect gather_cracks(delivery).is_empty()

  // They hit rock at 14.06 m/s, and stop in 5 mm.
  for (tick, which) in [(300, "Egg 1"), (620, "Eggs 1, 2, 3"), (3000, "12 eggs")] {
    delivery.run_until(tick)
    expect gather_cracks(delivery).map(group => group.label()) == ["{which}: 4,035 g"]
  }
}

test "a shared label gives the worst of its jolts" {
  cracks = Cracks { at: Point(0.0, 0.0), eggs: [1, 4], jolts: [41, 36] }
  expect cracks.label() == "Eggs 2, 5: up to 41 g"
}

test "a crack that's above the picture has a label that points up to it" {
  cracks = Cracks { at: Point.from_cm(2382, 1643), eggs: [0], jolts: [299] }
  expect cracks.label() == "↑ Egg 1: 299 g"
}

// The walls go up for 300 m.
type Across = Int where 0 <= it <= 2400
type Up = Int where 0 <= it <= 30_000

test "wherever an egg cracks, its circle is in the picture, and round it if that is" (
  x: Across,
  y: Up,
) {
  center = circle_for(Point.from_cm(x, y))
  expect center.x == F64(x) and 0.0 <= center.y <= 1350.0
  if y <= 1350 { expect center == Point.from_cm(x, y) }
}
