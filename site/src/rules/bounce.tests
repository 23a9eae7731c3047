const level = Vector { x: 1_000_000 }
const falling = Vector { x: 2000, y: -10_000 }

// Each rounding costs up to a millimeter a second.
fn is_about(velocity: Vector, x: Int, y: Int) -> Bool {
  (velocity.x - x).abs() <= 5 and (velocity.y - y).abs() <= 5
}

test "a resting bed returns 60% of the fall, offers 30% to its rope and keeps the forward speed" {
  bounce = Bounce(falling, level, :resting_bed, 0)
  expect is_about(bounce.velocity, 2000, 7746)
  expect bounce.impact == 9999 and bounce.pull == 29_994_000
}

test "a tight bed adds what it has stored" {
  // 65 + 16 is 9 squared.
  expect is_about(Bounce(falling, level, :tight_bed, 16_000_000).velocity, 2000, 9000)
}

test "a slack bed gives the lowest bounce" {
  expect is_about(Bounce(falling, level, :slack_bed, 0).velocity, 2000, 6325)
}

test "a bed that slopes down to the right throws a falling egg to the right" {
  slope = Vector { x: 1_000_000, y: -1_000_000 }
  expect is_about(Bounce(Vector { y: -10_000 }, slope, :resting_bed, 0).velocity, 8873, -1127)
}

test "an egg that comes from below is sent back down" {
  expect is_about(Bounce(falling.times(-1), level, :resting_bed, 0).velocity, -2000, -7746)
}

test "a rolling egg pays for its hop by slowing down" {
  expect is_about(Bounce(Vector { x: 500 }, level, :hard, 0).velocity, 300, 400)
}
