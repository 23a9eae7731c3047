// At 7 m/s, v²/d is 49 / 0.4 = 122.5 m/s² on a resting bed, which is 12.5 g.
expect Cushion.resting_bed.jolt(7000) == 13
expect Cushion.slack_bed.jolt(7000) == 7
expect Cushion.hard.jolt(7000) == 1000
expect Cushion.hard.jolt(0) == 0

test "a jolt of exactly 20 g reads as 20, and the least bit more reads as 21" {
  expect Cushion.tight_bed.jolt(7000) == 20
  expect Cushion.tight_bed.jolt(7001) == 21
}
