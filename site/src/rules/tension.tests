fn later(tension: Tension, ticks: Int) -> Tension {
  var now = tension
  for _ in 0..ticks { now = now.after_tick() }
  now
}

const pulled = Tension.resting.after_pull(1_000_000)

test "a pulled bed is tight for 0.6 s, then slack for 0.6 s, and then at rest" {
  expect later(pulled, 119).cushion() == :tight_bed
  expect later(pulled, 120).cushion() == :slack_bed
  expect later(pulled, 239).cushion() == :slack_bed
  expect later(pulled, 240).cushion() == :resting_bed
}

test "about a quarter of a pull leaks away in half a second" {
  expect later(pulled, 100).stored() / 10_000 == 74
}

test "a second pull adds to the first, and starts the time again" {
  expect later(pulled, 1).after_pull(5000) == :tight(1_002_000, 120)
}

test "a landing leaves a tight bed slack, and any other as it was" {
  expect pulled.after_landing() == :slack(120)
  expect Tension.slack(7).after_landing() == :slack(7)
  expect Tension.resting.after_landing() == :resting
}
