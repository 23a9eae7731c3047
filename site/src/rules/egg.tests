import ./edge { Edge }
import ./flight { at_cm }

// An egg with a limit of 20 g, just after it has come straight down on something level.
fn landed(speed: Int, target: Target, cushion: Cushion) -> Egg {
  var egg = Egg(Body { place: at_cm(0, 1), velocity: Vector { y: -speed } }, 20)
  egg.release()
  edge = Edge { from: at_cm(-100, 0), to: at_cm(100, 0) }
  _ = egg.land(100, Surface { edge, target }, cushion, 0)
  egg
}

test "an egg survives exactly its limit, and cracks just over it" {
  at_limit = landed(7001, :bed(0), :tight_bed)
  expect at_limit.landings[0].impact == 7000 and at_limit.state == :flying
  expect landed(7002, :bed(0), :tight_bed).state == :broken
}

test "a slack bed saves an egg that a resting one would crack" {
  expect landed(10_000, :bed(0), :resting_bed).state == :broken
  expect landed(10_000, :bed(0), :slack_bed).state == :flying
}

test "even rock doesn't crack an egg that's set down gently" {
  expect landed(900, :rock, :hard).state == :stranded
  expect landed(1000, :rock, :hard).state == :broken
}

test "straw takes an egg, unless it comes in too fast" {
  expect landed(13_000, :nest(1), :straw).state == :delivered(1)
  expect landed(14_000, :nest(1), :straw).state == :broken
}

test "an egg that settles on a shut lid isn't delivered" {
  expect landed(900, :nest(1), :hard).state == :stranded
}

test "an egg that lands at 7 m/s stays in the bed for a tenth of a second" {
  egg = landed(7001, :bed(0), :resting_bed)
  expect not egg.is_airborne(119) and egg.is_airborne(120)
}
