// The rules hold an egg still while it's in a bed. The picture shows it sinking and rising.
import math { pi }
import ../rules/egg { Landing }
import ./point { Point }

// The direction in which the egg pressed on the surface.
fn pressing(landing: Landing) -> Point {
  change = landing.arrival.velocity.minus(landing.leaving)
  Point(F64(change.x), -F64(change.y)) / max(F64(change.length_squared()).sqrt(), 1.0)
}

// Where the egg is at this tick, or `beyond` it, if it's still in the bed.
pub fn sunk_place(landing: Landing, tick: Int, beyond: F64 = 0.0) -> Point? {
  if landing.target is not :bed(_) or tick >= landing.leaves_at() { return none }
  progress = F64(tick - landing.tick) / F64(landing.leaves_at() - landing.tick)
  depth = F64(landing.cushion.give) / 10.0 * min(F64(landing.impact) / 5000.0, 1.0)
  Point.from_place(landing.arrival.place)
    + pressing(landing) * (depth * (progress * pi).sin() + beyond)
}
