// How an egg leaves a surface.
import ./cushion { Cushion }
import ./vector { Angle, Vector, is_at_most_speed_across, is_speed_across }

// An egg isn't round, so it rolls in little hops of this speed, paid for from its forward motion.
pub const hop_speed = 400

// `impact` is the speed into the surface, and `pull` is the energy that a rope can carry away.
pub data Bounce { impact: Int, velocity: Vector, pull: Int }

// `run` points along the surface, and `boost` is stored energy that it gives to the egg.
pub fn Bounce.new(velocity: Vector, run: Vector, cushion: Cushion, boost: Int) -> Bounce {
  require boost >= 0

  // No more energy comes out than went in.
  claim result.velocity.length_squared() + result.pull <= velocity.length_squared() + boost
  claim result.pull >= 0
  claim result.pull == result.impact * result.impact * cushion.pull / 100
  claim is_speed_across(result.impact, velocity, run)
  claim is_at_most_speed_across(result.impact, velocity, run)

  // This follows from the claim above, unless `run` has no length, when that one says nothing.
  claim result.impact * result.impact <= velocity.x * velocity.x + velocity.y * velocity.y

  // From here on, x is along the surface and y is across it.
  slope = Angle.toward(run)
  arriving = velocity.turned(slope.reversed())
  proof vector.turning_finds_speed_across(velocity, run)
  absorbed = arriving.y * arriving.y
  leaving = rebound(arriving, absorbed * cushion.spring / 100 + boost)

  // Turning may round this speed up, which mustn't crack a shell.
  impact = min(arriving.y.abs(), velocity.speed_across(run))
  proof vector.no_more_than_speed_across(impact, velocity, run)
  pull = impact * impact * cushion.pull / 100
  Bounce { impact, velocity: leaving.turned(slope), pull }
}

// Sends an egg back from a level surface, which returns this much energy to it.
fn rebound(arriving: Vector, returned: Int) -> Vector {
  require returned >= 0
  claim result.length_squared() <= arriving.x * arriving.x + returned

  total = arriving.x * arriving.x + returned
  lift = min(total, max(returned, hop_speed * hop_speed))
  along = (total - lift).isqrt()
  across = lift.isqrt()
  Vector {
    x: if arriving.x < 0 { -along } else { along },
    y: if arriving.y > 0 { -across } else { across },
  }
}
