// How an egg leaves a surface.
import ./cushion { Cushion }
import ./vector { Angle, Vector }

// An egg isn't round, so it rolls in little hops of this speed, paid for from its forward motion.
pub const hop_speed = 400

// `impact` is the speed into the surface, and `pull` is the energy that a rope can carry away.
pub data Bounce { impact: Int, velocity: Vector, pull: Int }

// `slope` is the angle of the surface, and `boost` is stored energy that it gives to the egg.
pub fn Bounce.new(velocity: Vector, slope: Angle, cushion: Cushion, boost: Int) -> Bounce {
  require boost >= 0

  // No more energy comes out than went in.
  claim result.velocity.length_squared() + result.pull <= velocity.length_squared() + boost
  claim result.pull >= 0
  claim result.impact * result.impact <= velocity.x * velocity.x + velocity.y * velocity.y

  // From here on, x is along the surface and y is across it.
  arriving = velocity.turned(slope.reversed())
  absorbed = arriving.y * arriving.y
  leaving = rebound(arriving, absorbed * cushion.spring / 100 + boost)
  pull = absorbed * cushion.pull / 100
  Bounce { impact: arriving.y.abs(), velocity: leaving.turned(slope), pull }
}

// Sends an egg back from a level surface, which returns this much energy to it.
fn rebound(arriving: Vector, returned: Int) -> Vector {
  require returned >= 0
  claim result.length_squared() <= arriving.x * arriving.x + returned

  total = arriving.x * arriving.x + returned
  lift = min(total, max(returned, hop_speed * hop_speed))
  along = (total - lift).isqrt()
  across = lift.isqrt()
  Vector {
    x: if arriving.x < 0 { -along } else { along },
    y: if arriving.y > 0 { -across } else { across },
  }
}
