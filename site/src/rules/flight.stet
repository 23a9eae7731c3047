// Free fall, and the units that the rules use.
//
// Time is in ticks of 5 ms, and speed is in millimeters a second. A place is measured in 400ths of
// a millimeter, which makes one tick's travel the sum of the speeds at its two ends. Every egg
// weighs the same, so energy is measured as a speed squared. In these units nothing is rounded.
import ./vector { Vector }

pub const ticks_per_second = 200
pub const units_per_cm = 4000

// The speed that a falling egg gains in a tick, at 9.8 m/s².
const gravity = 49

pub fn at_cm(x: Int, y: Int) -> Vector { Vector { x: x * units_per_cm, y: y * units_per_cm } }

pub data Body { place: Vector, velocity: Vector = Vector {} }

// The energy of its motion and its height together.
pub spec fn energy_of(body: Body) -> Int {
  body.velocity.x * body.velocity.x + body.velocity.y * body.velocity.y + 49 * body.place.y
}

pub fn Body.energy(self) -> Int {
  claim result == energy_of(self)

  @velocity.length_squared() + gravity * @place.y
}

pub fn Body.after(self, ticks: Int) -> Body {
  claim energy_of(result) == energy_of(self)
  claim result.velocity.x == @velocity.x and result.velocity.y == @velocity.y - 49 * ticks
  claim result.place.x == @place.x + 2 * @velocity.x * ticks

  velocity = Vector { x: @velocity.x, y: @velocity.y - gravity * ticks }
  Body { place: @place.plus(@velocity.plus(velocity).times(ticks)), velocity }
}

// How long it takes to fall freely to a later point of the same arc.
pub fn Body.ticks_until(self, later: Body) -> Int { (@velocity.y - later.velocity.y) / gravity }
