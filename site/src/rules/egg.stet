// One egg's journey. Only this file can break an egg, or change how it moves.
import ./bounce { Bounce, hop_speed }
import ./canyon { Surface, Target }
import ./cushion { Cushion }
import ./edge { Edge }
import ./flight { Body, energy_of }
import ./tension { Energy }
import ./vector { Vector, is_at_most_speed_across, is_speed_across }

// A stranded egg has stopped short unbroken, and waits for the farmer to fetch it.
pub type State = queued | flying | stranded | delivered(nest: Int) | broken

// `edge` is the part of the target that was hit, `impact` is the speed into it, and `leaving` is
// the velocity of the bounce.
pub data Landing {
  tick: Int,
  target: Target,
  edge: Edge,
  cushion: Cushion,
  impact: Int,
  arrival: Body,
  leaving: Vector,
}

pub fn Landing.jolt(self) -> Int { @cushion.jolt(@impact) }

// Whether it's too hard for a shell that takes `limit` g.
pub fn Landing.cracks(self, limit: Int) -> Bool {
  claim result == is_too_hard(self, limit)

  @jolt() > limit
}

// Whether it's as slight as the hops of a rolling egg, which are neither heard nor charted.
pub fn Landing.is_slight(self) -> Bool { @impact < 500 }

// An egg stays in a bed for a moment, and for longer if it came in fast.
pub fn Landing.leaves_at(self) -> Int { @tick + @impact / 350 }

// The deceleration is v²/d, and one g is 9,800 millimeters a second squared.
pub spec fn is_too_hard(landing: Landing, limit: Int) -> Bool {
  landing.impact * landing.impact > limit * 9800 * landing.cushion.give
}

pub type Egg {
  pub readonly limit: Int,
  pub readonly body: Body,
  pub readonly state: State = :queued,
  pub readonly landings: List<Landing> = [],
}
  // An egg is broken if, and only if, one of its landings was over the limit.
  claim (@state == :broken) == (any landing in @landings { is_too_hard(landing, @limit) })
  // No landing is held to be faster than the egg was really going. `is_at_most_speed_across` says
  // that too, except for an edge of no length, where it lets any speed pass.
  claim every landing in @landings {
    speed = landing.arrival.velocity
    landing.impact * landing.impact <= speed.x * speed.x + speed.y * speed.y
  }
  // A landing is judged by the speed into what was hit, so a glancing one isn't taken for head-on.
  claim every landing in @landings {
    is_speed_across(
      landing.impact,
      landing.arrival.velocity,
      landing.edge.to.minus(landing.edge.from),
    )
  }
  // Rounding is never against the egg.
  claim every landing in @landings {
    is_at_most_speed_across(
      landing.impact,
      landing.arrival.velocity,
      landing.edge.to.minus(landing.edge.from),
    )
  }
  // An egg is delivered only by a landing in that nest's straw.
  claim if @state is :delivered(nest) {
    @landings.last() is some(last) and last.target == :nest(nest) and last.cushion == :straw
  }
  // And a landing in straw that doesn't crack it does deliver it.
  claim if @landings.last() is some(last)
      and last.cushion == :straw
      and last.target is :nest(nest) {
        @state == :delivered(nest) or is_too_hard(last, @limit)
      }
  claim every method { follows(old self, self) }

// Nothing is undone. An egg that's delivered, broken or stranded stays just as it is, none goes
// back up the chute, and no landing is forgotten or rewritten.
pub spec fn follows(before: Egg, after: Egg) -> Bool {
  if before.state is :delivered(_) | :broken | :stranded { return after == before }
  (after.state != :queued or after == before)
    and after.landings.size >= before.landings.size
    and every index, landing in before.landings { after.landings[index] == landing }
}

pub fn Egg.new(body: Body, limit: Int) -> Egg { Egg { body, limit } }

// The landing that cracked it.
pub fn Egg.crack(self) -> Landing? {
  claim (result is none) == (@state != :broken)
  claim if result is some(landing) { is_too_hard(landing, @limit) }

  @landings.last_where(landing => landing.cracks(@limit))
}

pub fn Egg.release(edit self) {
  if @state == :queued { @state = :flying }
}

// Whether it's in the air, and not sunk in a bed.
pub fn Egg.is_airborne(self, tick: Int) -> Bool {
  @state == :flying and tick >= (@landings.last()?.leaves_at() else 0)
}

pub fn Egg.fly(edit self) {
  require @state == :flying
  claim energy_of(@body) == energy_of(old @body)

  @body = @body.after(1)
}

pub fn Egg.strand(edit self) {
  claim energy_of(@body) <= energy_of(old @body)

  if @state != :flying { return }
  @state = :stranded
  @body.velocity = Vector {}
}

// The egg has had one more landing, which records how it was really moving, before and after.
pub spec fn lands_on(before: Egg, after: Egg, surface: Surface, tick: Int) -> Bool {
  landing = after.landings.get(before.landings.size) else return false
  after.landings.size == before.landings.size + 1
    and landing.tick == tick
    and landing.edge == surface.edge
    and landing.target == surface.target
    and landing.arrival == before.body
    and after.body.place == before.body.place
    and (after.state != :flying or after.body.velocity == landing.leaving)
}

// Which way a surface pushes an egg that's here: to the right if it's positive, or else the left.
spec fn push_from(edge: Edge, place: Vector) -> Int {
  (run_x, run_y) = (edge.to.x - edge.from.x, edge.to.y - edge.from.y)
  (run_y * (place.x - edge.from.x) - run_x * (place.y - edge.from.y)).sign() * run_y.sign()
}

// A slope of over 1 in 2 can't hold an egg, unless what it hit before pushes it the other way.
spec fn could_lie_on(edge: Edge, egg: Egg) -> Bool {
  2 * (edge.to.y - edge.from.y).abs() <= (edge.to.x - edge.from.x).abs()
    or (egg.landings.last() is some(last)
      and push_from(edge, egg.body.place) * push_from(last.edge, egg.body.place) < 0)
}

// Returns the energy that a rope can carry away from the landing.
pub fn Egg.land(edit self, tick: Int, surface: Surface, cushion: Cushion, boost: Energy) -> Energy {
  require @state == :flying
  claim energy_of(@body) + result <= energy_of(old @body) + boost
  claim @limit == old @limit
  claim lands_on(old self, self, surface, tick)
  claim @landings.last() is some(last)
    and last.cushion == cushion
    and result == last.impact * last.impact * cushion.pull / 100
  claim if @state == :stranded { could_lie_on(surface.edge, old self) }

  Bounce { impact, velocity, pull } = Bounce(@body.velocity, surface.edge.run(), cushion, boost)
  Surface { edge, target } = surface
  landing = Landing { tick, target, edge, cushion, impact, arrival: @body, leaving: velocity }
  @state = outcome(landing, @landings.last(), @limit)
  @body.velocity = if @state == :flying { velocity } else { Vector {} }
  @landings.push(landing)
  pull
}

// A landing as a value, with its pull, so that a claim can compare two.
fn landed_on(
  take egg: Egg,
  tick: Int,
  on: Surface,
  cushion: Cushion,
  boost: Energy,
) -> (Egg, Energy)? {
  if egg.state != :flying { return none }
  pull = egg.land(tick, on, cushion, boost)
  (egg, pull)
}

// Two eggs that differ only in their shells land alike and pull alike, even if one cracks. If
// neither does, they go on alike too.
pub proof fn shell_decides_only_the_crack(
  thin: Egg,
  plain: Egg,
  tick: Int,
  surface: Surface,
  cushion: Cushion,
  boost: Energy,
) {
  require thin.body == plain.body and thin.landings == plain.landings
  claim if landed_on(thin, tick, surface, cushion, boost) is some((a, pull_of_a))
      and landed_on(plain, tick, surface, cushion, boost) is some((b, pull_of_b)) {
    a.landings == b.landings
      and pull_of_a == pull_of_b
      and (a.state == :broken or b.state == :broken or (a.state == b.state and a.body == b.body))
  }
}

fn outcome(landing: Landing, previous: Landing?, limit: Int) -> State {
  claim (result == :broken) == is_too_hard(landing, limit)

  if landing.cracks(limit) { return :broken }
  if landing.cushion == :straw and landing.target is :nest(index) { return :delivered(index) }
  if comes_to_rest(landing, previous) { :stranded } else { :flying }
}

// A feeble bounce only stops an egg where it could lie: on a gentle slope, or wedged between two
// surfaces. Anywhere else it drops off, or rolls down.
fn comes_to_rest(landing: Landing, previous: Landing?) -> Bool {
  if not landing.is_feeble() or not landing.edge.is_under(landing.arrival.place) { return false }
  landing.edge.is_gentle()
    or (previous is some(last)
      and last.is_feeble()
      and landing.edge.wedges_with(last.edge, landing.arrival.place))
}

fn Landing.is_feeble(self) -> Bool { @leaving.length_squared() < hop_speed * hop_speed }
