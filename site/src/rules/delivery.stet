// A dozen eggs on their way across, one tick at a time.
import ./canyon { Canyon, Surface }
import ./cushion { Cushion }
import ./edge { meets }
import ./egg { Egg, follows, is_too_hard, lands_on }
import ./flight { energy_of, ticks_per_second }
import ./laws {
  count_delivered, cushion_awaiting, gains_only_by_rope, is_truly_cushioned, moves_truly,
  shell_limit, takes_its_turn,
}
import ./rig { Rig }
import ./tension { Tension }

pub const dozen = 12

// A pull with less energy than this doesn't turn the pulleys. It's a landing of about 1 m/s.
const least_pull = 300_000

// An egg that's still rattling about after this long is stranded, so that every delivery ends.
const last_tick = 90 * ticks_per_second

// The eggs and the beds have the same order here as in the chute and the rig.
pub type Delivery {
  pub readonly canyon: Canyon,
  pub readonly rig: Rig,
  pub readonly eggs: List<Egg>,
  pub readonly tensions: List<Tension>,
  pub readonly tick: Int = 0,
  surfaces: List<Surface>,
}
  claim @eggs.size == 12
  claim @tensions.size == @rig.beds.size
  claim every index, egg in @eggs { egg.limit == shell_limit(@canyon, index) }
  // A nest never has more than it wants.
  claim every index, nest in @canyon.nests { count_delivered(@eggs, index) <= max(nest.wants, 0) }
  // An egg is in the chute until its turn comes, and no longer.
  claim every index, egg in @eggs {
    if egg.state == :queued { @tick <= turn_of(index, @rig) } else { @tick >= turn_of(index, @rig) }
  }
  claim if @tick >= last_tick {
    every egg in @eggs { egg.state != :flying }
  }
  claim every method {
    @canyon == old @canyon and @rig == old @rig and @surfaces == old @surfaces
  }
  claim every method {
    every index in 0..12 { follows(old @eggs[index], @eggs[index]) }
  }
  // The eggs and the trampolines together never gain energy.
  claim every method { total_energy(self) <= total_energy(old self) }
  claim total_energy(self) <= 12 * energy_of(@canyon.start())
  // A bed gains no more than the landings on its own partner have sent it meanwhile.
  claim every method { gains_only_by_rope(old self, self) }
  // A bed with no rope is always at rest, and so stores nothing.
  claim every index, bed in @rig.beds { bed.partner is not none or @tensions[index] == :resting }

// The interval is in hundredths of a second, and each of those is two ticks.
spec fn turn_of(egg: Int, rig: Rig) -> Int { 2 * egg * rig.interval }

pub fn Delivery.new(canyon: Canyon, rig: Rig) -> Delivery {
  claim every tension in result.tensions { tension.stored() == 0 }
  claim result.canyon == canyon and result.rig == rig and result.surfaces == canyon.surfaces(rig)
  claim every egg in result.eggs {
    egg.state == :queued and egg.body == canyon.start() and egg.landings.is_empty()
  }

  eggs = List.filled_by(dozen, index => Egg(canyon.start(), canyon.limit_for(index)))
  tensions = List.filled(rig.beds.size, Tension.resting)
  spec in_each = energy_of(canyon.start())
  proof sum_bounds(eggs, egg => energy_of(egg.body), in_each, in_each)
  Delivery { canyon, rig, eggs, tensions, surfaces: canyon.surfaces(rig) }
}

// An egg is broken if, and only if, it has had a landing over its shell's limit.
pub proof fn cracks_only_over_the_limit(delivery: Delivery) {
  claim every index, egg in delivery.eggs {
    (egg.state == :broken)
      == (any landing in egg.landings { is_too_hard(landing, shell_limit(delivery.canyon, index)) })
  }

  // No other egg pays for the speckled one's thin shell.
  claim delivery.eggs.count(egg => egg.limit != delivery.canyon.limit) <= 1
  claim if delivery.canyon.speckled_egg is none {
    every egg in delivery.eggs { egg.limit == delivery.canyon.limit }
  }
}

pub data Tally { waiting: Int, flying: Int, delivered: Int, broken: Int }

pub fn Delivery.tally(self) -> Tally {
  claim result.waiting + result.flying + result.delivered + result.broken == 12
  claim result.flying == @eggs.count(egg => egg.state == :flying)
  claim result.delivered == @eggs.count(egg => egg.state is :delivered(_))
  claim result.broken == @eggs.count(egg => {
    any landing in egg.landings { is_too_hard(landing, egg.limit) }
  })

  Tally {
    waiting: @eggs.count(egg => egg.state is :queued | :stranded),
    flying: @eggs.count(egg => egg.state is :flying),
    delivered: @eggs.count(egg => egg.state is :delivered(_)),
    broken: @eggs.count(egg => egg.state is :broken),
  }
}

pub fn Delivery.is_over(self) -> Bool { not @eggs.any(egg => egg.state is :queued | :flying) }

pub spec fn total_energy(delivery: Delivery) -> Int {
  delivery.eggs.sum(egg => energy_of(egg.body)) + delivery.tensions.sum(tension => tension.stored())
}

pub fn Delivery.egg_energy(self) -> Int { @eggs.sum(egg => egg.body.energy()) }
pub fn Delivery.stored_energy(self) -> Int { @tensions.sum(tension => tension.stored()) }

pub fn Delivery.count_in(self, nest: Int) -> Int {
  claim result == count_delivered(@eggs, nest)

  @eggs.count(egg => egg.state == :delivered(nest))
}

pub fn Delivery.is_full(self, nest: Int) -> Bool { @count_in(nest) >= @canyon.nests[nest].wants }

pub fn Delivery.release_tick(self, egg: Int) -> Int { egg * @rig.interval * ticks_per_second / 100 }

pub fn Delivery.run_until(edit self, tick: Int) {
  while @tick < tick { @step() }
}

// The same delivery, once every egg has come to rest.
pub fn Delivery.finished(take self) -> Delivery {
  // The page runs this after each change to the rig, and would hang if it went on for ever.
  claim terminates
  claim result.tick <= max(old @tick, 90 * ticks_per_second)
  claim every egg in result.eggs { egg.state is :delivered(_) | :broken | :stranded }

  while not @is_over() {
    decreases last_tick - @tick

    @step()
  }

  self
}

pub fn Delivery.step(edit self) {
  claim @tick == old @tick + 1
  claim every egg in 0..12 {
    moves_truly(old @eggs[egg], @eggs[egg], @surfaces, old @tick)
  }

  // Each landing is judged by how its bed, nest or rock really was, even if another egg changed
  // that in the same tick.
  claim every egg in 0..12 { is_truly_cushioned(old self, @eggs[..egg], @eggs[egg]) }

  // Only a tight bed ever adds to an egg's energy.
  claim every egg in 0..12 { laws.gains_only_from_a_tight_bed(old @eggs[egg], @eggs[egg]) }

  for egg in 0..dozen {
    invariant total_energy(self) <= total_energy(old self)
    invariant gains_only_by_rope(old self, self)
    invariant every done in 0..egg {
      laws.gains_only_from_a_tight_bed(old @eggs[done], @eggs[done])
    }

    invariant @tick == old @tick
    invariant every later in egg..12 { @eggs[later] == old @eggs[later] }
    invariant every done in 0..egg { moves_truly(old @eggs[done], @eggs[done], @surfaces, @tick) }
    invariant every done in 0..egg { is_on_time(@eggs[done], @tick, turn_of(done, @rig)) }
    invariant every done in 0..egg { is_truly_cushioned(old self, @eggs[..done], @eggs[done]) }
    invariant every bed in 0..@tensions.size {
      laws.cushion_of(@tensions[bed]) == cushion_awaiting(old self, @eggs[..egg], :bed(bed))
    }

    spec before = @eggs
    prove before == before[..egg] + (old @eggs)[egg..]
    @advance(egg)
    prove every done in 0..=egg { @eggs[..done] == before[..done] }
    prove @eggs[..egg + 1][..egg] == before[..egg]
    prove is_truly_cushioned(old self, before[..egg], @eggs[egg])
  }

  for bed in 0..@tensions.size { @tensions[bed] = @tensions[bed].after_tick() }

  @tick += 1
}

spec fn is_on_time(egg: Egg, tick: Int, turn: Int) -> Bool {
  match egg.state {
    :queued => tick != turn
    :flying => tick != last_tick - 1
    else => true
  }
}

fn Delivery.advance(edit self, egg: Int) {
  require 0 <= egg < dozen
  claim @tick == old @tick and is_on_time(@eggs[egg], @tick, turn_of(egg, @rig))
  claim moves_truly(old @eggs[egg], @eggs[egg], @surfaces, @tick)
  claim takes_its_turn(old self, self, egg)

  if @tick == @release_tick(egg) { @eggs[egg].release() }
  if @tick == last_tick - 1 { @eggs[egg].strand() }
  if not @eggs[egg].is_airborne(@tick) { return }
  if @surface_ahead(egg) is some(surface) { @land(egg, surface) } else { @eggs[egg].fly() }
}

// Where beds cross, one tick's move can pass through both, and the egg lands on the nearer.
fn Delivery.surface_ahead(self, egg: Int) -> Surface? {
  require 0 <= egg < dozen
  claim if result is some(surface) {
    laws.is_first_in_the_way(surface, @eggs[egg].body, @surfaces)
  } else {
    laws.has_clear_way(@eggs[egg].body, @surfaces)
  }

  body = @eggs[egg].body
  next = body.after(1)
  in_the_way = @surfaces.filter(surface => surface.edge.blocks(body.place, next.place))
  prove in_the_way == @surfaces.filter(surface => meets(surface.edge, body.place, next.place))

  in_the_way.min_by(surface => surface.edge.met_at(body.place, next.place))
}

// The egg bounces from where it is, just short of the surface, so it can't end up inside anything.
fn Delivery.land(edit self, egg: Int, surface: Surface) {
  require 0 <= egg < dozen
  claim takes_its_turn(old self, self, egg)
  claim lands_on(old @eggs[egg], @eggs[egg], surface, @tick) and @tick == old @tick

  match surface.target {
    :bed(bed) => @land_on_bed(egg, surface, bed)
    :nest(nest) if not @is_full(nest) => _ = @eggs[egg].land(@tick, surface, :straw, 0)
    :nest(_) | :underside(_) | :rock => _ = @eggs[egg].land(@tick, surface, :hard, 0)
  }
}

fn Delivery.land_on_bed(edit self, egg: Int, surface: Surface, bed: Int) {
  require 0 <= egg < dozen and surface.target == :bed(bed)
  claim takes_its_turn(old self, self, egg)
  claim lands_on(old @eggs[egg], @eggs[egg], surface, @tick) and @tick == old @tick

  tension = @tensions[bed]
  pull = @eggs[egg].land(@tick, surface, tension.cushion(), tension.stored())
  spec impact = @eggs[egg].landings[@eggs[egg].landings.size - 1].impact
  prove impact >= 0 and pull == impact * impact * 30 / 100
  proof least_pull_is_one_meter_a_second(impact)
  @tensions[bed] = tension.after_landing()
  if pull >= least_pull and @rig.beds[bed].partner is some(partner) {
    @tensions[partner] = @tensions[partner].after_pull(pull)
  }
}

proof fn least_pull_is_one_meter_a_second(impact: Int) {
  require impact >= 0
  claim (impact * impact * 30 / 100 >= least_pull) == (impact >= 1000)
}
