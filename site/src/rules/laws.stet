// What a shell takes, and what a tick may do to an egg or a bed, in terms that the delivery's
// claims use. None of this is ever run.
import ./canyon { Canyon, Nest, Surface, Target }
import ./cushion { Cushion }
import ./delivery { Delivery }
import ./edge { meets, share_before }
import ./egg { Egg, Landing, lands_on }
import ./flight { Body, energy_of }
import ./tension { Tension }

// A speckled shell takes half of what the others do, rounded down to a whole g.
pub spec fn shell_limit(land: Canyon, egg: Int) -> Int {
  if land.speckled_egg is some(number) and number - 1 == egg { land.limit / 2 } else { land.limit }
}

// The landing that an egg has had in the course of one tick.
spec fn new_landing(before: Egg, after: Egg) -> Landing? {
  after.landings.get(before.landings.size)
}

// In one tick, an egg that's in the air falls freely with nothing in its way, or has one landing.
// That records how it was really moving, and the first thing that was really in its way.
pub spec fn moves_truly(before: Egg, after: Egg, surfaces: [Surface], tick: Int) -> Bool {
  if new_landing(before, after) is some(landing) {
    surface = Surface { edge: landing.edge, target: landing.target }
    return lands_on(before, after, surface, tick)
      and is_first_in_the_way(surface, before.body, surfaces)
  }

  // Without a landing, only the end of the 90 s can stop it.
  if after.state == :stranded and before.state != :stranded {
    return tick + 1 == 90 * 200 and after.body.place == before.body.place
  }

  if not after.is_airborne(tick) { return after.body == before.body }
  after.body == before.body.after(1) and has_clear_way(before.body, surfaces)
}

pub spec fn has_clear_way(body: Body, surfaces: [Surface]) -> Bool {
  every surface in surfaces { not meets(surface.edge, body.place, body.after(1).place) }
}

pub spec fn is_first_in_the_way(surface: Surface, body: Body, surfaces: [Surface]) -> Bool {
  (start, end) = (body.place, body.after(1).place)
  surfaces.has(surface) and meets(surface.edge, start, end) and every other in surfaces {
    if meets(other.edge, start, end) {
      share_before(surface.edge, start, end) <= share_before(other.edge, start, end)
    }
  }
}

pub spec fn cushion_of(tension: Tension) -> Cushion {
  match tension {
    :resting => :resting_bed
    :tight(_, _) => :tight_bed
    :slack(_) => :slack_bed
  }
}

// A landing of 1 m/s or more on its partner tightens a bed, and one on a tight bed slackens it.
spec fn cushion_after(was: Cushion, bed: Int, partner: Int?, landed: Landing?) -> Cushion {
  landing = landed else return was
  :bed(hit) = landing.target else return was
  if partner == hit and landing.impact >= 1000 { return :tight_bed }
  if hit == bed and was == :tight_bed { :slack_bed } else { was }
}

// That landing on its partner also sends it 30% of the energy, and one on the bed itself empties
// it.
spec fn stored_after(was: Int, bed: Int, partner: Int?, landed: Landing?) -> Int {
  landing = landed else return was
  :bed(hit) = landing.target else return was
  if partner == hit and landing.impact >= 1000 { return was + sent_by(landing, hit) }
  if hit == bed { 0 } else { was }
}

// Within a tick the eggs move in order. This is how a bed is once the `moved` ones have done so.
spec fn cushion_left_by(
  moved: [Egg],
  before: [Egg],
  was: Cushion,
  bed: Int,
  partner: Int?,
) -> Cushion {
  require moved.size <= before.size

  if moved.size == 0 { return was }
  last = moved.size - 1
  found = cushion_left_by(moved[..last], before, was, bed, partner)
  cushion_after(found, bed, partner, new_landing(before[last], moved[last]))
}

pub spec fn count_delivered(eggs: [Egg], nest: Int) -> Int {
  eggs.count(egg => egg.state is :delivered(index) and index == nest)
}

// A nest is straw until it has all that it wants. Its lid is as hard as rock.
spec fn nest_cushion(eggs: [Egg], nests: [Nest], nest: Int) -> Cushion? {
  if count_delivered(eggs, nest) < (try nests.get(nest)).wants { :straw } else { :hard }
}

// How a target is partway through the tick that began with `start`, once some eggs have `moved`.
pub spec fn cushion_awaiting(start: Delivery, moved: [Egg], target: Target) -> Cushion? {
  require moved.size <= 12

  match target {
    :bed(bed) => {
      was = cushion_of(try start.tensions.get(bed))
      cushion_left_by(moved, start.eggs, was, bed, start.rig.beds[bed].partner)
    }
    :nest(nest) => nest_cushion(moved + start.eggs[moved.size..], start.canyon.nests, nest)
    :underside(_) | :rock => :hard
  }
}

// If the `next` egg to move has landed, that records how its target really was.
pub spec fn is_truly_cushioned(start: Delivery, moved: [Egg], next: Egg) -> Bool {
  require moved.size < 12

  landing = new_landing(start.eggs[moved.size], next) else return true
  landing.cushion == cushion_awaiting(start, moved, landing.target)
}

// One egg's part of a tick. It finds things as they are, and changes only what its landing should.
pub spec fn takes_its_turn(before: Delivery, after: Delivery, egg: Int) -> Bool {
  require 0 <= egg < 12

  landed = new_landing(before.eggs[egg], after.eggs[egg])
  (every other in 0..12 { other == egg or after.eggs[other] == before.eggs[other] })
    and (if landed is some(landing) { landing.cushion == cushion_now(before, landing.target) })
    and gains_only_from_a_tight_bed(before.eggs[egg], after.eggs[egg])
    and after.tensions.size == before.tensions.size
    and every bed, was in before.tensions {
      (now, partner) = (after.tensions[bed], before.rig.beds[bed].partner)
      cushion_of(now) == cushion_after(cushion_of(was), bed, partner, landed)
        and now.stored() == stored_after(was.stored(), bed, partner, landed)
    }
}

spec fn cushion_now(delivery: Delivery, target: Target) -> Cushion? {
  match target {
    :bed(bed) => cushion_of(try delivery.tensions.get(bed))
    :nest(nest) => nest_cushion(delivery.eggs, delivery.canyon.nests, nest)
    :underside(_) | :rock => :hard
  }
}

// What all the landings on a bed have offered to its rope, which is 30% of each one's energy.
spec fn sent_from(bed: Int, eggs: [Egg]) -> Int {
  eggs.sum(egg => egg.landings.sum(landing => sent_by(landing, bed)))
}

spec fn sent_by(landing: Landing, bed: Int) -> Int {
  if landing.target is :bed(hit) and hit == bed {
    landing.impact * landing.impact * 30 / 100
  } else {
    0
  }
}

pub spec fn gains_only_by_rope(before: Delivery, after: Delivery) -> Bool {
  after.tensions.size == before.tensions.size and every index, bed in before.rig.beds {
    gain = after.tensions[index].stored() - before.tensions[index].stored()
    if bed.partner is some(partner) {
      gain <= sent_from(partner, after.eggs) - sent_from(partner, before.eggs)
    } else {
      gain <= 0
    }
  }
}

pub spec fn gains_only_from_a_tight_bed(before: Egg, after: Egg) -> Bool {
  energy_of(after.body) <= energy_of(before.body)
    or new_landing(before, after)?.cushion == :tight_bed
}
