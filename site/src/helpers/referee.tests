// A referee that watches every tick of a delivery. It has its own geometry and its own figures, so
// that a slip in the rules isn't also a slip here.
import ../rules/canyon { Canyon, Surface }
import ../rules/delivery { Delivery }
import ../rules/egg { Egg, Landing }
import ../rules/rig { Rig }
import ./geometry { all_surfaces, crossing, is_in_open_air, speed_into }
import ./marble { is_held_up }

// Plays a delivery to its end, and fails the test at the first tick that breaks a rule.
pub fn refereed(land: Canyon, built: Rig) -> Delivery {
  expect land.allows(built)
  surfaces = all_surfaces(land, built)
  var delivery = Delivery(land, built), beds = List.filled(built.beds.size, BedModel {})
  while not delivery.is_over() {
    (eggs, energy) = (delivery.eggs, delivery.egg_energy() + delivery.stored_energy())
    delivery.step()
    expect delivery.egg_energy() + delivery.stored_energy() <= energy
    for index, egg in delivery.eggs {
      judge_tick(land, surfaces, index + 1, eggs[index], egg)
      for landing in egg.landings[eggs[index].landings.size..] {
        note_landing(edit beds, built, landing)
      }
    }

    judge_beds(edit beds, delivery)
  }

  for egg in delivery.eggs {
    if egg.state == :stranded { expect is_held_up(surfaces, egg.body.place) }
  }

  for index, nest in land.nests { expect delivery.count_in(index) <= nest.wants }
  delivery
}

fn judge_tick(land: Canyon, surfaces: [Surface], number: Int, before: Egg, after: Egg) {
  start = before.body.place
  if after.landings.size == before.landings.size {
    if after.body.place == start { return }
    expect surfaces.all(surface => crossing(surface.edge, start, after.body.place) is none)
    return
  }

  landing = after.landings[before.landings.size]
  expect landing.arrival == before.body and is_in_open_air(land, after.body.place)

  // It landed on the first thing in its way, at its speed into that, give or take the rounding.
  (velocity, end) = (before.body.velocity, before.body.after(1).place)
  soonest = surfaces.filter_map(surface => crossing(surface.edge, start, end)).min()
  rounding = 1.0 + F64(velocity.x.abs() + velocity.y.abs()) / 10_000.0
  expect soonest is not none
  expect surfaces.any(surface => {
    crossing(surface.edge, start, end) == soonest
      and surface.target == landing.target
      and F64(landing.impact).is_near(speed_into(surface.edge, velocity), rounding)
  })

  // The rounding is never upward. The millionth is for the referee's own floating point.
  expect F64(landing.impact) <= speed_into(landing.edge, velocity) + 0.000_001

  in_g = F64(landing.impact * landing.impact) / (9800.0 * give_of(landing))
  share = if land.speckled_egg == number { 0.5 } else { 1.0 }
  expect (after.state == :broken) == (in_g > (F64(land.limit) * share).floor())
}

fn give_of(landing: Landing) -> F64 {
  match (landing.target, landing.cushion) {
    (:bed(_), :tight_bed) => 250.0
    (:bed(_), :resting_bed) => 400.0
    (:bed(_), :slack_bed) => 750.0
    (:nest(_), :straw) => 900.0
    (:nest(_) | :underside(_) | :rock, :hard) => 5.0
    else => panic("there's no such surface")
  }
}

// The referee's own account of a bed, which goes by the clock and doesn't count down.
data BedModel { tight_until: Int = 0, slack_until: Int = 0, stored: F64 = 0.0 }

fn BedModel.label_at(self, tick: Int) -> Str {
  if tick < @tight_until { "tight" } else if tick < @slack_until { "slack" } else { "at rest" }
}

fn note_landing(edit beds: List<BedModel>, built: Rig, landing: Landing) {
  :bed(bed) = landing.target else return
  now = landing.tick
  expect landing.cushion.label == beds[bed].label_at(now)
  if now < beds[bed].tight_until { beds[bed] = BedModel { slack_until: now + 120 } }
  if landing.impact >= 1000 and built.beds[bed].partner is some(partner) {
    stored = beds[partner].stored + 0.3 * F64(landing.impact * landing.impact)
    beds[partner] = BedModel { tight_until: now + 120, slack_until: now + 240, stored }
  }
}

fn judge_beds(edit beds: List<BedModel>, delivery: Delivery) {
  for index, tension in delivery.tensions {
    edit bed = beds[index]
    bed.stored = if delivery.tick < bed.tight_until { bed.stored * 0.997 } else { 0.0 }
    expect tension.cushion().label == bed.label_at(delivery.tick)

    // Each tick's leak is rounded by less than 1, and that error leaks too, so it's under 1 /
    // 0.003.
    expect F64(tension.stored()).is_near(bed.stored, 334.0)
  }
}
