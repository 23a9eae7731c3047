// Rigs and canyons that are drawn at random, from a seed. Tests name particular seeds, so a change
// to how these draw changes what those tests try.
import random
import ../rules/canyon { Canyon }
import ../rules/change { Change, changed }
import ../rules/delivery { Delivery }
import ../rules/design { Design, box_bounds }
import ../rules/levels { Level, levels }
import ../rules/rig { Rig }
import ./samples { farmers_rig }

pub fn drawn_rig(level: Level, seed: u32) -> Rig {
  rig_drawn_in(level.canyon, farmers_rig(level), seed)
}

// Beds that were strewn at random would seldom be hit. So this builds as a player does, from
// nothing or from `base`, and puts each bed where some egg's last hop passes.
fn rig_drawn_in(land: Canyon, base: Rig, seed: u32) -> Rig {
  var chance = random.new(seed)
  var built = if chance.below(2) == 0 { base } else { Rig() }
  built.interval = 30 + 5 * chance.below(55)
  zone = land.zone
  for _ in built.beds.size..land.max_beds - chance.below(2) {
    egg = Delivery(land, built).finished().eggs[chance.below(12)]
    place = egg.landings[egg.landings.size - 1].arrival.after(-chance.below(200)).place
    (x, y) = (place.x / 40_000 * 10, place.y / 40_000 * 10)
    tilt = if chance.below(3) == 0 { chance.below(171) - 85 } else { chance.below(61) - 25 }
    built.mount(x.clamp(zone.left, zone.right), y.clamp(zone.bottom, zone.top), tilt)
    (newest, other) = (built.beds.size - 1, chance.below(built.beds.size))
    if other != newest and built.rope_count() < land.max_ropes { built.tie(newest, other) }
  }

  built
}

// A copy of one of the seven canyons with a full shed and the whole box, after many edits.
pub fn drawn_design(seed: u32) -> Design {
  land = levels[seed % 7].canyon
  var plan = Design { ..Design("Drawn", land), max_beds: 6, max_ropes: 3, zone: box_bounds }
  for step in 0..150 {
    plan = changed(plan, drawn_change(plan, Int(seed) * 150 + step), Rig()) catch _ { continue }
  }

  plan
}

fn drawn_change(plan: Design, seed: Int) -> Change {
  var chance = random.new(seed)

  // Half of the places are on a coarse grid, which makes walls, ceilings and flat ledges.
  grid = if chance.below(2) == 0 { 1 } else { 100 }
  at = (400 + chance.below(2001) / grid * grid, 50 + chance.below(951) / grid * grid)
  (corner, nest) = (chance.below(plan.corners.size), chance.below(plan.nests.size))
  match chance.below(13) {
    0 => :limit(5 + chance.below(56))
    1 => :remove_corner(corner)
    2 => :add_nest
    3 => :remove_nest(nest)
    4 => :want(nest, chance.below(13))
    5 | 6 => :move_nest(nest, at)
    7 | 8 => :move_corner(corner, at)
    9 => :speckle(if chance.below(2) == 0 { none } else { 1 + chance.below(12) })
    else => :add_corner(corner, at)
  }
}

// A nest that was strewn at random would seldom be hit, so one is moved into some egg's last hop.
pub fn drawn_canyon(seed: u32) -> (Canyon, Rig) {
  plan = drawn_design(seed)
  built = rig_drawn_in(plan.canyon(), Rig(), seed)
  egg = Delivery(plan.canyon(), built).finished().eggs[seed % 12]
  place = egg.landings[egg.landings.size - 1].arrival.after(-Int(seed % 150)).place
  moved = changed(plan, :move_nest(0, (place.x / 4000, place.y / 4000)), built) catch _ { plan }
  (moved.canyon(), built)
}
