// Rigs are drawn in the seven real canyons, and a referee watches every tick. It has its own
// geometry and its own figures, so that a slip in the rules isn't also a slip here.
import random
import ./canyon { Canyon, Surface, Target }
import ./change { changed, drawn_design }
import ./cushion { Cushion }
import ./delivery { Delivery }
import ./edge { Edge }
import ./egg { Egg, Landing }
import ./flight { Body, at_cm }
import ./levels { Level, first_crossing, half_and_half, levels, three_farms }
import ./rig { Rig, bed_name, rig_of }
import ./vector { Vector }

fn all_surfaces(land: Canyon, built: Rig) -> List<Surface> {
  var outlines: List<(Target, List<(Int, Int)>)> = [
    (:rock, land.ground),
    (:rock, [(16, 0), (16, 30_000)]),
    (:rock, [(2384, 0), (2384, 30_000)]),
  ]
  for index, nest in land.nests {
    (left, right, top) = (nest.x - 150, nest.x + 150, nest.y + 60)
    outlines.push((:nest(index), [(left, nest.y), (left, top), (right, top), (right, nest.y)]))
    outlines.push((:underside(index), [(left, nest.y), (right, nest.y)]))
  }

  var found = List<Surface>()
  for (target, corners) in outlines {
    places = corners.map(((x, y)) => at_cm(x, y))
    for end in 1..places.size {
      found.push(Surface { edge: Edge { from: places[end - 1], to: places[end] }, target })
    }
  }

  for index, bed in built.beds {
    found.push(Surface { edge: bed.edge(), target: :bed(index) })
  }

  found
}

// How far through a move it meets an edge, from 0 to 1, by solving for where the two lines cross.
// A move that only starts on an edge is leaving it.
fn crossing(edge: Edge, start: Vector, end: Vector) -> F64? {
  (move_x, move_y) = (end.x - start.x, end.y - start.y)
  (run_x, run_y) = (edge.to.x - edge.from.x, edge.to.y - edge.from.y)
  (gap_x, gap_y) = (edge.from.x - start.x, edge.from.y - start.y)
  determinant = F64(move_x * run_y - move_y * run_x)
  through_move = F64(gap_x * run_y - gap_y * run_x) / determinant
  along_edge = F64(gap_x * move_y - gap_y * move_x) / determinant
  if 0.0 < through_move <= 1.0 and 0.0 <= along_edge <= 1.0 { through_move } else { none }
}

fn speed_into(edge: Edge, velocity: Vector) -> F64 {
  angle = F64(edge.to.y - edge.from.y).atan2(F64(edge.to.x - edge.from.x))
  (F64(velocity.y) * angle.cos() - F64(velocity.x) * angle.sin()).abs()
}

// Going straight up from the open air crosses the ground twice under an overhang, or not at all.
fn is_in_open_air(land: Canyon, place: Vector) -> Bool {
  (x, y) = (F64(place.x) / 4000.0, F64(place.y) / 4000.0)
  corners = land.ground.map(corner => (F64(corner.0), F64(corner.1)))
  var crossings = 0
  for end in 1..corners.size {
    ((x0, y0), (x1, y1)) = (corners[end - 1], corners[end])
    if (x0 <= x) != (x1 <= x) and y0 + (y1 - y0) * (x - x0) / (x1 - x0) >= y { crossings += 1 }
  }

  16.0 < x < 2384.0 and crossings % 2 == 0
}

fn judge_tick(land: Canyon, surfaces: [Surface], number: Int, before: Egg, after: Egg) {
  start = before.body.place
  if after.landings.size == before.landings.size {
    if after.body.place == start { return }
    expect surfaces.all(surface => crossing(surface.edge, start, after.body.place) is none)
    return
  }

  landing = after.landings[before.landings.size]
  expect landing.arrival == before.body and is_in_open_air(land, after.body.place)

  // It landed on the first thing in its way, at its speed into that, give or take the rounding.
  (velocity, end) = (before.body.velocity, before.body.after(1).place)
  soonest = surfaces.filter_map(surface => crossing(surface.edge, start, end)).min()
  rounding = 1.0 + F64(velocity.x.abs() + velocity.y.abs()) / 10_000.0
  expect soonest is not none
  expect surfaces.any(surface => {
    crossing(surface.edge, start, end) == soonest
      and surface.target == landing.target
      and F64(landing.impact).is_near(speed_into(surface.edge, velocity), rounding)
  })

  // The rounding is never upward. The millionth is for the referee's own floating point.
  expect F64(landing.impact) <= speed_into(landing.edge, velocity) + 0.000_001

  in_g = F64(landing.impact * landing.impact) / (9800.0 * give_of(landing))
  share = if land.speckled_egg == number { 0.5 } else { 1.0 }
  expect (after.state == :broken) == (in_g > (F64(land.limit) * share).floor())
}

// How a place lies by an edge: how far from it in centimeters, whether over it, and on what slope.
data Bearing { distance: F64, is_over: Bool, degrees: F64 }

fn bearing_from(edge: Edge, place: Vector) -> Bearing {
  (run_x, run_y) = (F64(edge.to.x - edge.from.x), F64(edge.to.y - edge.from.y))
  (gap_x, gap_y) = (F64(place.x - edge.from.x), F64(place.y - edge.from.y))
  along = ((gap_x * run_x + gap_y * run_y) / (run_x * run_x + run_y * run_y)).clamp(0.0, 1.0)
  Bearing {
    distance: (gap_x - along * run_x).hypot(gap_y - along * run_y) / 4000.0,
    is_over: run_x != 0.0 and gap_y > gap_x * run_y / run_x,
    degrees: run_y.abs().atan2(run_x.abs()).to_degrees(),
  }
}

// A gap of 1 mm at an edge's lower end wedges an egg, so each gets a level floor.
fn with_gaps_closed(edges: [Edge]) -> List<Edge> {
  var all: List<Edge> = edges
  for end in edges.map(edge => if edge.from.y < edge.to.y { edge.from } else { edge.to }) {
    for other in edges {
      run = other.run()
      if run.y == 0 or not (0.0 < bearing_from(other, end).distance <= 0.1) { continue }
      x = other.from.x + (end.y - other.from.y) * run.x / run.y
      all.push(Edge { from: end, to: Vector { x: x + (x - end.x).sign(), y: end.y } })
    }
  }

  all
}

fn first_met(edges: [Edge], body: Body) -> Edge? {
  met = edges.filter(edge => crossing(edge, body.place, body.after(1).place) is not none)
  met.min_by(edge => crossing(edge, body.place, body.after(1).place) else 1.0)
}

// Where a marble that's let go here is after ten seconds. It has no friction, and little bounce.
fn marble_from(place: Vector, edges: [Edge]) -> Vector {
  var marble = Body { place }
  for _ in 0..2000 {
    edge = first_met(edges, marble) else {
      marble = marble.after(1)
      continue
    }

    angle = F64(edge.to.y - edge.from.y).atan2(F64(edge.to.x - edge.from.x))
    (x, y) = (F64(marble.velocity.x), F64(marble.velocity.y - 25))
    push = -1.5 * (y * angle.cos() - x * angle.sin())
    marble.velocity.x -= (push * angle.sin()).round().to_int_clamped()
    marble.velocity.y += (push * angle.cos()).round().to_int_clamped()
  }

  marble.place
}

// Whether an egg could lie here: on a slope of under 27°, or where a marble couldn't get away. Eggs
// are drawn 50 cm wide, so one touches whatever is within 10 cm of its middle.
fn is_held_up(surfaces: [Surface], place: Vector) -> Bool {
  touching = surfaces.map(it => it.edge).filter(it => bearing_from(it, place).distance < 10.0)
  if touching.map(it => bearing_from(it, place)).any(it => it.is_over and it.degrees < 27.0) {
    return true
  }

  end = marble_from(place, with_gaps_closed(touching))
  touching.any(it => bearing_from(it, end).distance < 10.0)
}

fn give_of(landing: Landing) -> F64 {
  match (landing.target, landing.cushion) {
    (:bed(_), :tight_bed) => 250.0
    (:bed(_), :resting_bed) => 400.0
    (:bed(_), :slack_bed) => 750.0
    (:nest(_), :straw) => 900.0
    (:nest(_) | :underside(_) | :rock, :hard) => 5.0
    else => panic("there's no such surface")
  }
}

// The referee's own account of a bed, which goes by the clock and doesn't count down.
data BedModel { tight_until: Int = 0, slack_until: Int = 0, stored: F64 = 0.0 }

fn BedModel.label_at(self, tick: Int) -> Str {
  if tick < @tight_until { "tight" } else if tick < @slack_until { "slack" } else { "at rest" }
}

fn note_landing(edit beds: List<BedModel>, built: Rig, landing: Landing) {
  :bed(bed) = landing.target else return
  now = landing.tick
  expect landing.cushion.label == beds[bed].label_at(now)
  if now < beds[bed].tight_until { beds[bed] = BedModel { slack_until: now + 120 } }
  if landing.impact >= 1000 and built.beds[bed].partner is some(partner) {
    stored = beds[partner].stored + 0.3 * F64(landing.impact * landing.impact)
    beds[partner] = BedModel { tight_until: now + 120, slack_until: now + 240, stored }
  }
}

fn judge_beds(edit beds: List<BedModel>, delivery: Delivery) {
  for index, tension in delivery.tensions {
    edit bed = beds[index]
    bed.stored = if delivery.tick < bed.tight_until { bed.stored * 0.997 } else { 0.0 }
    expect tension.cushion().label == bed.label_at(delivery.tick)

    // Each tick's leak is rounded by less than 1, and that error leaks too, so it's under 1 /
    // 0.003.
    expect F64(tension.stored()).is_near(bed.stored, 334.0)
  }
}

fn refereed(land: Canyon, built: Rig) -> Delivery {
  expect land.allows(built)
  surfaces = all_surfaces(land, built)
  var delivery = Delivery(land, built), beds = List.filled(built.beds.size, BedModel {})
  while not delivery.is_over() {
    (eggs, energy) = (delivery.eggs, delivery.egg_energy() + delivery.stored_energy())
    delivery.step()
    expect delivery.egg_energy() + delivery.stored_energy() <= energy
    for index, egg in delivery.eggs {
      judge_tick(land, surfaces, index + 1, eggs[index], egg)
      for landing in egg.landings[eggs[index].landings.size..] {
        note_landing(edit beds, built, landing)
      }
    }

    judge_beds(edit beds, delivery)
  }

  for egg in delivery.eggs {
    if egg.state == :stranded { expect is_held_up(surfaces, egg.body.place) }
  }

  for index, nest in land.nests { expect delivery.count_in(index) <= nest.wants }
  delivery
}

// Beds that were strewn at random would seldom be hit. So this builds as a player does, from
// nothing or from the farmer's rig, and puts each bed where some egg's last hop passes.
pub fn drawn_rig(level: Level, seed: u32) -> Rig {
  var chance = random.new(seed)
  var built = if chance.below(2) == 0 { level.solution } else { Rig() }
  built.interval = 30 + 5 * chance.below(55)
  zone = level.canyon.zone
  for _ in built.beds.size..level.canyon.max_beds - chance.below(2) {
    egg = Delivery(level.canyon, built).finished().eggs[chance.below(12)]
    place = egg.landings[egg.landings.size - 1].arrival.after(-chance.below(200)).place
    (x, y) = (place.x / 40_000 * 10, place.y / 40_000 * 10)
    tilt = if chance.below(3) == 0 { chance.below(171) - 85 } else { chance.below(61) - 25 }
    built.mount(x.clamp(zone.left, zone.right), y.clamp(zone.bottom, zone.top), tilt)
    (newest, other) = (built.beds.size - 1, chance.below(built.beds.size))
    if other != newest and built.rope_count() < level.canyon.max_ropes { built.tie(newest, other) }
  }

  built
}

test "any rig, in any of the seven canyons, satisfies the referee" (seed: u32) {
  set_time_limit(300s)
  for level in levels { _ = refereed(level.canyon, drawn_rig(level, seed)) }
}

// Plays a rig with and without a speckled egg, side by side. Returns whether that egg's thin shell
// made a difference.
fn parts_from_plain(land: Canyon, built: Rig, number: Int) -> Bool {
  var plain = Delivery(land, built)
  var mixed = Delivery(Canyon { ..land, speckled_egg: number }, built)
  while not plain.is_over() {
    plain.step()
    mixed.step()

    // Even the landing that cracks it pulls on the rope as any other would.
    expect mixed.tensions == plain.tensions
    (speckled, twin) = (mixed.eggs[number - 1], plain.eggs[number - 1])
    if speckled.state == :broken and twin.state != :broken {
      expect speckled.landings == twin.landings
      return true
    }

    for index, egg in mixed.eggs {
      other = plain.eggs[index]
      expect egg.state == other.state and egg.body == other.body and egg.landings == other.landings
    }
  }

  false
}

test "with any rig, a speckled egg changes nothing until it cracks, and satisfies the referee" (
  seed: u32,
) {
  set_time_limit(300s)
  (level, number) = (levels[seed % 7], Int(seed % 12) + 1)
  built = drawn_rig(level, seed)
  _ = parts_from_plain(level.canyon, built, number)
  _ = refereed(Canyon { ..level.canyon, speckled_egg: number }, built)
}

test "in Half and Half, the farmer's rig cracks a speckled egg only if it finds A tight" {
  set_time_limit(120s)
  numbers = List.filled_by(12, index => index + 1)
  expect numbers.filter(
    number => parts_from_plain(half_and_half.canyon, half_and_half.solution, number)
  ) == [3, 4, 7, 8, 11, 12]
}

// A nest that was strewn at random would seldom be hit, so one is moved into some egg's last hop.
fn drawn_canyon(seed: u32) -> (Canyon, Rig) {
  plan = drawn_design(seed)
  built = drawn_rig(Level { ..first_crossing, canyon: plan.canyon(), solution: Rig() }, seed)
  egg = Delivery(plan.canyon(), built).finished().eggs[seed % 12]
  place = egg.landings[egg.landings.size - 1].arrival.after(-Int(seed % 150)).place
  moved = changed(plan, :move_nest(0, (place.x / 4000, place.y / 4000)), built) catch _ { plan }
  (moved.canyon(), built)
}

test "any rig, in any canyon that a player can make, satisfies the referee" (seed: u32) {
  set_time_limit(300s)
  (land, built) = drawn_canyon(seed)
  for limit in [land.limit, 100_000] { _ = refereed(Canyon { ..land, limit }, built) }
}

test "drawn rigs in drawn canyons meet an overhang, and a nest's straw, side and underside" {
  set_time_limit(300s)
  var met = Set<Text>()
  for seed in 0..100 {
    (land, built) = drawn_canyon(u32(seed))
    for egg in Delivery(land, built).finished().eggs {
      for landing in egg.landings { met.add(kind_of(landing, land)) }
    }
  }

  wanted = ["an overhang", "nest 0 straw", "a nest's side", "an underside"]
  expect wanted.filter(kind => not met.has(kind)) == []
}

// Beds that are heaped under the chute make corners and ceilings, where eggs run out of speed.
test "among beds in a heap, an egg stops only where something holds it up" (seed: u32) {
  set_time_limit(300s)
  var chance = random.new(seed), built = Rig()
  for _ in 0..2 + chance.below(5) {
    built.mount(430 + 10 * chance.below(15), 1000 - 10 * chance.below(25), chance.below(171) - 85)
  }

  if chance.below(2) == 0 { built.tie(0, 1) }
  _ = refereed(three_farms.canyon, built)
}

// It lies on a line through the origin, and ends 30 cm from there.
fn steep_edge(degrees: Int, start_cm: Int) -> Edge {
  angle = F64(degrees).to_radians()
  unit = Vector {
    x: (4000.0 * angle.cos()).round().to_int_clamped(),
    y: (4000.0 * angle.sin()).round().to_int_clamped(),
  }

  Edge { from: unit.times(start_cm), to: unit.times(30) }
}

// Whole deliveries seldom run out of speed just at a corner, so these eggs are set down by one.
test "by any two steep surfaces, an egg stops only if it's held, and then at its first chance" (
  seed: u32,
) {
  set_time_limit(300s)
  var chance = random.new(seed)
  for _ in 0..40 {
    slopes = List.filled_by(2, _ => 28 + chance.below(125) + 180 * chance.below(2))
    edges = slopes.map(degrees => steep_edge(degrees, [0, 0, -30, 1][chance.below(4)]))
    surfaces = edges.map(edge => Surface { edge, target: :rock })
    cushion = [Cushion.hard, Cushion.resting_bed][chance.below(2)]
    place = Vector { x: chance.below(16_001) - 8000, y: chance.below(16_001) - 8000 }
    velocity = Vector { x: chance.below(1001) - 500, y: chance.below(1001) - 500 }
    var egg = Egg(Body { place, velocity }, 100_000)
    egg.release()
    for tick in 0..1000 {
      if egg.state != :flying { break }
      edge = first_met(edges, egg.body) else {
        egg.fly()
        continue
      }

      _ = egg.land(tick, Surface { edge, target: :rock }, cushion, 0)
      if egg.state == :stranded {
        expect is_held_up(surfaces, egg.body.place)
      } else if has_rattled(egg) and bearing_from(edge, egg.body.place).is_over {
        expect not is_held_up(surfaces, egg.body.place)
      }
    }
  }
}

// Whether its last two bounces were off different surfaces, and both at under 40 cm/s.
fn has_rattled(egg: Egg) -> Bool {
  last_two = egg.landings[max(egg.landings.size - 2, 0)..]
  last_two[0].edge != last_two[last_two.size - 1].edge
    and last_two.all(it => F64(it.leaving.x).hypot(F64(it.leaving.y)) < 400.0)
}

fn kind_of(landing: Landing, land: Canyon) -> Text {
  place = landing.arrival.place
  match landing.target {
    :bed(bed) => "{bed_name(bed)} {landing.cushion.label}"
    :nest(nest) if place.y < at_cm(0, land.nests[nest].y + 60).y => "a nest's side"
    :nest(nest) => "nest {nest} {landing.cushion.label}"
    :underside(_) => "an underside"
    :rock if is_in_open_air(land, place.plus(at_cm(0, 100))) => "rock"
    :rock => "an overhang"
  }
}

// If the drawing of rigs went stale, the referee would go on passing with nothing to judge.
test "drawn rigs meet all six beds in each state, every nest, a lid and an overhang" {
  set_time_limit(300s)
  var met = Set<Text>()
  for seed in 0..30 {
    for level in levels {
      for egg in refereed(level.canyon, drawn_rig(level, u32(seed))).eggs {
        for landing in egg.landings { met.add(kind_of(landing, level.canyon)) }
      }
    }
  }

  var wanted: List<Text> = ["rock", "an overhang", "a nest's side"]
  for nest in 0..3 { wanted.extend(["nest {nest} straw", "nest {nest} hard"]) }
  for bed in ["A", "B", "C", "D", "E", "F"] {
    wanted.extend(["{bed} tight", "{bed} slack", "{bed} at rest"])
  }

  expect wanted.filter(kind => not met.has(kind)) == []
}

test "the farmer's rigs satisfy the referee, even with every bed mounted twice" {
  level = levels[each(0..levels.size)]
  expect refereed(level.canyon, level.solution).tally().delivered == 12

  var doubled = copy level.solution
  for bed in level.solution.beds { doubled.mount(bed.x, bed.y, bed.tilt) }
  expect refereed(Canyon { ..level.canyon, max_beds: 6 }, doubled).tally().delivered == 12
}

// The egg starts on the bed's line, rolling away from it. It's back on that line after 0.41 s.
test "an egg rolls clear of a bed that's right at the mouth of the chute" {
  delivery = refereed(first_crossing.canyon, rig_of([(430, 1000, 45)]))
  expect delivery.eggs[0].landings[0].tick == 81
  expect delivery.tally().waiting == 0
}

// Real shells crack at their first touch of rock, so only these can roll into its corners.
test "eggs that can't crack still stay out of the rock" (seed: u32) {
  set_time_limit(300s)
  level = levels[seed % 7]
  _ = refereed(Canyon { ..level.canyon, limit: 100_000 }, drawn_rig(level, seed))
}

// These sums were taken before nests had undersides. Any other landing would change one.
test "the seven canyons play as they did before players could make their own" {
  set_time_limit(300s)
  sums = levels.map(level => {
    rigs = List.filled_by(20, seed => drawn_rig(level, u32(seed))) + [level.solution]
    eggs = rigs.flat_map(built => Delivery(level.canyon, built).finished().eggs)
    eggs.sum(egg => egg.landings.sum(it => it.tick * it.jolt() + it.leaving.x + it.leaving.y))
  })

  expect sums == [999292368, 741449580, 864471058, 1181858610, 159695177, 1108543656, 815071215]
}
