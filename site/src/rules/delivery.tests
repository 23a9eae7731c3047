import ../helpers/samples { farmers_rig }
import ./canyon { Nest, Zone }
import ./flight { units_per_cm }
import ./levels { first_crossing, three_farms }
import ./rig { Interval, Tilt, rig_of }

// An egg from this chute is at (500, 610) after a second, and reaches the ground at x = 586.
fn plain(nests: List<Nest>, limit: Int = 30) -> Canyon {
  Canyon {
    limit,
    chute: (300, 1100),
    ground: [(0, 100), (2400, 100)],
    nests,
    zone: Zone { left: 0, right: 2400, bottom: 0, top: 1350 },
    max_beds: 6,
    max_ropes: 3,
  }
}

fn finished(canyon: Canyon, rig: Rig) -> Delivery { Delivery(canyon, rig).finished() }

test "with no beds, the eggs leave one at a time and break on the ground" {
  var delivery = Delivery(plain([]), rig_of([], interval: 50))
  expect delivery.tally() == Tally { waiting: 12, flying: 0, delivered: 0, broken: 0 }

  // The fall takes 1.43 s. By 2.1 s, five eggs have left and two have landed.
  delivery.run_until(420)
  expect delivery.tally() == Tally { waiting: 7, flying: 3, delivered: 0, broken: 2 }
  expect delivery.finished().tally() == Tally { waiting: 0, flying: 0, delivered: 0, broken: 12 }
}

test "a nest takes the eggs that it wants, and the rest break on its lid" {
  delivery = finished(plain([Nest { x: 580, y: 100, wants: 5 }]), Rig())
  expect delivery.tally() == Tally { waiting: 0, flying: 0, delivered: 5, broken: 7 }
}

test "a nest takes eggs through its side too" {
  delivery = finished(plain([Nest { x: 732, y: 100, wants: 12 }]), Rig())
  hit = delivery.eggs[0].landings[0].edge
  expect hit.from.x == hit.to.x and delivery.tally().delivered == 12
}

// An egg lands on A at 0.6 s, and on B about 1.2 s later.
const pair = [(420, 920, 5), (740, 710, 0)]

fn second_landing_on_a(ropes: [(Int, Int)], interval: Interval) -> (Cushion, Int) {
  landing = finished(plain([]), rig_of(pair, ropes: ropes, interval: interval)).eggs[1].landings[0]
  (landing.cushion, landing.leaving.y)
}

test "the first egg's landing on B decides the bounce that awaits the second on A" {
  (soon, highest) = second_landing_on_a([(0, 1)], 150)
  (later, lowest) = second_landing_on_a([(0, 1)], 210)
  (much_later, usual) = second_landing_on_a([(0, 1)], 270)
  expect (soon, later, much_later) == (:tight_bed, :slack_bed, :resting_bed)
  expect lowest < usual < highest
  expect second_landing_on_a([], 150) == (:resting_bed, usual)
}

test "eggs that settle between two beds are waiting, and not broken" {
  delivery = finished(plain([]), rig_of([(330, 1000, 60), (440, 1000, -60)]))
  expect delivery.is_over() and delivery.tick < 15 * ticks_per_second
  expect delivery.tally() == Tally { waiting: 12, flying: 0, delivered: 0, broken: 0 }
}

// The beds are crowded under the chute, so that most of them are hit.
type Across = Int where 350 <= it <= 900
type Up = Int where 300 <= it <= 1000
type Limit = Int where 10 <= it <= 5000

test "any delivery keeps the rules, stays in the canyon and ends" (
  beds: [(Across, Up, Tilt); 4],
  interval: Interval,
  limit: Limit,
) {
  set_time_limit(120s)
  rig = rig_of(
    beds.map(((x, y, tilt)) => (Int(x), Int(y), Int(tilt))),
    ropes: [(0, 1), (2, 3)],
    interval: interval,
  )
  var delivery = Delivery(plain([Nest { x: 1200, y: 100, wants: 6 }], limit: limit), rig)
  while not delivery.is_over() {
    before = delivery.egg_energy() + delivery.stored_energy()
    delivery.run_until(delivery.tick + 20)
    expect delivery.egg_energy() + delivery.stored_energy() <= before
    expect delivery.tick <= last_tick
  }

  expect delivery.count_in(0) <= 6
  for egg in delivery.eggs {
    place = egg.body.place
    expect place.y > 100 * units_per_cm and 0 < place.x < 2400 * units_per_cm
    expect (egg.state == :broken) == egg.landings.any(landing => landing.jolt() > limit)
  }
}

// Each egg's hardest landing is 12 g.
test "a speckled shell takes half the limit, rounded down, and the others take all of it" {
  (number, level) = (each(1, 5, 12), first_crossing)
  for (limit, cracked) in [(25, 0), (24, 0), (23, 1), (12, 1), (11, 12)] {
    delivery = finished(Canyon { ..level.canyon, limit, speckled_egg: number }, farmers_rig(level))
    expect delivery.tally()
      == Tally { waiting: 0, flying: 0, delivered: 12 - cracked, broken: cracked }
    expect (delivery.eggs[number - 1].state == :broken) == (cracked > 0)
  }
}

test "in Three Farms, a speckled egg 2 survives 17 g, and every arc is as it was" {
  level = three_farms
  mixed = finished(Canyon { ..level.canyon, speckled_egg: 2 }, farmers_rig(level))
  (landings, usual) = (mixed.eggs[1].landings, finished(level.canyon, farmers_rig(level)))
  expect landings.map(it => it.target) == [:bed(0), :bed(1), :bed(2), :nest(2)]
  expect landings.map(it => it.jolt()) == [4, 17, 16, 12] and mixed.tally().delivered == 12
  expect mixed.eggs.map(egg => egg.landings) == usual.eggs.map(egg => egg.landings)
}
