import ../helpers/samples { farmers_rig }
import ./delivery { Delivery }
import ./design { Design }
import ./egg { State }
import ./flight { units_per_cm }

fn delivered(level: Level, rig: Rig) -> Int {
  Delivery(level.canyon, rig).finished().tally().delivered
}

test "every level can be won with the parts that it gives, and isn't won from the start" {
  level = levels[each(0..levels.size)]
  expect level.canyon.allows(farmers_rig(level)) and level.canyon.allows(level.start)
  expect level.canyon.nests.sum(nest => nest.wants) == 12 and level.canyon.speckled_egg is none
  expect delivered(level, farmers_rig(level)) == 12
  expect delivered(level, level.start) == 0
}

test "wherever there are ropes, the farmer's rig fails without its own" {
  with_ropes = levels.filter(it => it.canyon.max_ropes > 0)
  level = with_ropes[each(0..with_ropes.size)]
  var untied = farmers_rig(level)
  for bed in 0..untied.beds.size { untied.untie(bed) }
  expect delivered(level, untied) < 12
}

test "a canyon refuses a rig with too many parts, or a bed out of reach" {
  canyon = first_crossing.canyon
  expect not canyon.allows(rig_of([(500, 500, 0); 4]))
  expect not canyon.allows(rig_of([(500, 500, 0); 2], ropes: [(0, 1)]))
  expect not canyon.allows(rig_of([(1450, 500, 0)]))
}

// A crosses the farmer's second bed, and is a few centimeters behind it where the eggs come down.
test "a bed that's just behind the one that an egg lands on makes no difference" {
  shielded = rig_of([(950, 640, -25), (500, 850, 22), (890, 650, -5), (1410, 780, -1)])
  expect delivered(needle, shielded) == 12
}

// It meets B at 5,939.5 mm/s and stops in 40 cm, which is 8.9993 g.
test "an egg that lands a hair under the limit isn't cracked by rounding" {
  egg = Delivery(thin_shells.canyon, rig_of([(510, 620, 43), (1130, 210, 17)])).finished().eggs[0]
  expect egg.landings[1].target == :bed(1) and egg.landings[1].jolt() == 9
  expect egg.crack() != egg.landings[1]
}

// Egg 11 is thrown up from C, and only just reaches the underside of B.
test "an egg that taps the underside of a bed drops off it" {
  built =
    rig_of([(540, 590, 10), (1050, 730, -11), (1060, 550, -23)], ropes: [(0, 1)], interval: 90)
  landings = Delivery(toll.canyon, built).finished().eggs[10].landings
  expect landings.map(landing => landing.target).get(2) == :bed(1)
  expect landings.map(landing => landing.target).get(3) == :bed(2)
}

fn first_eggs_end(built: Rig) -> (State, Int) {
  egg = Delivery(first_crossing.canyon, built).finished().eggs[0]
  (egg.state, egg.body.place.y / units_per_cm)
}

// It runs out of speed 988 cm up, on B's slope of 58°. A and B cross at 930 cm.
test "an egg doesn't stick to a steep bed, but rolls down until it's wedged" {
  expect first_eggs_end(rig_of([(450, 930, -31), (430, 960, 58)])) == (:stranded, 930)
}

// It brushes the cliff 703 cm up, right above B.
test "an egg doesn't stick to the face of the cliff" {
  expect first_eggs_end(rig_of([(510, 760, -6), (430, 500, -1)])) == (:stranded, 500)
}

// What became of the eggs, with each different ending given once.
fn endings(land: Canyon, built: Rig) -> List<Text> {
  var found = List<Text>()
  for egg in Delivery(land, built).finished().eggs {
    (x, y) = (egg.body.place.x / units_per_cm, egg.body.place.y / units_per_cm)
    ending = if egg.crack() is some(crack) {
      part = if y < 80 { "floor" } else if x < 400 { "cliff" } else { "rock" }
      "cracked at {crack.jolt()} g on the {part}"
    } else if egg.state == :stranded {
      "stranded at {x} {y}"
    } else {
      "delivered"
    }

    if not found.has(ending) { found.push(ending) }
  }

  found
}

test "eggs roll back down a steep slope, whether it's straight, has a corner in it, or bends" {
  (has_corner, top, ending) = each(
    (true, 990, "cracked at 53 g on the cliff"),
    (false, 990, "cracked at 53 g on the cliff"),
    (true, 985, "cracked at 56 g on the cliff"),
    (true, 1000, "cracked at 3373 g on the floor"),
  )
  var plan = Design("Slope", first_crossing.canyon)
  plan.corners = [(660, 70), (660, 890), (750, 950), (810, top)] + plan.corners
  if not has_corner { _ = plan.corners.remove(2) }
  expect plan.fault() is none and endings(plan.canyon(), rig_of([(430, 720, 4)])) == [ending]
}

test "eggs are wedged where two beds cross" {
  expect endings(first_crossing.canyon, rig_of([(480, 800, 40), (640, 800, -40)]))
    == ["stranded at 559 733"]
}

// A's lower end is a twentieth of a millimeter from B.
test "an egg is wedged where two beds all but meet, and doesn't rattle there for 90 s" {
  built = rig_of([(440, 890, 34), (560, 890, -73)], interval: 30)
  expect endings(first_crossing.canyon, built) == ["stranded at 539 823"]
  expect Delivery(first_crossing.canyon, built).finished().tick < 2000
}

// B's lower end is 1.4 mm from A.
test "an egg gets through a gap of over 1 mm between two beds" {
  built = rig_of([(500, 790, 54), (500, 870, 77)])
  expect endings(three_farms.canyon, built) == ["cracked at 2630 g on the floor"]
}
