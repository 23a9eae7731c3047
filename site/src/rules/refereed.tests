// Deliveries with drawn rigs and canyons, each watched by the referee.
import ../helpers/drawn { drawn_canyon, drawn_rig }
import ../helpers/geometry { is_in_open_air }
import ../helpers/referee { refereed }
import ../helpers/samples { farmers_rig }
import ./canyon { Canyon }
import ./delivery { Delivery }
import ./egg { Landing }
import ./flight { at_cm }
import ./levels { first_crossing, half_and_half, levels }
import ./rig { Rig, bed_name, rig_of }

test "any rig, in any of the seven canyons, satisfies the referee" (seed: u32) {
  set_time_limit(300s)
  for level in levels { _ = refereed(level.canyon, drawn_rig(level, seed)) }
}

// Plays a rig with and without a speckled egg, side by side. Returns whether that egg's thin shell
// made a difference.
fn parts_from_plain(land: Canyon, built: Rig, number: Int) -> Bool {
  var plain = Delivery(land, built)
  var mixed = Delivery(Canyon { ..land, speckled_egg: number }, built)
  while not plain.is_over() {
    plain.step()
    mixed.step()

    // Even the landing that cracks it pulls on the rope as any other would.
    expect mixed.tensions == plain.tensions
    (speckled, twin) = (mixed.eggs[number - 1], plain.eggs[number - 1])
    if speckled.state == :broken and twin.state != :broken {
      expect speckled.landings == twin.landings
      return true
    }

    for index, egg in mixed.eggs {
      other = plain.eggs[index]
      expect egg.state == other.state and egg.body == other.body and egg.landings == other.landings
    }
  }

  false
}

test "with any rig, a speckled egg changes nothing until it cracks, and satisfies the referee" (
  seed: u32,
) {
  set_time_limit(300s)
  (level, number) = (levels[seed % 7], Int(seed % 12) + 1)
  built = drawn_rig(level, seed)
  _ = parts_from_plain(level.canyon, built, number)
  _ = refereed(Canyon { ..level.canyon, speckled_egg: number }, built)
}

test "in Half and Half, the farmer's rig cracks a speckled egg only if it finds A tight" {
  set_time_limit(120s)
  numbers = List.filled_by(12, index => index + 1)
  expect numbers.filter(
    number => parts_from_plain(half_and_half.canyon, farmers_rig(half_and_half), number)
  ) == [3, 4, 7, 8, 11, 12]
}

test "any rig, in any canyon that a player can make, satisfies the referee" (seed: u32) {
  set_time_limit(300s)
  (land, built) = drawn_canyon(seed)
  for limit in [land.limit, 100_000] { _ = refereed(Canyon { ..land, limit }, built) }
}

fn kind_of(landing: Landing, land: Canyon) -> Text {
  place = landing.arrival.place
  match landing.target {
    :bed(bed) => "{bed_name(bed)} {landing.cushion.label}"
    :nest(nest) if place.y < at_cm(0, land.nests[nest].y + 60).y => "a nest's side"
    :nest(nest) => "nest {nest} {landing.cushion.label}"
    :underside(_) => "an underside"
    :rock if is_in_open_air(land, place.plus(at_cm(0, 100))) => "rock"
    :rock => "an overhang"
  }
}

test "drawn rigs in drawn canyons meet an overhang, and a nest's straw, side and underside" {
  set_time_limit(300s)
  var met = Set<Text>()
  for seed in 0..100 {
    (land, built) = drawn_canyon(u32(seed))
    for egg in Delivery(land, built).finished().eggs {
      for landing in egg.landings { met.add(kind_of(landing, land)) }
    }
  }

  wanted = ["an overhang", "nest 0 straw", "a nest's side", "an underside"]
  expect wanted.filter(kind => not met.has(kind)) == []
}

// If the drawing of rigs went stale, the referee would go on passing with nothing to judge.
test "drawn rigs meet all six beds in each state, every nest, a lid and an overhang" {
  set_time_limit(300s)
  var met = Set<Text>()
  for seed in 0..30 {
    for level in levels {
      for egg in refereed(level.canyon, drawn_rig(level, u32(seed))).eggs {
        for landing in egg.landings { met.add(kind_of(landing, level.canyon)) }
      }
    }
  }

  var wanted: List<Text> = ["rock", "an overhang", "a nest's side"]
  for nest in 0..3 { wanted.extend(["nest {nest} straw", "nest {nest} hard"]) }
  for bed in ["A", "B", "C", "D", "E", "F"] {
    wanted.extend(["{bed} tight", "{bed} slack", "{bed} at rest"])
  }

  expect wanted.filter(kind => not met.has(kind)) == []
}

test "the farmer's rigs satisfy the referee, even with every bed mounted twice" {
  level = levels[each(0..levels.size)]
  expect refereed(level.canyon, farmers_rig(level)).tally().delivered == 12

  var doubled = farmers_rig(level)
  for bed in farmers_rig(level).beds { doubled.mount(bed.x, bed.y, bed.tilt) }
  expect refereed(Canyon { ..level.canyon, max_beds: 6 }, doubled).tally().delivered == 12
}

// The egg starts on the bed's line, rolling away from it. It's back on that line after 0.41 s.
test "an egg rolls clear of a bed that's right at the mouth of the chute" {
  delivery = refereed(first_crossing.canyon, rig_of([(430, 1000, 45)]))
  expect delivery.eggs[0].landings[0].tick == 81
  expect delivery.tally().waiting == 0
}

// Real shells crack at their first touch of rock, so only these can roll into its corners.
test "eggs that can't crack still stay out of the rock" (seed: u32) {
  set_time_limit(300s)
  level = levels[seed % 7]
  _ = refereed(Canyon { ..level.canyon, limit: 100_000 }, drawn_rig(level, seed))
}

// These sums were taken before nests had undersides. Any other landing would change one.
test "the seven canyons play as they did before players could make their own" {
  set_time_limit(300s)
  sums = levels.map(level => {
    rigs = List.filled_by(20, seed => drawn_rig(level, u32(seed))) + [farmers_rig(level)]
    eggs = rigs.flat_map(built => Delivery(level.canyon, built).finished().eggs)
    eggs.sum(egg => egg.landings.sum(it => it.tick * it.jolt() + it.leaving.x + it.leaving.y))
  })

  expect sums == [999292368, 741449580, 864471058, 1181858610, 159695177, 1108543656, 815071215]
}
