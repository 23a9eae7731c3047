import ../helpers/samples { farmers_rig }
import ./canyon { Canyon }
import ./delivery { Delivery }
import ./levels { first_crossing, half_and_half, levels }

test "each hop ends exactly at the next landing, or where the egg now is" {
  level = levels[each(0..levels.size)]
  var delivery = Delivery(level.canyon, farmers_rig(level))
  delivery.run_until(1234)
  for egg in delivery.eggs {
    var expected = egg.landings.map(landing => landing.arrival)
    if egg.state == :flying { expected.push(egg.body) }
    expect hops(egg, level.canyon.start()).map(hop => hop.from.after(hop.ticks)) == expected
  }
}

test "in Half and Half, the first two eggs use both beds, and the third is boosted over B" {
  eggs = Delivery(half_and_half.canyon, farmers_rig(half_and_half)).finished().eggs
  expect course(eggs[1]) == [(0, :resting_bed), (1, :tight_bed)]
  expect course(eggs[2]) == [(0, :tight_bed)]
  expect pioneers(eggs, 35) == [0, 2]
}

// The farmer's rig lands at 12 g, and the first rig drops every egg on the rock.
test "a speckled egg has a course to itself only if it cracks where a plain one wouldn't" {
  first = first_crossing
  for (limit, number, built, expected) in [
    (23, 1, farmers_rig(first), "0 1"),
    (23, 5, farmers_rig(first), "0 4"),
    (12, 5, farmers_rig(first), "0 4"),
    (24, 5, farmers_rig(first), "0"),
    (11, 5, farmers_rig(first), "0"),
    (30, 5, first.start, "0"),
  ] {
    eggs = Delivery(Canyon { ..first.canyon, limit, speckled_egg: number }, built).finished().eggs
    expect pioneers(eggs, limit).map(egg => "{egg}").join(" ") == expected
  }
}
