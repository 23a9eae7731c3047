import ./delivery { Delivery }
import ./levels { levels }

test "each hop ends exactly at the next landing, or where the egg now is" {
  level = levels[each(0..levels.size)]
  var delivery = Delivery(level.canyon, level.solution)
  delivery.run_until(1234)
  for egg in delivery.eggs {
    var expected = egg.landings.map(landing => landing.arrival)
    if egg.state == :flying { expected.push(egg.body) }
    expect hops(egg, level.canyon.start()).map(hop => hop.from.after(hop.ticks)) == expected
  }
}

test "in Half and Half, the first two eggs use both beds, and the third is boosted over B" {
  eggs = Delivery(levels[2].canyon, levels[2].solution).finished().eggs
  expect course(eggs[1]) == [(0, :resting_bed), (1, :tight_bed)]
  expect course(eggs[2]) == [(0, :tight_bed)]
  expect pioneers(eggs) == [0, 2]
}
