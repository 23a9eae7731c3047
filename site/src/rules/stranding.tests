// Where an egg may stop, by the word of a marble that's let go there.
import random
import ../helpers/geometry { bearing_from, first_met }
import ../helpers/marble { is_held_up }
import ../helpers/referee { refereed }
import ./canyon { Surface }
import ./cushion { Cushion }
import ./edge { Edge }
import ./egg { Egg }
import ./flight { Body }
import ./levels { three_farms }
import ./rig { Rig }
import ./vector { Vector }

// Beds that are heaped under the chute make corners and ceilings, where eggs run out of speed.
test "among beds in a heap, an egg stops only where something holds it up" (seed: u32) {
  set_time_limit(300s)
  var chance = random.new(seed), built = Rig()
  for _ in 0..2 + chance.below(5) {
    built.mount(430 + 10 * chance.below(15), 1000 - 10 * chance.below(25), chance.below(171) - 85)
  }

  if chance.below(2) == 0 { built.tie(0, 1) }
  _ = refereed(three_farms.canyon, built)
}

// It lies on a line through the origin, and ends 30 cm from there.
fn steep_edge(degrees: Int, start_cm: Int) -> Edge {
  angle = F64(degrees).to_radians()
  unit = Vector {
    x: (4000.0 * angle.cos()).round().to_int_clamped(),
    y: (4000.0 * angle.sin()).round().to_int_clamped(),
  }

  Edge { from: unit.times(start_cm), to: unit.times(30) }
}

// Whole deliveries seldom run out of speed just at a corner, so these eggs are set down by one.
test "by any two steep surfaces, an egg stops only if it's held, and then at its first chance" (
  seed: u32,
) {
  set_time_limit(300s)
  var chance = random.new(seed)
  for _ in 0..40 {
    slopes = List.filled_by(2, _ => 28 + chance.below(125) + 180 * chance.below(2))
    edges = slopes.map(degrees => steep_edge(degrees, [0, 0, -30, 1][chance.below(4)]))
    surfaces = edges.map(edge => Surface { edge, target: :rock })
    cushion = [Cushion.hard, Cushion.resting_bed][chance.below(2)]
    place = Vector { x: chance.below(16_001) - 8000, y: chance.below(16_001) - 8000 }
    velocity = Vector { x: chance.below(1001) - 500, y: chance.below(1001) - 500 }
    var egg = Egg(Body { place, velocity }, 100_000)
    egg.release()
    for tick in 0..1000 {
      if egg.state != :flying { break }
      edge = first_met(edges, egg.body) else {
        egg.fly()
        continue
      }

      _ = egg.land(tick, Surface { edge, target: :rock }, cushion, 0)
      if egg.state == :stranded {
        expect is_held_up(surfaces, egg.body.place)
      } else if has_rattled(egg) and bearing_from(edge, egg.body.place).is_over {
        expect not is_held_up(surfaces, egg.body.place)
      }
    }
  }
}

// Whether its last two bounces were off different surfaces, and both at under 40 cm/s.
fn has_rattled(egg: Egg) -> Bool {
  last_two = egg.landings[max(egg.landings.size - 2, 0)..]
  last_two[0].edge != last_two[last_two.size - 1].edge
    and last_two.all(it => F64(it.leaving.x).hypot(F64(it.leaving.y)) < 400.0)
}
