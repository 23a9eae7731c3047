// All that the player chooses: the trampolines, the ropes between them, and the time between eggs.
import json { Json }
import ./edge { Edge }
import ./flight { at_cm, ticks_per_second, units_per_cm }
import ./vector { Vector }

// From a bed's middle to its end, in centimeters.
pub const bed_reach = 120
pub const max_tilt = 85
pub const min_interval = 30
pub const max_interval = 300

// In degrees. A positive tilt throws a falling egg to the right.
pub type Tilt = Int where -max_tilt <= it <= max_tilt

// In hundredths of a second.
pub type Interval = Int where min_interval <= it <= max_interval

// The place of its middle is in centimeters, and `partner` is the bed that it's tied to.
pub data Bed { x: Int, y: Int, tilt: Tilt = 0, partner: Int? = none }
pub Bed is Json

pub fn Bed.edge(self) -> Edge {
  angle = F64(@tilt).to_radians()
  reach = F64(bed_reach * units_per_cm)
  half = Vector {
    x: (reach * angle.cos()).round().to_int_clamped(),
    y: (-reach * angle.sin()).round().to_int_clamped(),
  }

  Edge { from: at_cm(@x, @y).minus(half), to: at_cm(@x, @y).plus(half) }
}

// Beds are called A, B, C and so on.
pub fn bed_name(index: Int) -> Text { "{Char(u8(65 + index))}" }

pub type Rig { pub readonly beds: List<Bed>, pub interval: Interval }
  // A rope joins two different beds, and no bed has two ropes.
  claim every index in 0..@beds.size {
    if @beds[index].partner is some(other) {
      0 <= other < @beds.size and other != index and @beds[other].partner == index
    }
  }

pub Rig is Json

pub fn Rig.new() -> Rig { Rig { beds: [], interval: 80 } }

// A rig that's written out, with each bed's x, y and tilt, and the pairs that are tied.
pub fn rig_of(beds: [(Int, Int, Int)], ropes: [(Int, Int)] = [], interval: Interval = 80) -> Rig {
  var rig = Rig { beds: [], interval }
  for (x, y, tilt) in beds { rig.mount(x, y, tilt) }
  for (first, second) in ropes { rig.tie(first, second) }
  rig
}

pub fn Rig.rope_count(self) -> Int { @beds.count(bed => bed.partner is not none) / 2 }

pub fn Rig.mount(edit self, x: Int, y: Int, tilt: Tilt) { @beds.push(Bed { x, y, tilt }) }

pub fn Rig.move(edit self, index: Int, x: Int, y: Int) {
  @beds[index] = Bed { ..@beds[index], x, y }
}

pub fn Rig.tilt(edit self, index: Int, tilt: Tilt) { @beds[index].tilt = tilt }

pub fn Rig.untie(edit self, index: Int) {
  other = @beds[index].partner else return
  @beds[index].partner = none
  @beds[other].partner = none
}

// Any rope that either bed had is taken off first.
pub fn Rig.tie(edit self, first: Int, second: Int) {
  require first != second
  claim @beds[first].partner == second

  @untie(first)
  @untie(second)
  @beds[first].partner = second
  @beds[second].partner = first
}

pub fn Rig.remove(edit self, index: Int) {
  @untie(index)
  var rest = @beds.map(bed => Bed { ..bed, partner: renumbered(bed.partner, index) })
  _ = rest.remove(index)
  @beds = rest
}

fn renumbered(partner: Int?, removed: Int) -> Int? {
  index = try partner
  if index > removed { index - 1 } else { index }
}
