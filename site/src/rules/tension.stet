// What a rope does to a bed. A pull tightens it for a moment. The rope then swings back and leaves
// it slack, and at last it comes to rest.
import ./cushion { Cushion }

pub const tight_ticks = 120
pub const slack_ticks = 120

// A tight bed loses this many thousandths of its energy in each tick.
const leak = 3

pub type Energy = Int where it >= 0
pub type Tension = resting | tight(stored: Energy, ticks_left: Int) | slack(ticks_left: Int)

pub fn Tension.stored(self) -> Energy {
  if self is :tight(stored, _) { stored } else { 0 }
}

pub fn Tension.cushion(self) -> Cushion {
  match self {
    :resting => :resting_bed
    :tight(_, _) => :tight_bed
    :slack(_) => :slack_bed
  }
}

pub fn Tension.after_pull(self, pull: Energy) -> Tension {
  claim result.stored() == @stored() + pull and result.cushion() == :tight_bed

  :tight(@stored() + pull, tight_ticks)
}

// An egg that lands on a tight bed takes all that's stored, and leaves it slack for the next.
pub fn Tension.after_landing(self) -> Tension {
  claim result.stored() == 0

  if self is :tight(_, _) { :slack(slack_ticks) } else { self }
}

pub fn Tension.after_tick(self) -> Tension {
  claim result.stored() <= @stored()

  match self {
    :tight(stored, left) if left > 1 => :tight(stored - stored * leak / 1000, left - 1)
    :tight(_, _) => :slack(slack_ticks)
    :slack(left) if left > 1 => :slack(left - 1)
    :slack(_) | :resting => :resting
  }
}
