// What happens to each bed in the course of a delivery, and where the energy goes.
import ./cushion { Cushion }
import ./delivery { Delivery, dozen, total_energy }
import ./flight { energy_of }

// A time for which a bed is tight, or slack.
pub data Spell { cushion: Cushion, from: Int, to: Int }
pub data Visit { egg: Int, tick: Int }
pub data Lane { spells: List<Spell> = [], visits: List<Visit> = [] }

pub fn lanes(outcome: Delivery, end_tick: Int) -> List<Lane> {
  var found = List.filled_by(outcome.rig.beds.size, bed => Lane { visits: visits(outcome, bed) })
  var again = Delivery(outcome.canyon, outcome.rig)
  while again.tick < end_tick {
    again.step()
    for bed, tension in again.tensions { found[bed].note(tension.cushion(), again.tick) }
  }

  found
}

fn visits(outcome: Delivery, bed: Int) -> List<Visit> {
  var found = List<Visit>()
  for index, egg in outcome.eggs {
    for landing in egg.landings {
      if landing.target == :bed(bed) and not landing.is_slight() {
        found.push(Visit { egg: index, tick: landing.tick })
      }
    }
  }

  found
}

// The row of the chart for each visit: the first one that has no other within `gap` ticks of it.
pub fn rows_for(visits: [Visit], gap: Int) -> List<Int> {
  claim result.size == visits.size and are_kept_apart(visits, result, gap)

  var rows = List<Int>()
  for index, visit in visits {
    var taken = Set<Int>(), row = 0
    for earlier in 0..index {
      invariant every other in 0..earlier {
        (visit.tick - visits[other].tick).abs() >= gap or taken.has(rows[other])
      }

      if (visit.tick - visits[earlier].tick).abs() < gap { taken.add(rows[earlier]) }
    }

    while taken.has(row) { row += 1 }
    rows.push(row)
  }

  rows
}

spec fn are_kept_apart(visits: [Visit], rows: [Int], gap: Int) -> Bool {
  every later in 0..rows.size {
    every earlier in 0..later {
      rows[earlier] != rows[later] or (visits[later].tick - visits[earlier].tick).abs() >= gap
    }
  }
}

fn Lane.note(edit self, cushion: Cushion, tick: Int) {
  if cushion == :resting_bed { return }
  if @spells.last() is some(last) and last.cushion == cushion and last.to == tick - 1 {
    @spells[@spells.size - 1].to = tick
  } else {
    @spells.push(Spell { cushion, from: tick - 1, to: tick })
  }
}

// In tenths of a joule. Heat is whatever has gone since the start.
pub data Ledger { in_eggs: Int, stored: Int, heat: Int }

pub fn ledger(delivery: Delivery) -> Ledger {
  // The page never shows energy that has come from nowhere, and its three figures keep one total.
  claim result.heat >= 0 and result.stored >= 0
  claim result.in_eggs + result.stored == total_energy(delivery) * 3 / 10_000_000
  claim result.in_eggs + result.stored + result.heat
    == 12 * energy_of(delivery.canyon.start()) * 3 / 10_000_000

  at_start = tenths_of_joule(dozen * delivery.canyon.start().energy())
  left = tenths_of_joule(delivery.egg_energy() + delivery.stored_energy())
  stored = tenths_of_joule(delivery.stored_energy())
  Ledger { in_eggs: left - stored, stored, heat: at_start - left }
}

// An egg weighs 60 grams, so ½mv² is 0.03 J at 1,000 millimeters a second.
fn tenths_of_joule(energy: Int) -> Int { energy * 3 / 10_000_000 }
