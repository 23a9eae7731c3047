// Rigs, canyons and saves that several tests use.
import json
import ../rules/added { Added }
import ../rules/design { Design }
import ../rules/levels { Level, first_crossing, half_and_half }
import ../rules/link { Parcel }
import ../rules/progress { Progress }
import ../rules/rig { Rig, rig_of }

pub fn farmers_rig(level: Level) -> Rig {
  level.farmer()?.solution else panic("a made canyon has no farmer")
}

// Half and Half, with nests that want 4 and 8.
pub fn four_and_eight() -> Parcel {
  var plan = Design("<b>Żółw</b> & 🥚", half_and_half.canyon)
  (plan.nests[0].wants, plan.nests[1].wants) = (4, 8)
  rig = rig_of([(530, 840, 17), (950, 710, 15)], ropes: [(0, 1)], interval: 75)
  Parcel { design: plan, rig }
}

// Copies of First Crossing, each with its own name, rig and score.
pub fn twenty_canyons() -> Text {
  var all = Progress {}
  for number in 1..=20 {
    id = "added-{number}"
    all.canyons[id] = Added { design: Design("Canyon {number}", first_crossing.canyon) }
    all.rigs[id] = rig_of([(500 + number, 500, 0)])
    all.best[id] = number % 12 + 1
  }

  json.encode(all)
}

// The address of the link that sends a parcel.
pub fn address_of(parcel: Parcel) -> Text { "/#{link.pack(parcel)}" }
