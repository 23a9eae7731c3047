// A canyon that has been added to the seven.
import json { Json }
import ./design { Design }
import ./levels { Level }
import ./rig { Rig }

// One that came in a link has the sender's rig, and one that was made here has none.
pub data Added { design: Design, senders_rig: Rig? = none }
pub Added is Json

pub fn Added.is_allowed(self) -> Bool { @design.fault_with(@senders_rig else Rig()) is none }

pub fn Added.level(self, id: Str) -> Level {
  made = Level {
    id,
    name: @design.name,
    order: "This one's yours to shape. Get a dozen across, and you can send it to a friend.",
    hint: "",
    canyon: @design.canyon(),
    solution: Rig(),
    origin: :made,
  }

  Level {
    ..made,
    order: "A friend has got a dozen across this one. Can you?",
    hint: "Whoever sent this canyon left their rig with me, and I've seen it deliver all twelve.",
    solution: @senders_rig else return made,
    origin: :received,
  }
}
