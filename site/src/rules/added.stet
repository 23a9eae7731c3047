// A canyon that has been added to the seven.
import json { Json }
import ./design { Design }
import ./levels { Farmer, Level }
import ./rig { Rig }

// As it's saved: one that came in a link has the sender's rig, and one that was made has none.
pub data Added { design: Design, senders_rig: Rig? = none }
pub Added is Json

pub fn Added.is_made(self) -> Bool { @senders_rig is none }

pub fn Added.keeps_the_rules(self) -> Bool { @design.fault_with(@senders_rig else Rig()) is none }

pub fn Added.level(self, id: Str) -> Level {
  (name, canyon) = (@design.name, @design.canyon())
  if @senders_rig is some(solution) {
    order = "A friend has got a dozen across this one. Can you?"
    hint = "Whoever sent this canyon left their rig with me, and I've seen it deliver all twelve."
    Level { id, name, order, canyon, origin: :received(Farmer { hint, solution }) }
  } else {
    order = "This one's yours to shape. Get a dozen across, and you can send it to a friend."
    Level { id, name, order, canyon, origin: :made }
  }
}
