// A saved game, and how it's read.
import json { Json }
import ./levels { levels }
import ./rig { Rig }

// The maps go by a level's id. `drafts` has the rigs that were saved over, and `best` is the most
// eggs that the player has delivered there.
pub data Progress {
  open: Text = "",
  rigs: Map<Text, Rig> = Map(),
  drafts: Map<Text, List<Rig>> = Map(),
  best: Map<Text, Int> = Map(),
}

pub Progress is Json

pub data Reading { kept: Progress = Progress {}, has_dropped: Bool = false }

spec fn is_sound(progress: Progress) -> Bool {
  (every _, score in progress.best { 0 <= score <= 12 })
    and (every id, rig in progress.rigs { suits(id, rig) })
    and (every id, drafts in progress.drafts {
      every draft in drafts { suits(id, draft) }
    })
}

spec fn suits(id: Str, rig: Rig) -> Bool {
  every level in levels {
    if level.id == id { level.canyon.allows(rig) }
  }
}

// Returns none if none of it can be read.
pub fn read_save(text: Str) -> Reading? {
  // Whatever the text, the game gets no score or rig that isn't allowed.
  claim if result is some(reading) { is_sound(reading.kept) }

  Reading { kept: try json.try_decode<Progress>(text) }
}
