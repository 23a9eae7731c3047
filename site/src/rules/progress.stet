// A saved game. A damaged one is read a part at a time, so that one part never costs another.
import json { Json, Member }
import ./delivery { dozen }
import ./levels { levels }
import ./rig { Rig }

// The maps go by a level's id. `drafts` has the rigs that were saved over, and `best` is the most
// eggs that the player has delivered there.
pub data Progress {
  open: Text = "",
  rigs: Map<Text, Rig> = Map(),
  drafts: Map<Text, List<Rig>> = Map(),
  best: Map<Text, Int> = Map(),
}

pub Progress is Json

fn Progress.is_empty(self) -> Bool {
  @open == ""
    and @rigs.is_empty()
    and @best.is_empty()
    and @drafts.all((_, rigs) => rigs.is_empty())
}

pub data Reading { kept: Progress = Progress {}, has_dropped: Bool = false }

spec fn is_sound(progress: Progress) -> Bool {
  (every _, score in progress.best { 0 <= score <= 12 })
    and (every id, rig in progress.rigs { suits(id, rig) })
    and (every id, drafts in progress.drafts {
      every draft in drafts { suits(id, draft) }
    })
}

spec fn suits(id: Str, rig: Rig) -> Bool {
  every level in levels {
    if level.id == id { level.canyon.allows(rig) }
  }
}

// Returns none if none of it can be read.
pub fn read_save(text: Str) -> Reading? {
  // Whatever the text, the game gets no score or rig that isn't allowed.
  claim if result is some(reading) { is_sound(reading.kept) }

  found = if json.try_decode<Progress>(text) is some(whole) {
    Reading { kept: whole }
  } else {
    try read_parts(text)
  }

  kept = found.kept.allowed_parts()
  has_dropped = found.has_dropped or kept != found.kept
  if has_dropped and kept.is_empty() { none } else { Reading { kept, has_dropped } }
}

fn Progress.allowed_parts(self) -> Progress {
  claim is_sound(result)

  var kept = Progress { ..self, drafts: Map() }
  kept.best.retain((_, score) => 0 <= score <= dozen)
  kept.rigs.retain((id, rig) => is_allowed(id, rig))
  for id, drafts in @drafts {
    kept.drafts[id] = drafts.filter(draft => is_allowed(id, draft))
  }

  kept
}

// A later version may have saved a canyon that this one hasn't got, so that canyon's rigs are kept.
fn is_allowed(id: Str, rig: Rig) -> Bool {
  levels.all(level => level.id != id or level.canyon.allows(rig))
}

// Text that isn't a JSON object has no parts to tell apart.
fn read_parts(text: Str) -> Reading? {
  options = json.Options { allow_duplicates: true, keep_deeper_raw: true }
  save = json.parse_with(text, options) catch _ { return none }
  var found = Reading {}
  for field in try save.root().as_object() {
    _ = found.add_field(field) catch _ { found.has_dropped = true }
  }

  found
}

// Fails if the field is damaged as a whole.
fn Reading.add_field(edit self, field: Member) {
  match field.name {
    "open" => @kept.open = field.value.text()
    "rigs" => for entry in field.value.entries() {
      @kept.rigs[entry.name] = @or_dropped(() => entry.value.decode<Rig>()) else continue
    }
    "drafts" => for entry in field.value.entries() {
      drafts = @or_dropped(() => entry.value.items()) else continue
      rigs = drafts.map(draft => @or_dropped(() => draft.decode<Rig>()))
      @kept.drafts[entry.name] = rigs.filter_map(rig => rig)
    }
    "best" => for entry in field.value.entries() {
      @kept.best[entry.name] = @or_dropped(() => entry.value.decimal(0, dozen, 0)) else continue
    }
    else => {}
  }
}

fn Reading.or_dropped<T>(edit self, read_part: fn() -> T fails json.Error) -> T? {
  some(read_part()) catch _ {
    @has_dropped = true
    none
  }
}
