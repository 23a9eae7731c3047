// Reading a save. A damaged one is read a part at a time, so that one part never costs another.
import json { Member }
import ./added { Added }
import ./delivery { dozen }
import ./levels { levels }
import ./progress { Progress, added_prefix, max_added }
import ./rig { Rig }

// `has_dropped` is whether any part had to be left out of what's `kept`.
pub data Reading { kept: Progress = Progress {}, has_dropped: Bool = false }

spec fn is_sound(progress: Progress) -> Bool {
  (every _, score in progress.best { 0 <= score <= 12 })
    and (every id, rig in progress.rigs { suits(id, rig) })
    and (every id, drafts in progress.drafts {
      every draft in drafts { suits(id, draft) }
    })
    and progress.canyons.size <= 20
    and (every id, added in progress.canyons {
      added.keeps_the_rules()
        and (if progress.rigs.get(id) is some(rig) { added.design.canyon().allows(rig) })
    })
}

spec fn suits(id: Str, rig: Rig) -> Bool {
  every level in levels {
    if level.id == id { level.canyon.allows(rig) }
  }
}

// Returns none if none of it can be read.
pub fn read_save(text: Str) -> Reading? {
  // Whatever the text, the game gets no canyon, score or rig that isn't allowed.
  claim if result is some(reading) { is_sound(reading.kept) }

  found = if json.try_decode<Progress>(text) is some(whole) {
    Reading { kept: whole }
  } else {
    try read_parts(text)
  }

  kept = allowed_parts(found.kept)
  has_dropped = found.has_dropped or kept != found.kept
  if has_dropped and has_nothing(kept) { none } else { Reading { kept, has_dropped } }
}

fn has_nothing(save: Progress) -> Bool {
  save.open == ""
    and save.canyons.is_empty()
    and save.rigs.is_empty()
    and save.best.is_empty()
    and save.drafts.all((_, rigs) => rigs.is_empty())
}

fn allowed_parts(save: Progress) -> Progress {
  claim is_sound(result)

  canyons = allowed_canyons(save.canyons)
  var kept = Progress { ..save, drafts: Map(), canyons }
  kept.best.retain((id, score) => 0 <= score <= dozen and not is_dropped_canyon(canyons, id))
  kept.rigs.retain(
    (id, rig) => canyon_allows(canyons, id, rig) and not is_dropped_canyon(canyons, id)
  )
  for id, drafts in save.drafts {
    invariant every other, rigs in kept.drafts {
      every rig in rigs { suits(other, rig) }
    }

    if is_dropped_canyon(canyons, id) { continue }

    // A made canyon may be changed back, so it keeps the drafts that it doesn't now allow.
    is_made = canyons.get(id) is some(added) and added.is_made()
    kept.drafts[id] = drafts.filter(draft => is_made or canyon_allows(canyons, id, draft))
  }

  kept
}

fn allowed_canyons(saved: Map<Text, Added>) -> Map<Text, Added> {
  claim result.size <= 20
    and every id, added in result { added.keeps_the_rules() and not is_one_of_the_seven(id) }

  var kept = Map<Text, Added>()
  for id, added in saved {
    if kept.size < max_added and not is_one_of_the_seven(id) and added.keeps_the_rules() {
      kept[id] = added
    }
  }

  kept
}

fn is_one_of_the_seven(id: Str) -> Bool { levels.any(level => level.id == id) }

// Whether this is the id of an added canyon that isn't among these. Its rigs and score go with it.
fn is_dropped_canyon(canyons: Map<Text, Added>, id: Str) -> Bool {
  id.starts_with(added_prefix) and not canyons.has(id)
}

// A later version may have saved a canyon that this one hasn't got, so that canyon's rigs are kept.
fn canyon_allows(canyons: Map<Text, Added>, id: Str, rig: Rig) -> Bool {
  claim if result {
    suits(id, rig) and (if canyons.get(id) is some(added) { added.design.canyon().allows(rig) })
  }

  if canyons.get(id) is some(added) and not added.design.canyon().allows(rig) { return false }
  levels.all(level => level.id != id or level.canyon.allows(rig))
}

// Text that isn't a JSON object has no parts to tell apart.
fn read_parts(text: Str) -> Reading? {
  options = json.Options { allow_duplicates: true, keep_deeper_raw: true }
  save = json.parse_with(text, options) catch _ { return none }
  var found = Reading {}
  for field in try save.root().as_object() {
    _ = found.add_field(field) catch _ { found.has_dropped = true }
  }

  found
}

// Fails if the field is damaged as a whole.
fn Reading.add_field(edit self, field: Member) {
  match field.name {
    "open" => @kept.open = field.value.text()
    "rigs" => for entry in field.value.entries() {
      @kept.rigs[entry.name] = @or_dropped(() => entry.value.decode<Rig>()) else continue
    }
    "drafts" => for entry in field.value.entries() {
      drafts = @or_dropped(() => entry.value.items()) else continue
      rigs = drafts.map(draft => @or_dropped(() => draft.decode<Rig>()))
      @kept.drafts[entry.name] = rigs.filter_map(rig => rig)
    }
    "best" => for entry in field.value.entries() {
      @kept.best[entry.name] = @or_dropped(() => entry.value.decimal(0, dozen, 0)) else continue
    }
    "canyons" => for entry in field.value.entries() {
      @kept.canyons[entry.name] = @or_dropped(() => entry.value.decode<Added>()) else continue
    }
    else => {}
  }
}

fn Reading.or_dropped<T>(edit self, read_part: fn() -> T fails json.Error) -> T? {
  some(read_part()) catch _ {
    @has_dropped = true
    none
  }
}
