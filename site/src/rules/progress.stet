// A saved game. A damaged one is read a part at a time, so that one part never costs another.
import json { Json, Member }
import ./added { Added }
import ./delivery { dozen }
import ./design { Design, Fault }
import ./drafts { after_saving }
import ./levels { Level, levels }
import ./link { Parcel }
import ./rig { Rig }

pub const max_added = 20

// An added canyon's id starts with this, so that its parts are known for its own if it's lost.
pub const added_prefix = "added-"

// The maps go by a level's id. `drafts` has the rigs that were saved over, and `best` is the most
// eggs that the player has delivered there.
pub data Progress {
  open: Text = "",
  rigs: Map<Text, Rig> = Map(),
  drafts: Map<Text, List<Rig>> = Map(),
  best: Map<Text, Int> = Map(),
  canyons: Map<Text, Added> = Map(),
}

pub Progress is Json

// One of the seven, or an added one.
pub fn Progress.level(self, id: Str) -> Level? {
  if levels.first_where(level => level.id == id) is some(level) { return level }
  (try @canyons.get(id)).level(id)
}

pub fn Progress.rig_for(self, level: Level) -> Rig { @rigs.get(level.id) else level.start }

// The earlier rigs that Undo can reach. A made canyon's others are kept, since it may change back.
pub fn Progress.drafts_for(self, level: Level) -> List<Rig> {
  claim every draft in result { level.canyon.allows(draft) }

  (@drafts.get(level.id) else []).filter(draft => level.canyon.allows(draft))
}

// Every other canyon is as it was, with its rig, its drafts and its score.
spec fn changes_only(id: Str, before: Progress, after: Progress) -> Bool {
  every other: Text {
    other == id
      or (after.canyons.get(other) == before.canyons.get(other)
        and after.rigs.get(other) == before.rigs.get(other)
        and after.drafts.get(other) == before.drafts.get(other)
        and after.best.get(other) == before.best.get(other))
  }
}

// Another window may have edited or deleted a canyon, since this one read it.
fn Progress.still_has(self, level: Level) -> Bool { @level(level.id)?.canyon == level.canyon }

// The rig that's replaced is the newest that was saved, which may be another tab's.
pub fn Progress.keep_rig(edit self, level: Level, built: Rig) {
  claim changes_only(level.id, old self, self) and @canyons == old @canyons

  if not @still_has(level) { return }
  @drafts[level.id] = after_saving(@drafts.get(level.id) else [], @rig_for(level), built)
  @rigs[level.id] = built
}

pub fn Progress.keep_score(edit self, level: Level, delivered: Int) {
  claim changes_only(level.id, old self, self) and @canyons == old @canyons

  // No score is earned in one canyon and kept for another.
  claim if (old self).level(level.id)?.canyon != level.canyon { identical(self, old self) }

  if @still_has(level) { @best[level.id] = max(@best.get(level.id) else 0, delivered) }
}

// Saves an edit of a made canyon. Unless only its name has changed, `best` replaces its score.
// Returns the fault if it's refused, as it is if the saved rig would no longer be allowed.
pub fn Progress.keep_design(edit self, level: Level, design: Design, best: Int) -> Fault? {
  claim changes_only(level.id, old self, self)
  claim if (old @canyons).get(level.id) is some(added) and not added.is_made() {
    identical(self, old self)
  }

  // The newest rig stays, whichever window built it, and no edit leaves it outside the rules.
  claim @rigs == old @rigs and @drafts == old @drafts
  claim if @canyons.get(level.id) != old @canyons.get(level.id) {
    @canyons.get(level.id) is some(added)
      and (if @rigs.get(level.id) is some(rig) { added.design.canyon().allows(rig) })
  }

  // A refusal costs nothing, and is never without cause.
  claim if result is not none {
    identical(self, old self)
      and (design.fault() is not none or not design.canyon().allows(@rig_for(level)))
  }

  saved = @canyons.get(level.id) else return none
  if not saved.is_made() or not @still_has(level) { return none }
  if design.fault_with(@rig_for(level)) is some(fault) { return fault }
  @canyons[level.id] = Added { design }
  if design.canyon() != level.canyon { @best[level.id] = best }
  none
}

// Returns false if there's no room. `id` has to be a new one.
pub fn Progress.add(edit self, id: Str, added: Added, built: Rig) -> Bool {
  claim changes_only(id, old self, self)
  claim result == (old @canyons.size < 20)
  claim if result { @canyons.get(id) == added } else { identical(self, old self) }

  if @canyons.size >= max_added { return false }
  @canyons[id] = added
  @rigs[id] = built
  true
}

// Returns the id of the canyon's tab, which is `new_id` unless it has been received before, or none
// if there's no room.
pub fn Progress.receive(edit self, new_id: Str, parcel: Parcel) -> Text? {
  claim changes_only(new_id, old self, self)
  claim if result != new_id { identical(self, old self) }
  claim every _, added in old @canyons {
    if not added.is_made() and added.design.is_same_canyon(parcel.design) {
      result is not none and identical(self, old self)
    }
  }

  claim if result is some(id) {
    @canyons.get(id) is some(added)
      and not added.is_made()
      and (added.design == parcel.design or added.design.is_same_canyon(parcel.design))
  }

  for id, added in @canyons {
    if not added.is_made() and added.design.is_same_canyon(parcel.design) { return id }
  }

  if @add(new_id, Added { design: parcel.design, senders_rig: parcel.rig }, Rig()) {
    new_id
  } else {
    none
  }
}

pub fn Progress.delete(edit self, id: Str) {
  claim changes_only(id, old self, self) and not @canyons.has(id)

  // The tabs are in this order.
  @canyons.retain((other, _) => other != id)
  _ = @rigs.swap_remove(id)
  _ = @drafts.swap_remove(id)
  _ = @best.swap_remove(id)
}

fn Progress.is_empty(self) -> Bool {
  @open == ""
    and @canyons.is_empty()
    and @rigs.is_empty()
    and @best.is_empty()
    and @drafts.all((_, rigs) => rigs.is_empty())
}

pub data Reading { kept: Progress = Progress {}, has_dropped: Bool = false }

spec fn is_sound(progress: Progress) -> Bool {
  (every _, score in progress.best { 0 <= score <= 12 })
    and (every id, rig in progress.rigs { suits(id, rig) })
    and (every id, drafts in progress.drafts {
      every draft in drafts { suits(id, draft) }
    })
    and progress.canyons.size <= 20
    and (every id, added in progress.canyons {
      added.keeps_the_rules()
        and (if progress.rigs.get(id) is some(rig) { added.design.canyon().allows(rig) })
    })
}

spec fn suits(id: Str, rig: Rig) -> Bool {
  every level in levels {
    if level.id == id { level.canyon.allows(rig) }
  }
}

// Returns none if none of it can be read.
pub fn read_save(text: Str) -> Reading? {
  // Whatever the text, the game gets no canyon, score or rig that isn't allowed.
  claim if result is some(reading) { is_sound(reading.kept) }

  found = if json.try_decode<Progress>(text) is some(whole) {
    Reading { kept: whole }
  } else {
    try read_parts(text)
  }

  kept = found.kept.allowed_parts()
  has_dropped = found.has_dropped or kept != found.kept
  if has_dropped and kept.is_empty() { none } else { Reading { kept, has_dropped } }
}

fn Progress.allowed_parts(self) -> Progress {
  claim is_sound(result)

  canyons = allowed_canyons(@canyons)
  var kept = Progress { ..self, drafts: Map(), canyons }
  kept.best.retain((id, score) => 0 <= score <= dozen and not is_lost(canyons, id))
  kept.rigs.retain((id, rig) => is_allowed(canyons, id, rig) and not is_lost(canyons, id))
  for id, drafts in @drafts {
    invariant every other, rigs in kept.drafts {
      every rig in rigs { suits(other, rig) }
    }

    if is_lost(canyons, id) { continue }
    is_made = canyons.get(id) is some(added) and added.is_made()
    kept.drafts[id] = drafts.filter(draft => is_made or is_allowed(canyons, id, draft))
  }

  kept
}

fn allowed_canyons(saved: Map<Text, Added>) -> Map<Text, Added> {
  claim result.size <= 20 and every id, added in result { added.keeps_the_rules() and is_free(id) }

  var kept = Map<Text, Added>()
  for id, added in saved {
    if kept.size < max_added and is_free(id) and added.keeps_the_rules() { kept[id] = added }
  }

  kept
}

// Whether none of the seven has this id.
fn is_free(id: Str) -> Bool { levels.all(level => level.id != id) }

fn is_lost(canyons: Map<Text, Added>, id: Str) -> Bool {
  id.starts_with(added_prefix) and not canyons.has(id)
}

// A later version may have saved a canyon that this one hasn't got, so that canyon's rigs are kept.
fn is_allowed(canyons: Map<Text, Added>, id: Str, rig: Rig) -> Bool {
  claim if result {
    suits(id, rig) and (if canyons.get(id) is some(added) { added.design.canyon().allows(rig) })
  }

  if canyons.get(id) is some(added) and not added.design.canyon().allows(rig) { return false }
  levels.all(level => level.id != id or level.canyon.allows(rig))
}

// Text that isn't a JSON object has no parts to tell apart.
fn read_parts(text: Str) -> Reading? {
  options = json.Options { allow_duplicates: true, keep_deeper_raw: true }
  save = json.parse_with(text, options) catch _ { return none }
  var found = Reading {}
  for field in try save.root().as_object() {
    _ = found.add_field(field) catch _ { found.has_dropped = true }
  }

  found
}

// Fails if the field is damaged as a whole.
fn Reading.add_field(edit self, field: Member) {
  match field.name {
    "open" => @kept.open = field.value.text()
    "rigs" => for entry in field.value.entries() {
      @kept.rigs[entry.name] = @or_dropped(() => entry.value.decode<Rig>()) else continue
    }
    "drafts" => for entry in field.value.entries() {
      drafts = @or_dropped(() => entry.value.items()) else continue
      rigs = drafts.map(draft => @or_dropped(() => draft.decode<Rig>()))
      @kept.drafts[entry.name] = rigs.filter_map(rig => rig)
    }
    "best" => for entry in field.value.entries() {
      @kept.best[entry.name] = @or_dropped(() => entry.value.decimal(0, dozen, 0)) else continue
    }
    "canyons" => for entry in field.value.entries() {
      @kept.canyons[entry.name] = @or_dropped(() => entry.value.decode<Added>()) else continue
    }
    else => {}
  }
}

fn Reading.or_dropped<T>(edit self, read_part: fn() -> T fails json.Error) -> T? {
  some(read_part()) catch _ {
    @has_dropped = true
    none
  }
}
