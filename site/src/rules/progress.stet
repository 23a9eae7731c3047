// A saved game, and the changes that are made to it. rescue.stet reads one.
import json { Json }
import ./added { Added }
import ./design { Design, Fault }
import ./drafts { after_saving }
import ./levels { Level, levels }
import ./link { Parcel }
import ./rig { Rig }

pub const max_added = 20

// An added canyon's id starts with this, so that its parts are known for its own if it's lost.
pub const added_prefix = "added-"

// The maps go by a level's id. `drafts` has the rigs that were saved over, and `best` is the most
// eggs that the player has delivered there.
pub data Progress {
  open: Text = "",
  rigs: Map<Text, Rig> = Map(),
  drafts: Map<Text, List<Rig>> = Map(),
  best: Map<Text, Int> = Map(),
  canyons: Map<Text, Added> = Map(),
}

pub Progress is Json

// One of the seven, or an added one.
pub fn Progress.level(self, id: Str) -> Level? {
  if levels.first_where(level => level.id == id) is some(level) { return level }
  (try @canyons.get(id)).level(id)
}

pub fn Progress.rig_for(self, level: Level) -> Rig { @rigs.get(level.id) else level.start }

// The earlier rigs that Undo can reach. A made canyon's others are kept, since it may change back.
pub fn Progress.drafts_for(self, level: Level) -> List<Rig> {
  claim every draft in result { level.canyon.allows(draft) }

  (@drafts.get(level.id) else []).filter(draft => level.canyon.allows(draft))
}

// Every other canyon is as it was, with its rig, its drafts and its score.
spec fn changes_only(id: Str, before: Progress, after: Progress) -> Bool {
  every other: Text {
    other == id
      or (after.canyons.get(other) == before.canyons.get(other)
        and after.rigs.get(other) == before.rigs.get(other)
        and after.drafts.get(other) == before.drafts.get(other)
        and after.best.get(other) == before.best.get(other))
  }
}

// The claims ask this for themselves, so that a slip in `is_made` isn't also a slip in them.
spec fn came_in_a_link(added: Added) -> Bool { added.senders_rig is not none }

// Another window may have edited or deleted a canyon, since this one read it.
fn Progress.still_has(self, level: Level) -> Bool { @level(level.id)?.canyon == level.canyon }

// The rig that's replaced is the newest that was saved, which may be another tab's.
pub fn Progress.keep_rig(edit self, level: Level, built: Rig) {
  claim changes_only(level.id, old self, self) and @canyons == old @canyons

  if not @still_has(level) { return }
  @drafts[level.id] = after_saving(@drafts.get(level.id) else [], @rig_for(level), built)
  @rigs[level.id] = built
}

pub fn Progress.keep_score(edit self, level: Level, delivered: Int) {
  claim changes_only(level.id, old self, self) and @canyons == old @canyons

  // No score is earned in one canyon and kept for another.
  claim if (old self).level(level.id)?.canyon != level.canyon { identical(self, old self) }

  if @still_has(level) { @best[level.id] = max(@best.get(level.id) else 0, delivered) }
}

// An edit has to suit the saved rig, which is the newest, whichever window built it.
pub fn Progress.fault_in_edit(self, level: Level, design: Design) -> Fault? {
  design.fault_with(@rig_for(level))
}

// Saves an edit of a made canyon. Unless only its name has changed, `best` replaces its score.
// Returns the fault if it's refused, as it is if the saved rig would no longer be allowed.
pub fn Progress.keep_design(edit self, level: Level, design: Design, best: Int) -> Fault? {
  claim changes_only(level.id, old self, self)
  claim if (old @canyons).get(level.id) is some(added) and came_in_a_link(added) {
    identical(self, old self)
  }

  // The newest rig stays, whichever window built it, and no edit leaves it outside the rules.
  claim @rigs == old @rigs and @drafts == old @drafts
  claim if @canyons.get(level.id) != old @canyons.get(level.id) {
    @canyons.get(level.id) is some(added)
      and (if @rigs.get(level.id) is some(rig) { added.design.canyon().allows(rig) })
  }

  // A refusal costs nothing, and is never without cause.
  claim if result is not none {
    identical(self, old self)
      and (design.fault() is not none or not design.canyon().allows(@rig_for(level)))
  }

  saved = @canyons.get(level.id) else return none
  if not saved.is_made() or not @still_has(level) { return none }
  if @fault_in_edit(level, design) is some(fault) { return fault }
  @canyons[level.id] = Added { design }
  if design.canyon() != level.canyon { @best[level.id] = best }
  none
}

// Returns false if there's no room. `id` has to be a new one.
pub fn Progress.add(edit self, id: Str, added: Added, built: Rig) -> Bool {
  claim changes_only(id, old self, self)
  claim result == (old @canyons.size < 20)
  claim if result { @canyons.get(id) == added } else { identical(self, old self) }

  if @canyons.size >= max_added { return false }
  @canyons[id] = added
  @rigs[id] = built
  true
}

// Returns the id of the canyon's tab, which is `new_id` unless it has been received before, or none
// if there's no room.
pub fn Progress.receive(edit self, new_id: Str, parcel: Parcel) -> Text? {
  claim changes_only(new_id, old self, self)
  claim if result != new_id { identical(self, old self) }
  claim every _, added in old @canyons {
    if came_in_a_link(added) and added.design.is_same_canyon(parcel.design) {
      result is not none and identical(self, old self)
    }
  }

  claim if result is some(id) {
    @canyons.get(id) is some(added)
      and came_in_a_link(added)
      and (added.design == parcel.design or added.design.is_same_canyon(parcel.design))
  }

  for id, added in @canyons {
    if not added.is_made() and added.design.is_same_canyon(parcel.design) { return id }
  }

  if @add(new_id, Added { design: parcel.design, senders_rig: parcel.rig }, Rig()) {
    new_id
  } else {
    none
  }
}

pub fn Progress.delete(edit self, id: Str) {
  claim changes_only(id, old self, self) and not @canyons.has(id)

  // The tabs are in this order.
  @canyons.retain((other, _) => other != id)
  _ = @rigs.swap_remove(id)
  _ = @drafts.swap_remove(id)
  _ = @best.swap_remove(id)
}
