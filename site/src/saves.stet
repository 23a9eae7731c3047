// What the browser remembers between visits.
import json
import page
import storage
import widgets/toasts
import ./rules/added { Added }
import ./rules/design { Design, Fault }
import ./rules/levels { Level, first_crossing, levels }
import ./rules/link { Parcel }
import ./rules/progress { Progress, added_prefix }
import ./rules/rescue { read_save }
import ./rules/rig { Rig }

const progress_key = "progress"

fn salvaged(text: Str) -> Progress? { read_save(text)?.kept }

live progress = storage.slot(progress_key, Progress {}, from_text: salvaged)
live muted = storage.slot("muted", false)

pub live is_muted = @muted.value

// What's left is saved at once, so the message is given only once, and stays until it's dismissed.
task report_damage {
  saved = Storage.get(:local, progress_key) else return
  message = match read_save(saved) {
    none => "Your saved game couldn't be read."
    some(reading) if reading.has_dropped =>
      "Part of your saved game couldn't be read. The rest is as you left it."
    else => return
  }

  toasts.show(message, kind: :warning, duration: 0s)

  // The slot wouldn't write this, since its value hasn't changed.
  if Storage.set(:local, "{progress_key}.unread", saved) {
    _ = Storage.set_if_unchanged(:local, progress_key, saved, json.encode(@progress.value))
  }
}

pub fn toggle_sound() { @muted.set(not @is_muted) }

// The seven, and then the added ones, oldest first.
pub live level_ids = levels.map(it => it.id) + @progress.value.canyons.keys()

pub fn level_with(id: Str) -> Level? { @progress.value.level(id) }
pub fn last_level() -> Level { level_with(@progress.value.open) else first_crossing }

pub fn best(level: Level) -> Int { @progress.value.best.get(level.id) else 0 }

pub fn rig_for(level: Level) -> Rig { @progress.value.rig_for(level) }
pub fn drafts_for(level: Level) -> List<Rig> { @progress.value.drafts_for(level) }

pub fn keep_open_level(level: Level) { @progress.change(it => it.open = level.id) }
pub fn keep_rig(level: Level, built: Rig) { @progress.change(it => it.keep_rig(level, built)) }

pub fn keep_score(level: Level, delivered: Int) {
  @progress.change(it => it.keep_score(level, delivered))
}

// Saves an edit, or else returns why it's refused.
pub fn keep_design(level: Level, design: Design, delivered: Int) -> Text? {
  @progress.change(it => it.keep_design(level, design, delivered)).map(newer_rig_reason)
}

// Why `keep_design` would refuse an edit, as far as this window has heard.
pub fn refusal_of(level: Level, design: Design) -> Text? {
  @progress.value.fault_in_edit(level, design).map(newer_rig_reason)
}

// An edit has already been checked against the rig on show. So the one that's in the way is another
// window's, and the usual words would make no sense.
table newer_rig_reason(fault: Fault) -> Str {
  :bed_in_use  => "Another window's newer rig has more trampolines than that."
  :rope_in_use => "Another window's newer rig has more ropes than that."
  :bed_outside => "Another window's newer rig has a trampoline outside that box."
  else         => fault.reason
}

// It's random, so that no two windows choose the same one, and none is used again.
fn new_id() -> Text { "{added_prefix}{page.uuid()}" }

// Returns the new canyon's id, or none if there's no room.
pub fn make(design: Design, built: Rig) -> Text? {
  id = new_id()
  if @progress.change(it => it.add(id, Added { design }, built)) { id } else { none }
}

// Returns the canyon's id, or none if it's new and there's no room.
pub fn receive(parcel: Parcel) -> Text? {
  id = new_id()
  @progress.change(it => it.receive(id, parcel))
}

pub fn delete(id: Str) { @progress.change(it => it.delete(id)) }
