// What the browser remembers between visits.
import json
import storage
import widgets/toasts
import ./rules/drafts
import ./rules/levels { Level, levels }
import ./rules/progress { Progress, read_save }
import ./rules/rig { Rig }

const progress_key = "progress"

fn salvaged(text: Str) -> Progress? { read_save(text)?.kept }

live progress = storage.slot(progress_key, Progress {}, from_text: salvaged)
live muted = storage.slot("muted", false)

pub live is_muted = @muted.value

// What's left is saved at once, so the message is given only once, and stays until it's dismissed.
task report_damage {
  saved = Storage.get(:local, progress_key) else return
  message = match read_save(saved) {
    none => "Your saved game couldn't be read."
    some(reading) if reading.has_dropped =>
      "Part of your saved game couldn't be read. The rest is as you left it."
    else => return
  }

  toasts.show(message, kind: :warning, duration: 0s)

  // The slot wouldn't write this, since its value hasn't changed.
  if Storage.set(:local, "{progress_key}.unread", saved) {
    _ = Storage.set_if_unchanged(:local, progress_key, saved, json.encode(@progress.value))
  }
}

pub fn toggle_sound() { @muted.set(not @is_muted) }

pub fn last_level() -> Int {
  levels.find_where(level => level.id == @progress.value.open) else 0
}

pub fn best(level: Level) -> Int { @progress.value.best.get(level.id) else 0 }

pub fn rig_for(level: Level) -> Rig { @progress.value.rigs.get(level.id) else level.start }
pub fn drafts_for(level: Level) -> List<Rig> { @progress.value.drafts.get(level.id) else [] }

pub fn keep_open_level(level: Level) { @progress.change(it => it.open = level.id) }

// The rig that's replaced is the newest that was saved, which may be another tab's.
pub fn keep_rig(level: Level, built: Rig) {
  @progress.change(it => {
    replaced = it.rigs.get(level.id) else level.start
    edit earlier = it.drafts.get_or_insert(level.id, [])
    earlier = drafts.after_saving(earlier, replaced, built)
    it.rigs[level.id] = built
  })
}

pub fn keep_score(level: Level, delivered: Int) {
  @progress.change(it => it.best[level.id] = max(it.best.get(level.id) else 0, delivered))
}
