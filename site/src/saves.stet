// What the browser remembers between visits.
import storage
import ./rules/drafts
import ./rules/levels { Level, levels }
import ./rules/progress { Progress, read_save }
import ./rules/rig { Rig }

fn salvaged(text: Str) -> Progress? { read_save(text)?.kept }

live progress = storage.slot("progress", Progress {}, from_text: salvaged)
live muted = storage.slot("muted", false)

pub live is_muted = @muted.value

pub fn toggle_sound() { @muted.set(not @is_muted) }

pub fn last_level() -> Int {
  levels.find_where(level => level.id == @progress.value.open) else 0
}

pub fn best(level: Level) -> Int { @progress.value.best.get(level.id) else 0 }

// A save may have been written by hand, so it has to be one that the canyon allows.
pub fn rig_for(level: Level) -> Rig {
  if @progress.value.rigs.get(level.id) is some(saved) and level.canyon.allows(saved) {
    return saved
  }

  level.start
}

pub fn drafts_for(level: Level) -> List<Rig> {
  saved = @progress.value.drafts.get(level.id) else return []
  saved.filter(draft => level.canyon.allows(draft))
}

pub fn keep_open_level(level: Level) { @progress.change(it => it.open = level.id) }

// The rig that's replaced is the newest that was saved, which may be another tab's.
pub fn keep_rig(level: Level, built: Rig) {
  @progress.change(it => {
    replaced = it.rigs.get(level.id) else level.start
    edit earlier = it.drafts.get_or_insert(level.id, [])
    earlier = drafts.after_saving(earlier, replaced, built)
    it.rigs[level.id] = built
  })
}

pub fn keep_score(level: Level, delivered: Int) {
  @progress.change(it => it.best[level.id] = max(it.best.get(level.id) else 0, delivered))
}
