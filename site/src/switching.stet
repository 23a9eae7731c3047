// Going to another canyon, and following what another window does to the one that's open.
import widgets/toasts
import ./editing
import ./playback
import ./rules/levels { Level, first_crossing }
import ./saves
import ./steps
import ./workshop

pub fn open_level(id: Str) {
  if id == workshop.level.id { return }
  opened = saves.level_with(id) else return
  steps.put_history_aside()
  saves.keep_open_level(opened)
  switch_to(opened)
}

fn switch_to(opened: Level) {
  editing.stop()
  playback.follow(none)
  steps.start_from_save(opened)
}

// Another window may edit or delete the canyon that's open here. Following that saves nothing, so
// that the two don't write at the same moment.
task follow_save {
  restart on saves.level_with(workshop.level.id), steps.committed.level

  saved = saves.level_with(workshop.level.id) else {
    toasts.show("“{workshop.level.name}” was deleted in another window.")
    return switch_to(first_crossing)
  }

  if saved != steps.committed.level { steps.start_from_save(saved) }
}
