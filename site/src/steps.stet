// Saving each change as a step, and undoing it. A drag or a slider changes what's on show many
// times, and all of that is then committed as one step, or discarded.
import extra/undo { History }
import widgets/toasts
import ./playback
import ./rules/design { Design }
import ./rules/levels { Level }
import ./rules/rig { Rig }
import ./saves
import ./selection
import ./workshop

pub data Setup { level: Level, rig: Rig }

// What Undo or Redo brings back: a setup, and the best score that its canyon had then.
data Step { setup: Setup, score: Int }

// How things stood after this window's latest step.
pub var committed = Setup { level: workshop.level, rig: workshop.built }
var history = history_from_drafts(workshop.level)

// The made canyons that have been left for another, since their edits aren't among the drafts.
var put_aside = Map<Text, (Setup, History<Step>)>()

pub live committed_design = Design(@committed.level.name, @committed.level.canyon)
pub live can_undo = @history.can_undo()
pub live can_redo = @history.can_redo()

// A step changes the canyon or the rig, and never both, so an edit has no rig to save.
tested claim workshop.level == @committed.level or workshop.built == @committed.rig

// Makes a step of what's on show. If that's refused, it's discarded.
pub fn commit() {
  if not add(Setup { level: workshop.level, rig: workshop.built }) { discard() }
}

// Shows what was last committed, with no replay and nothing selected.
pub fn discard() {
  playback.close()
  workshop.show_level(@committed.level)
  workshop.show_rig(@committed.rig)
  selection.clear()
}

// Makes a step of a setup, and leaves it for the caller to show. Returns false if it's refused.
pub fn add(next: Setup) -> Bool {
  if next == @committed { return true }
  before = latest()

  // No egg has yet been delivered in a canyon that has just been changed.
  if not write_to_save(Step { setup: next, score: 0 }) { return false }
  @history.record(before)
  true
}

// A step that's refused is put back, so that it can be tried again.
pub fn undo() {
  var step = latest()
  if @history.undo(edit step) and not return_to(step) { @history.redo(edit step) }
}

pub fn redo() {
  var step = latest()
  if @history.redo(edit step) and not return_to(step) { @history.undo(edit step) }
}

fn latest() -> Step {
  Step { setup: @committed, score: saves.best(workshop.level) }
}

fn return_to(step: Step) -> Bool {
  if not write_to_save(step) { return false }
  Setup { level, rig } = step.setup

  // A replay outlasts a change of name.
  if level.canyon == workshop.level.canyon and rig == workshop.built {
    workshop.show_level(level)
  } else {
    discard()
  }

  true
}

// Saves the step's rig, or else its canyon and score. If that's refused, it says why.
fn write_to_save(step: Step) -> Bool {
  Setup { level, rig } = step.setup
  if level == @committed.level {
    saves.keep_rig(level, rig)
  } else {
    edited = Design(level.name, level.canyon)
    if saves.keep_design(@committed.level, edited, step.score) is some(reason) {
      toasts.show(reason)
      return false
    }
  }

  @committed = step.setup
  true
}

// Keeps a made canyon's steps, for when the player comes back to it.
pub fn put_history_aside() {
  if workshop.level.is_made() { @put_aside[workshop.level.id] = (@committed, @history) }
}

// Shows a canyon with its saved rig. Steps that were put aside count only if neither has changed.
pub fn start_from_save(opened: Level) {
  @committed = Setup { level: opened, rig: saves.rig_for(opened) }
  @history = match @put_aside.swap_remove(opened.id) {
    some((left, kept)) if left == @committed => kept
    else => history_from_drafts(opened)
  }

  discard()
}

fn history_from_drafts(level: Level) -> History<Step> {
  score = saves.best(level)
  var found = History<Step>.new()
  for rig in saves.drafts_for(level) { found.record(Step { setup: Setup { level, rig }, score }) }
  found
}
