// The changes to a made canyon. editor.stet has the panel that asks for them, and shaping.stet the
// drags.
import widgets/toasts
import ./playback
import ./rules/change { Change, changed }
import ./rules/design { Design }
import ./rules/levels { Level }
import ./saves
import ./selection
import ./steps { Setup }
import ./workshop

// Whether the panel and the pointer work on the canyon, and not on the rig.
pub var is_on = false

tested claim workshop.level.is_made() or not @is_on

pub fn toggle() {
  @is_on = not @is_on
  selection.clear()
}

pub fn stop() { @is_on = false }

// Makes a change to the canyon as one step, or else says why it can't be made.
pub fn alter(change: Change) -> ignorable Bool {
  next = changed(workshop.design, change, workshop.built) catch fault {
    toasts.show(fault.reason)
    return false
  }

  // If a bed is being dragged, that's a step of its own.
  if workshop.built != steps.committed.rig { steps.commit() }
  if not steps.add(Setup { level: level_as(next), rig: workshop.built }) { return false }

  // The other corners or nests may be renumbered.
  if change is :add_corner(_, _) | :remove_corner(_) | :remove_nest(_) { selection.drop_part() }
  show(next)
  true
}

// Shows what a drag would do if it ended here. If that's refused, it shows the canyon unchanged,
// and returns the reason.
pub fn preview(change: Change) -> Text? {
  refusal = show_unless_refused(change)
  if refusal is not none { workshop.show_level(steps.committed.level) }
  refusal
}

fn show_unless_refused(change: Change) -> Text? {
  next = changed(steps.committed_design, change, workshop.built) catch fault { return fault.reason }
  if saves.refusal_of(workshop.level, next) is some(reason) { return reason }
  show(next)
  none
}

fn show(next: Design) {
  if next.canyon() != workshop.level.canyon { playback.close() }
  workshop.show_level(level_as(next))
}

fn level_as(next: Design) -> Level {
  Level { ..workshop.level, name: next.name, canyon: next.canyon() }
}
