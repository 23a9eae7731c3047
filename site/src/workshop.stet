// The level that's open, and what the player has built there.
import extra/undo { History }
import widgets/toasts
import ./playback
import ./rules/change { Change, changed }
import ./rules/delivery { Delivery }
import ./rules/design { Design, Fault }
import ./rules/levels { Level, first_crossing }
import ./rules/rig { Rig, max_interval, max_tilt, min_interval }
import ./saves
import ./selection

// What Undo brings back. `best` is the canyon's score when it was left.
pub data Step { level: Level, rig: Rig, best: Int = 0 }

pub var level = saves.last_level()
pub var built = saves.rig_for(@level)

// Whether the panel and the pointer work on the canyon, and not on the rig.
pub var is_editing = false

// A drag or a slider changes `built` or `level` many times, and then settles it as one step.
var settled = Step { level: @level, rig: @built }
pub var history = saved_history(@level)

// The made canyons that have been left for another, since their edits aren't among the drafts.
var put_aside = Map<Text, (Step, History<Step>)>()

pub live design = Design(@level.name, @level.canyon)
pub live settled_design = Design(@settled.level.name, @settled.level.canyon)
pub live spare_beds = @level.canyon.max_beds - @built.beds.size
pub live spare_ropes = @level.canyon.max_ropes - @built.rope_count()
pub live is_farmers_rig = @level.farmer()?.solution == @built

// A step changes the canyon or the rig, and never both, so an edit has no rig to save.
tested claim @level == @settled.level or @built == @settled.rig
tested claim @level.canyon.allows(@built)
tested claim @design.fault() is none and (@level.is_made() or not @is_editing)

// How the delivery will end, with the rig as it stands.
pub live outcome = Delivery(@level.canyon, @built).finished()

fn saved_history(opened: Level) -> History<Step> {
  var steps = History<Step>.new()
  for rig in saves.drafts_for(opened) { steps.record(Step { level: opened, rig }) }
  steps
}

pub fn open_level(id: Str) {
  if id == @level.id { return }
  opened = saves.level_with(id) else return
  if @level.is_made() { @put_aside[@level.id] = (@settled, @history) }
  saves.keep_open_level(opened)
  switch_to(opened)
}

fn switch_to(opened: Level) {
  @is_editing = false
  playback.follow(none)
  load(opened)
}

fn load(opened: Level) {
  @settled = Step { level: opened, rig: saves.rig_for(opened) }
  @history = match @put_aside.swap_remove(opened.id) {
    some((left, steps)) if left == @settled => steps
    else => saved_history(opened)
  }

  revert()
}

// Another window may edit or delete the canyon that's open here. Following that saves nothing, so
// that the two don't write at the same moment.
task follow_save {
  restart on saves.level_with(@level.id), @settled.level

  saved = saves.level_with(@level.id) else {
    toasts.show("“{@level.name}” was deleted in another window.")
    return switch_to(first_crossing)
  }

  if saved != @settled.level { load(saved) }
}

fn scored() -> Step { Step { ..@settled, best: saves.best(@level) } }

// The rig that's in the way isn't the one on show, so the usual words would make no sense.
table newer_rig_reason(fault: Fault) -> Str {
  :bed_in_use  => "Another window's newer rig has more trampolines than that."
  :rope_in_use => "Another window's newer rig has more ropes than that."
  :bed_outside => "Another window's newer rig has a trampoline outside that box."
  else         => fault.reason
}

// Saves a step, or else says why it can't be taken.
fn keep(next: Step) -> Bool {
  if next.level == @settled.level {
    saves.keep_rig(next.level, next.rig)
  } else {
    edited = Design(next.level.name, next.level.canyon)
    if saves.keep_design(@settled.level, edited, next.best) is some(fault) {
      toasts.show(newer_rig_reason(fault))
      return false
    }
  }

  @settled = Step { ..next, best: 0 }
  true
}

fn take_step(next: Step) -> Bool {
  if next == @settled { return true }
  before = scored()
  if not keep(next) { return false }
  @history.record(before)
  true
}

pub fn settle() {
  if not take_step(Step { level: @level, rig: @built }) { revert() }
}

pub fn revert() {
  playback.close()
  @level = @settled.level
  @built = @settled.rig
  selection.clear()
}

// A step that's refused is put back, so that it can be tried again.
pub fn undo() {
  var step = scored()
  if @history.undo(edit step) and not restore(step) { @history.redo(edit step) }
}

pub fn redo() {
  var step = scored()
  if @history.redo(edit step) and not restore(step) { @history.undo(edit step) }
}

fn restore(step: Step) -> Bool {
  if not keep(step) { return false }

  // A replay outlasts a change of name.
  if step.level.canyon == @level.canyon and step.rig == @built {
    @level = step.level
  } else {
    revert()
  }

  true
}

pub fn toggle_editing() {
  @is_editing = not @is_editing
  selection.clear()
}

// Makes a change to the canyon as one step, or else says why it can't be made.
pub fn alter(change: Change) -> ignorable Bool {
  next = changed(@design, change, @built) catch fault {
    toasts.show(fault.reason)
    return false
  }

  // If a bed is being dragged, that's a step of its own.
  if @built != @settled.rig { settle() }
  if not take_step(Step { level: level_as(next), rig: @built }) { return false }

  // The other corners or nests may be renumbered.
  if change is :add_corner(_, _) | :remove_corner(_) | :remove_nest(_) { selection.drop_part() }
  show(next)
  true
}

// Shows what a drag would do if it ended here. If that's refused, it shows the canyon unchanged,
// and returns the reason.
pub fn preview(change: Change) -> Text? {
  next = changed(@settled_design, change, @built) catch fault {
    @level = @settled.level
    return fault.reason
  }

  if next.fault_with(saves.rig_for(@level)) is some(fault) {
    @level = @settled.level
    return newer_rig_reason(fault)
  }

  show(next)
  none
}

fn level_as(next: Design) -> Level { Level { ..@level, name: next.name, canyon: next.canyon() } }

fn show(next: Design) {
  if next.canyon() != @level.canyon { playback.close() }
  @level = level_as(next)
}

// Every change to the rig comes through here, and is dropped if the canyon doesn't allow it.
fn adjust(change: fn(edit Rig)) {
  // If a part of the canyon is being dragged, that's a step of its own.
  if @level != @settled.level { settle() }
  var next = @built
  change(edit next)
  if next == @built or not @level.canyon.allows(next) { return }
  playback.close()
  @built = next
}

// Returns the new bed, if one could go there.
pub fn mount(x: Int, y: Int) -> Int? {
  if not @level.canyon.zone.has(x, y) { return none }
  if @spare_beds == 0 {
    toasts.show("There's no trampoline left. Move one that you've mounted.")
    return none
  }

  adjust(it => it.mount(x, y, 0))
  newest = @built.beds.size - 1
  selection.choose(:bed(newest))
  newest
}

// Mounts a bed in the first clear place, counting from the chute.
pub fn mount_anywhere() {
  zone = @level.canyon.zone
  y = (zone.bottom + zone.top) / 2
  places = List.filled_by((zone.right - zone.left - 130) / 250 + 1, n => zone.left + 130 + n * 250)
  beds = @built.beds
  clear = places.first_where(x => x <= zone.right and beds.all(bed => (bed.x - x).abs() > 120))
  _ = mount(clear else zone.right, y)
  settle()
}

pub fn move(bed: Int, x: Int, y: Int) {
  zone = @level.canyon.zone
  adjust(it => it.move(bed, x.clamp(zone.left, zone.right), y.clamp(zone.bottom, zone.top)))
}

pub fn tilt(bed: Int, degrees: Int) {
  adjust(it => it.tilt(bed, degrees.clamp(-max_tilt, max_tilt)))
}

// A rope can be moved from one of the two beds, if there's none to spare.
pub fn can_tie(bed: Int, other: Int) -> Bool {
  @spare_ropes > 0 or [bed, other].any(index => @built.beds[index].partner is not none)
}

pub fn tie(bed: Int, partner: Int?) {
  if partner is some(other) and not can_tie(bed, other) {
    toasts.show("There's no rope left. Untie another pair first.")
  }

  adjust(it => if partner is some(other) { it.tie(bed, other) } else { it.untie(bed) })
  settle()
}

pub fn remove(bed: Int) {
  selection.drop_bed()
  adjust(it => it.remove(bed))
  settle()
}

pub fn replace_with(other: Rig) {
  selection.drop_bed()
  adjust(it => it = other)
  settle()
}

pub fn set_interval(hundredths: Int) {
  adjust(it => it.interval = hundredths.clamp(min_interval, max_interval))
}
