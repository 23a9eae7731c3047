// The level that's open, and what the player has built there.
import extra/undo { History }
import widgets/toasts
import ./playback
import ./rules/delivery { Delivery }
import ./rules/levels { Level, levels }
import ./rules/rig { Rig, max_interval, max_tilt, min_interval }
import ./saves

pub var level = saves.last_level()
pub var built = saves.rig_for(@level)
pub var selected: Int? = none

// A drag or a slider changes `built` many times, and then settles it as one step.
var settled = @built
pub var history = saved_history(@level)

pub live spare_beds = @level.canyon.max_beds - @built.beds.size
pub live spare_ropes = @level.canyon.max_ropes - @built.rope_count()
pub live is_farmers_rig = @level.origin != :made and @built == @level.solution

tested claim @level.canyon.allows(@built)

// How the delivery will end, with the rig as it stands.
pub live outcome = Delivery(@level.canyon, @built).finished()

fn saved_history(opened: Level) -> History<Rig> {
  var steps = History<Rig>.new()
  for draft in saves.drafts_for(opened) { steps.record(draft) }
  steps
}

pub fn open_level(id: Str) {
  if id == @level.id { return }
  @level = saves.level_with(id) else return
  saves.keep_open_level(@level)
  @settled = saves.rig_for(@level)
  @history = saved_history(@level)
  playback.follow(none)
  revert()
}

// Another window may delete the canyon that's open here.
task follow_save {
  restart on saves.level_with(@level.id)

  if saves.level_with(@level.id) is none {
    toasts.show("“{@level.name}” was deleted in another window.")
    open_level(levels[0].id)
  }
}

pub fn settle() {
  if @built == @settled { return }
  @history.record(@settled)
  @settled = @built
  saves.keep_rig(@level, @settled)
}

pub fn revert() {
  playback.close()
  @built = @settled
  @selected = none
}

pub fn undo() {
  if @history.undo(edit @settled) { restore() }
}

pub fn redo() {
  if @history.redo(edit @settled) { restore() }
}

fn restore() {
  saves.keep_rig(@level, @settled)
  revert()
}

pub fn select(bed: Int?) { @selected = bed }

// Every change comes through here, and is dropped if the canyon doesn't allow it.
fn adjust(change: fn(edit Rig)) {
  var next = @built
  change(edit next)
  if next == @built or not @level.canyon.allows(next) { return }
  playback.close()
  @built = next
}

// Returns the new bed, if one could go there.
pub fn mount(x: Int, y: Int) -> Int? {
  if not @level.canyon.zone.has(x, y) { return none }
  if @spare_beds == 0 {
    toasts.show("There's no trampoline left. Move one that you've mounted.")
    return none
  }

  adjust(it => it.mount(x, y, 0))
  @selected = @built.beds.size - 1
  @selected
}

// Mounts a bed in the first clear place, counting from the chute.
pub fn mount_anywhere() {
  zone = @level.canyon.zone
  y = (zone.bottom + zone.top) / 2
  places = List.filled_by((zone.right - zone.left - 130) / 250 + 1, n => zone.left + 130 + n * 250)
  beds = @built.beds
  clear = places.first_where(x => beds.all(bed => (bed.x - x).abs() > 120))
  _ = mount(clear else zone.right, y)
  settle()
}

pub fn move(bed: Int, x: Int, y: Int) {
  zone = @level.canyon.zone
  adjust(it => it.move(bed, x.clamp(zone.left, zone.right), y.clamp(zone.bottom, zone.top)))
}

pub fn tilt(bed: Int, degrees: Int) {
  adjust(it => it.tilt(bed, degrees.clamp(-max_tilt, max_tilt)))
}

// A rope can be moved from one of the two beds, if there's none to spare.
pub fn can_tie(bed: Int, other: Int) -> Bool {
  @spare_ropes > 0 or [bed, other].any(index => @built.beds[index].partner is not none)
}

pub fn tie(bed: Int, partner: Int?) {
  if partner is some(other) and not can_tie(bed, other) {
    toasts.show("There's no rope left. Untie another pair first.")
  }

  adjust(it => if partner is some(other) { it.tie(bed, other) } else { it.untie(bed) })
  settle()
}

pub fn remove(bed: Int) {
  @selected = none
  adjust(it => it.remove(bed))
  settle()
}

pub fn replace_with(other: Rig) {
  @selected = none
  adjust(it => it = other)
  settle()
}

pub fn set_interval(hundredths: Int) {
  adjust(it => it.interval = hundredths.clamp(min_interval, max_interval))
}
