// The changes to the rig. Those that a drag or a slider repeats are only shown, and are left for
// the caller to commit: `mount`, `move`, `tilt` and `set_interval`.
import widgets/toasts
import ./playback
import ./rules/rig { Rig, max_interval, max_tilt, min_interval }
import ./selection
import ./steps
import ./workshop

pub live spare_beds = workshop.level.canyon.max_beds - workshop.built.beds.size
pub live spare_ropes = workshop.level.canyon.max_ropes - workshop.built.rope_count()

// Every change to the rig comes through here, and is dropped if the canyon doesn't allow it.
fn adjust(change: fn(edit Rig)) {
  // If a part of the canyon is being dragged, that's a step of its own.
  if workshop.level != steps.committed.level { steps.commit() }
  var next = workshop.built
  change(edit next)
  if next == workshop.built or not workshop.level.canyon.allows(next) { return }
  playback.close()
  workshop.show_rig(next)
}

// Returns the new bed, if one could go there.
pub fn mount(x: Int, y: Int) -> Int? {
  if not workshop.level.canyon.zone.has(x, y) { return none }
  if @spare_beds == 0 {
    toasts.show("There's no trampoline left. Move one that you've mounted.")
    return none
  }

  adjust(it => it.mount(x, y, 0))
  newest = workshop.built.beds.size - 1
  selection.choose(:bed(newest))
  newest
}

// Mounts a bed in the first clear place, counting from the chute.
pub fn mount_anywhere() {
  zone = workshop.level.canyon.zone
  y = (zone.bottom + zone.top) / 2
  places = List.filled_by((zone.right - zone.left - 130) / 250 + 1, n => zone.left + 130 + n * 250)
  beds = workshop.built.beds
  clear = places.first_where(x => x <= zone.right and beds.all(bed => (bed.x - x).abs() > 120))
  _ = mount(clear else zone.right, y)
  steps.commit()
}

pub fn move(bed: Int, x: Int, y: Int) {
  zone = workshop.level.canyon.zone
  adjust(it => it.move(bed, x.clamp(zone.left, zone.right), y.clamp(zone.bottom, zone.top)))
}

pub fn tilt(bed: Int, degrees: Int) {
  adjust(it => it.tilt(bed, degrees.clamp(-max_tilt, max_tilt)))
}

// A rope can be moved from one of the two beds, if there's none to spare.
pub fn can_tie(bed: Int, other: Int) -> Bool {
  @spare_ropes > 0 or [bed, other].any(index => workshop.built.beds[index].partner is not none)
}

pub fn tie(bed: Int, partner: Int?) {
  if partner is some(other) and not can_tie(bed, other) {
    toasts.show("There's no rope left. Untie another pair first.")
  }

  adjust(it => if partner is some(other) { it.tie(bed, other) } else { it.untie(bed) })
  steps.commit()
}

pub fn remove(bed: Int) {
  selection.drop_bed()
  adjust(it => it.remove(bed))
  steps.commit()
}

pub fn replace_with(other: Rig) {
  selection.drop_bed()
  adjust(it => it = other)
  steps.commit()
}

pub fn set_interval(hundredths: Int) {
  adjust(it => it.interval = hundredths.clamp(min_interval, max_interval))
}
