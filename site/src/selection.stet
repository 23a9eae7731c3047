// What the arrow keys move: a trampoline, or a part of the canyon that's being edited.
import ./rules/part { Part }

pub type Selection = nothing | bed(index: Int) | part(Part)

pub var chosen = Selection.nothing
pub live bed = if @chosen is :bed(index) { some(index) } else { none }
pub live part = if @chosen is :part(chosen_part) { some(chosen_part) } else { none }

pub fn choose(next: Selection) { @chosen = next }
pub fn clear() { @chosen = :nothing }

// These are for a change that may renumber one kind of thing, and leaves the other as it was.
pub fn drop_bed() {
  if @chosen is :bed(_) { clear() }
}

pub fn drop_part() {
  if @chosen is :part(_) { clear() }
}
