// Building with a mouse or a finger, on the canvas itself. shaping.stet has the drags that edit the
// canyon.
import ./building
import ./editing
import ./layout
import ./picture/point { Point }
import ./picture/rigging { ends_of, middle_of, pulley_of }
import ./playback
import ./pointers { BedDrag, Grip, Hold }
import ./rules/rig { Bed }
import ./selection
import ./shaping
import ./steps
import ./workshop

// What a press would do where the mouse is: carry something, or pull an end or a rope.
pub type Cursor = ordinary | carry | pull

pub var cursor = Cursor.ordinary

// The free end of a rope that's being pulled from the selected bed.
pub live rope_end = match pointers.on_picture {
  :on_bed(_, drag) if drag.grip is :tying and has_its_bed(drag) => some(drag.at)
  else => none
}

// Why the part of the canyon that's being dragged can't be dropped where it is.
pub live refusal = if pointers.on_picture is :on_canyon(_, drag) { drag.refusal } else { none }

// Whatever removes or renumbers beds also clears the selection, which ends a drag's effect.
fn has_its_bed(drag: BedDrag) -> Bool { selection.bed == drag.bed }

fn point_of(event: PointerEvent) -> Point { Point(event.x, event.y) * (point.width / event.width) }

// How far from a part the pointer may be, in centimeters. It's more on a small screen.
fn reach_of(event: PointerEvent) -> F64 { max(45.0, 18.0 * point.width / event.width) }

fn grips_of(bed: Bed, pointer: Point) -> List<(Point, Grip)> {
  middle = middle_of(bed)
  carrying = Grip.carrying(middle - pointer)
  pulley = if workshop.level.canyon.max_ropes > 0 { Grip.tying } else { carrying }
  var grips: List<(Point, Grip)> = [(middle, carrying), (pulley_of(bed), pulley)]
  for end in ends_of(bed) {
    grips.extend([(end, :tilting), ((middle + end) / 2.0, carrying)])
  }

  grips
}

fn grip_under(event: PointerEvent) -> (Int, Grip)? {
  pointer = point_of(event)
  var nearest: (Int, Grip)? = none, least = reach_of(event)
  for index, bed in workshop.built.beds {
    for (at, grip) in grips_of(bed, pointer) {
      distance = at.distance_to(pointer)
      if distance <= least { (nearest, least) = ((index, grip), distance) }
    }
  }

  nearest
}

// While a canyon is edited, its handles come before the beds, and the rest of it after them.
fn hold_under(event: PointerEvent) -> Hold? {
  if not editing.is_on { return none }
  (at, reach) = (point_of(event), reach_of(event))
  if shaping.handle_under(at, reach) is some(hold) { return hold }
  if grip_under(event) is none { shaping.outline_under(at, reach) } else { none }
}

fn cursor_at(event: PointerEvent) -> Cursor {
  if hold_under(event) is not none { return :carry }
  (_, grip) = grip_under(event) else return :ordinary
  if grip is :carrying(_) { :carry } else { :pull }
}

pub fn press(event: PointerEvent) {
  if event.button != 0 or not pointers.can_press_picture() { return }
  is_on_nothing = hold_under(event) is none and grip_under(event) is none
  if layout.is_sideways and is_on_nothing and (event.touch or event.pen) {
    pointers.set_on_picture(:put_off(event))
  } else {
    take_hold(event)
  }
}

fn take_hold(event: PointerEvent) {
  at = point_of(event)
  if hold_under(event) is some(hold) {
    return pointers.set_on_picture(:on_canyon(event.id, shaping.grab(hold, at)))
  }

  found = grip_under(event) else mount_under(event)
  playback.close()
  if found is some((bed, grip)) {
    selection.choose(:bed(bed))
    pointers.set_on_picture(:on_bed(event.id, BedDrag { bed, grip, at }))
  } else {
    selection.clear()
    pointers.set_on_picture(:nothing)
  }
}

// A new bed is carried by its middle.
fn mount_under(event: PointerEvent) -> (Int, Grip)? {
  // A click on a replay only goes back to building.
  if playback.shown is not none or editing.is_on { return none }
  (x, y) = point_of(event).on_grid()
  (try building.mount(x, y), :carrying(Point(0.0, 0.0)))
}

pub fn move(event: PointerEvent) {
  if pointers.on_picture is :put_off(first) and first.id == event.id {
    if pointers.goes_across(event.x - first.x, event.y - first.y) { take_hold(first) }
  }

  match pointers.on_picture {
    :on_canyon(pointer, drag) if pointer == event.id => {
      moved = shaping.move(drag, point_of(event), reach_of(event) / 4.0)
      pointers.set_on_picture(:on_canyon(pointer, moved))
    }
    :on_bed(pointer, drag) if has_its_bed(drag) => if pointer == event.id { drag_bed(drag, event) }
    else => @cursor = cursor_at(event)
  }
}

fn drag_bed(drag: BedDrag, event: PointerEvent) {
  at = point_of(event)
  match drag.grip {
    :carrying(offset) => {
      (x, y) = (at + offset).on_grid()
      building.move(drag.bed, x, y)
    }
    :tilting => building.tilt(drag.bed, tilt_toward(at - middle_of(workshop.built.beds[drag.bed])))
    :tying => pointers.set_on_picture(:on_bed(event.id, BedDrag { ..drag, at }))
  }
}

// The tilt that points either end of a bed along `arm`.
fn tilt_toward(arm: Point) -> Int {
  drop = if arm.x < 0.0 { -arm.y } else { arm.y }
  drop.atan2(arm.x.abs()).to_degrees().round().to_int_clamped()
}

pub fn release(event: PointerEvent) {
  if pointers.on_picture is :put_off(first) and first.id == event.id { take_hold(first) }
  match pointers.on_picture {
    :on_canyon(pointer, drag) if pointer == event.id => shaping.release(drag)
    :on_bed(pointer, drag) if pointer == event.id => release_bed(drag, event)
    else => return
  }

  pointers.set_on_picture(:nothing)
}

fn release_bed(drag: BedDrag, event: PointerEvent) {
  if has_its_bed(drag) and drag.grip is :tying and grip_under(event) is some((other, _)) {
    if other != drag.bed { building.tie(drag.bed, other) }
  }

  steps.commit()
}

// Puts back whatever a drag has changed so far. Returns false if there's no drag.
pub fn cancel() -> ignorable Bool {
  was_dragging = pointers.is_dragging
  pointers.set_on_picture(:nothing)
  if was_dragging { steps.discard() }
  was_dragging
}
