// Building with a mouse or a finger, on the canvas itself.
import ./building
import ./editing
import ./layout
import ./picture/point { Point }
import ./picture/rigging { ends_of, middle_of, pulley_of }
import ./playback
import ./rules/rig { Bed }
import ./selection
import ./shaping { Hold }
import ./slider
import ./steps
import ./workshop

// `offset` keeps a bed from jumping to the pointer when it's picked up off center.
pub type Grip = carrying(offset: Point) | tilting | tying

data Drag { pointer: Int, bed: Int, grip: Grip, at: Point }

var drag: Drag? = none
pub var hovered: Grip? = none

// On a sideways phone, a finger that lands on nothing may be about to scroll. So its press is put
// off until it goes across or lifts.
var put_off: PointerEvent? = none

// Whatever removes or renumbers beds also clears the selection, which ends a drag's effect.
live active = if @drag is some(drag) and selection.bed == drag.bed { some(drag) } else { none }

// The free end of a rope that's being pulled from the selected bed.
pub live rope_end = if @active is some(drag) and drag.grip is :tying { some(drag.at) } else { none }

fn point_of(event: PointerEvent) -> Point { Point(event.x, event.y) * (point.width / event.width) }

// How far from a part the pointer may be, in centimeters. It's more on a small screen.
fn reach_of(event: PointerEvent) -> F64 { max(45.0, 18.0 * point.width / event.width) }

fn parts_of(bed: Bed, pointer: Point) -> List<(Point, Grip)> {
  middle = middle_of(bed)
  carrying = Grip.carrying(middle - pointer)
  pulley = if workshop.level.canyon.max_ropes > 0 { Grip.tying } else { carrying }
  var parts: List<(Point, Grip)> = [(middle, carrying), (pulley_of(bed), pulley)]
  for end in ends_of(bed) {
    parts.extend([(end, :tilting), ((middle + end) / 2.0, carrying)])
  }

  parts
}

fn part_under(event: PointerEvent) -> (Int, Grip)? {
  pointer = point_of(event)
  var nearest: (Int, Grip)? = none, least = reach_of(event)
  for index, bed in workshop.built.beds {
    for (at, grip) in parts_of(bed, pointer) {
      distance = at.distance_to(pointer)
      if distance <= least { (nearest, least) = ((index, grip), distance) }
    }
  }

  nearest
}

// While a canyon is edited, its handles come before the beds, and the rest of it after them.
fn hold_under(event: PointerEvent) -> Hold? {
  if not editing.is_on { return none }
  (at, reach) = (point_of(event), reach_of(event))
  if shaping.handle_under(at, reach) is some(hold) { return hold }
  if part_under(event) is none { shaping.outline_under(at, reach) } else { none }
}

pub live is_dragging = @drag is not none or shaping.pointer is not none

// Whether a finger that has moved by this many pixels is dragging, and isn't about to scroll.
pub fn goes_across(across: F64, down: F64) -> Bool { across.abs() > max(down.abs(), 8.0) }

pub fn press(event: PointerEvent) {
  if event.button != 0 or @is_dragging or @put_off is not none or slider.is_held() { return }
  is_on_nothing = hold_under(event) is none and part_under(event) is none
  if layout.is_sideways and is_on_nothing and (event.touch or event.pen) {
    @put_off = event
  } else {
    take_hold(event)
  }
}

fn take_hold(event: PointerEvent) {
  @put_off = none
  if hold_under(event) is some(hold) { return shaping.grab(event.id, hold, point_of(event)) }
  found = part_under(event) else mount_under(event)
  playback.close()
  (bed, grip) = found else {
    selection.clear()
    return
  }

  selection.choose(:bed(bed))
  @drag = Drag { pointer: event.id, bed, grip, at: point_of(event) }
}

fn mount_under(event: PointerEvent) -> (Int, Grip)? {
  // A click on a replay only goes back to building.
  if playback.shown is not none or editing.is_on { return none }
  (x, y) = point_of(event).on_grid()
  (try building.mount(x, y), :carrying(Point(0.0, 0.0)))
}

pub fn move(event: PointerEvent) {
  if @put_off is some(first) and first.id == event.id {
    if goes_across(event.x - first.x, event.y - first.y) { take_hold(first) }
  }

  if shaping.pointer == event.id { return shaping.move(point_of(event), reach_of(event) / 4.0) }
  held = @active else {
    @hovered = if hold_under(event) is none {
      part_under(event).map(part => part.1)
    } else {
      :carrying(Point(0.0, 0.0))
    }

    return
  }

  if held.pointer != event.id { return }
  at = point_of(event)
  match held.grip {
    :carrying(offset) => {
      (x, y) = (at + offset).on_grid()
      building.move(held.bed, x, y)
    }
    :tilting => building.tilt(held.bed, tilt_toward(at - middle_of(workshop.built.beds[held.bed])))
    :tying => @drag = Drag { ..held, at }
  }
}

// The tilt that points either end of a bed along `arm`.
fn tilt_toward(arm: Point) -> Int {
  drop = if arm.x < 0.0 { -arm.y } else { arm.y }
  drop.atan2(arm.x.abs()).to_degrees().round().to_int_clamped()
}

pub fn release(event: PointerEvent) {
  if @put_off is some(first) and first.id == event.id { take_hold(first) }
  if shaping.pointer == event.id { return shaping.release() }
  if @drag?.pointer != event.id { return }
  if @active is some(held) and held.grip is :tying and part_under(event) is some((other, _)) {
    if other != held.bed { building.tie(held.bed, other) }
  }

  @drag = none
  steps.commit()
}

// Puts back whatever a drag has changed so far. Returns false if there's no drag.
pub fn cancel() -> ignorable Bool {
  @put_off = none
  if not @is_dragging { return false }
  @drag = none
  shaping.forget()
  steps.discard()
  true
}
