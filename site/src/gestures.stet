// Building with a mouse or a finger, on the canvas itself.
import ./picture/point { Point }
import ./picture/rigging { ends_of, middle_of, pulley_of }
import ./playback
import ./rules/rig { Bed }
import ./workshop

// `offset` keeps a bed from jumping to the pointer when it's picked up off center.
pub type Grip = carrying(offset: Point) | tilting | tying

data Drag { pointer: Int, bed: Int, grip: Grip, at: Point }

var drag: Drag? = none
pub var hovered: Grip? = none

// Whatever removes or renumbers beds also clears the selection, which ends a drag's effect.
live active = if @drag is some(drag) and workshop.selected == drag.bed { some(drag) } else { none }

// The free end of a rope that's being pulled from the selected bed.
pub live rope_end = if @active is some(drag) and drag.grip is :tying { some(drag.at) } else { none }

fn point_of(event: PointerEvent) -> Point { Point(event.x, event.y) * (point.width / event.width) }

// How far from a part the pointer may be, in centimeters. It's more on a small screen.
fn reach_of(event: PointerEvent) -> F64 { max(45.0, 18.0 * point.width / event.width) }

// Beds sit on a grid of 10 cm, so that a place can be found again.
fn on_grid(at: Point) -> (Int, Int) {
  (across, up) = (at.x / 10.0, (point.height - at.y) / 10.0)
  (across.round().to_int_clamped() * 10, up.round().to_int_clamped() * 10)
}

fn parts_of(bed: Bed, pointer: Point) -> List<(Point, Grip)> {
  middle = middle_of(bed)
  carrying = Grip.carrying(middle - pointer)
  pulley = if workshop.level.canyon.max_ropes > 0 { Grip.tying } else { carrying }
  var parts: List<(Point, Grip)> = [(middle, carrying), (pulley_of(bed), pulley)]
  for end in ends_of(bed) {
    parts.extend([(end, :tilting), ((middle + end) / 2.0, carrying)])
  }

  parts
}

fn part_under(event: PointerEvent) -> (Int, Grip)? {
  pointer = point_of(event)
  var nearest: (Int, Grip)? = none, least = reach_of(event)
  for index, bed in workshop.built.beds {
    for (at, grip) in parts_of(bed, pointer) {
      distance = at.distance_to(pointer)
      if distance <= least { (nearest, least) = ((index, grip), distance) }
    }
  }

  nearest
}

pub fn press(event: PointerEvent) {
  if event.button != 0 or @drag is not none { return }
  found = part_under(event) else mount_under(event)
  playback.close()
  (bed, grip) = found else {
    workshop.select(none)
    return
  }

  workshop.select(bed)
  @drag = Drag { pointer: event.id, bed, grip, at: point_of(event) }
}

fn mount_under(event: PointerEvent) -> (Int, Grip)? {
  // A click on a replay only goes back to building.
  if playback.shown is not none { return none }
  (x, y) = on_grid(point_of(event))
  (try workshop.mount(x, y), :carrying(Point(0.0, 0.0)))
}

pub fn move(event: PointerEvent) {
  held = @active else {
    @hovered = part_under(event).map(part => part.1)
    return
  }

  if held.pointer != event.id { return }
  at = point_of(event)
  match held.grip {
    :carrying(offset) => {
      (x, y) = on_grid(at + offset)
      workshop.move(held.bed, x, y)
    }
    :tilting => workshop.tilt(held.bed, tilt_toward(at - middle_of(workshop.built.beds[held.bed])))
    :tying => @drag = Drag { ..held, at }
  }
}

// The tilt that points either end of a bed along `arm`.
fn tilt_toward(arm: Point) -> Int {
  drop = if arm.x < 0.0 { -arm.y } else { arm.y }
  drop.atan2(arm.x.abs()).to_degrees().round().to_int_clamped()
}

pub fn release(event: PointerEvent) {
  if @drag?.pointer != event.id { return }
  if @active is some(held) and held.grip is :tying and part_under(event) is some((other, _)) {
    if other != held.bed { workshop.tie(held.bed, other) }
  }

  @drag = none
  workshop.settle()
}

// Puts back whatever a drag has changed so far. Returns false if there's no drag.
pub fn cancel() -> ignorable Bool {
  if @drag is none { return false }
  @drag = none
  workshop.revert()
  true
}
