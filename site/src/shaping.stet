// Dragging the ground, the nests and the box. The pointer's events come by way of gestures.stet.
import widgets/toasts
import ./editing
import ./picture/handles { Refusal, handle_of }
import ./picture/point { Point }
import ./playback
import ./pointers { CanyonDrag, Hold }
import ./rules/change { Change }
import ./rules/design { corner_bounds }
import ./rules/ground { cliff }
import ./rules/part
import ./selection
import ./steps
import ./workshop

fn nearest(choices: [(F64, Hold)], reach: F64) -> Hold? {
  choices.filter(choice => choice.0 <= reach).min_by(choice => choice.0)?.1
}

pub fn handle_under(at: Point, reach: F64) -> Hold? {
  choices = part.handles(workshop.design).map(each_part => {
    // A nest can be held anywhere along its length.
    arm = Point(if each_part is :nest(_) { 120.0 } else { 0.0 }, 0.0)
    middle = handle_of(each_part, workshop.design)
    (at.distance_to_line(middle - arm, middle + arm), Hold.part(each_part))
  })

  nearest(choices, reach)
}

// A stretch of the ground or an edge of the box, or else the whole box.
pub fn outline_under(at: Point, reach: F64) -> Hold? {
  zone = workshop.design.zone
  (low, high) = (Point.from_cm(zone.left, zone.bottom), Point.from_cm(zone.right, zone.top))
  var choices: List<(F64, Hold)> = [
    (at.distance_to_line(low, Point(low.x, high.y)), :part(:box(:low, :neither))),
    (at.distance_to_line(high, Point(high.x, low.y)), :part(:box(:high, :neither))),
    (at.distance_to_line(low, Point(high.x, low.y)), :part(:box(:neither, :low))),
    (at.distance_to_line(high, Point(low.x, high.y)), :part(:box(:neither, :high))),
  ]
  surface = workshop.level.canyon.ground[cliff.size - 1..].map(((x, y)) => Point.from_cm(x, y))
  for corner in 0..surface.size - 1 {
    choices.push(
      (at.distance_to_line(surface[corner], surface[corner + 1]), :ground_before(corner))
    )
  }

  if nearest(choices, reach) is some(hold) { return hold }
  if low.x < at.x < high.x and high.y < at.y < low.y { :part(:box(:both, :both)) } else { none }
}

pub fn grab(hold: Hold, at: Point) -> CanyonDrag {
  playback.close()
  if hold is :part(held) { selection.choose(:part(held)) } else { selection.clear() }
  CanyonDrag { hold, plan: steps.committed_design, from: at }
}

// Returns the drag as it now is. A click may wander by `slack`, and mustn't cost the canyon its
// score.
pub fn move(drag: CanyonDrag, at: Point, slack: F64) -> CanyonDrag {
  // Something else may have changed the canyon, and renumbered its parts.
  if drag.plan != steps.committed_design or not editing.is_on { return drag }
  if not drag.has_moved and at.distance_to(drag.from) <= slack { return drag }
  change = match drag.hold {
    :part(held) => {
      (x, y) = held.place(drag.plan)
      place = (Point.from_cm(x, y) + at - drag.from).on_grid()
      held.moved_to(drag.plan, held.bounds(drag.plan).nearest_to(place))
    }
    :ground_before(corner) => Change.add_corner(corner, corner_bounds.nearest_to(at.on_grid()))
  }

  refusal = editing.preview(change).map(reason => Refusal { at, reason })
  CanyonDrag { ..drag, has_moved: true, refusal }
}

pub fn release(drag: CanyonDrag) {
  if drag.refusal is some(refused) { toasts.show(refused.reason) }
  steps.commit()
}
