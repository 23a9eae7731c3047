// Dragging the ground, the nests and the box. The pointer's events come by way of gestures.stet.
import widgets/toasts
import ./editing
import ./picture/handles { Refusal, handle_of }
import ./picture/point { Point }
import ./playback
import ./rules/change { Change }
import ./rules/design { Design, corner_bounds }
import ./rules/ground { cliff }
import ./rules/part { Part }
import ./selection
import ./steps
import ./workshop

// Dragging the stretch of ground that leads to a corner adds a new corner there.
pub type Hold = part(Part) | ground_before(corner: Int)

// The whole drag is one change to `plan`, the design that it began with.
data Drag { pointer: Int, hold: Hold, plan: Design, from: Point, has_moved: Bool = false }

var drag: Drag? = none
pub var refusal: Refusal? = none
pub live pointer = @drag?.pointer

fn nearest(choices: [(F64, Hold)], reach: F64) -> Hold? {
  choices.filter(choice => choice.0 <= reach).min_by(choice => choice.0)?.1
}

pub fn handle_under(at: Point, reach: F64) -> Hold? {
  choices = part.handles(workshop.design).map(each_part => {
    // A nest can be held anywhere along its length.
    arm = Point(if each_part is :nest(_) { 120.0 } else { 0.0 }, 0.0)
    middle = handle_of(each_part, workshop.design)
    (at.distance_to_line(middle - arm, middle + arm), Hold.part(each_part))
  })

  nearest(choices, reach)
}

// A stretch of the ground or an edge of the box, or else the whole box.
pub fn outline_under(at: Point, reach: F64) -> Hold? {
  zone = workshop.design.zone
  (low, high) = (Point.from_cm(zone.left, zone.bottom), Point.from_cm(zone.right, zone.top))
  var choices: List<(F64, Hold)> = [
    (at.distance_to_line(low, Point(low.x, high.y)), :part(:box(:low, :neither))),
    (at.distance_to_line(high, Point(high.x, low.y)), :part(:box(:high, :neither))),
    (at.distance_to_line(low, Point(high.x, low.y)), :part(:box(:neither, :low))),
    (at.distance_to_line(high, Point(low.x, high.y)), :part(:box(:neither, :high))),
  ]
  surface = workshop.level.canyon.ground[cliff.size - 1..].map(((x, y)) => Point.from_cm(x, y))
  for corner in 0..surface.size - 1 {
    choices.push(
      (at.distance_to_line(surface[corner], surface[corner + 1]), :ground_before(corner))
    )
  }

  if nearest(choices, reach) is some(hold) { return hold }
  if low.x < at.x < high.x and high.y < at.y < low.y { :part(:box(:both, :both)) } else { none }
}

pub fn grab(id: Int, hold: Hold, at: Point) {
  playback.close()
  if hold is :part(held) { selection.choose(:part(held)) } else { selection.clear() }
  @drag = Drag { pointer: id, hold, plan: steps.committed_design, from: at }
}

// A click may wander by `slack`, and mustn't cost the canyon its score.
pub fn move(at: Point, slack: F64) {
  held = @drag else return

  // Something else may have changed the canyon, and renumbered its parts.
  if held.plan != steps.committed_design or not editing.is_on { return }
  if not held.has_moved and at.distance_to(held.from) <= slack { return }
  @drag = Drag { ..held, has_moved: true }
  change = match held.hold {
    :part(part_held) => {
      (x, y) = part_held.place(held.plan)
      place = (Point.from_cm(x, y) + at - held.from).on_grid()
      part_held.moved_to(held.plan, part_held.bounds(held.plan).nearest_to(place))
    }
    :ground_before(corner) => Change.add_corner(corner, corner_bounds.nearest_to(at.on_grid()))
  }

  @refusal = editing.preview(change).map(reason => Refusal { at, reason })
}

pub fn release() {
  if @refusal is some(refused) { toasts.show(refused.reason) }
  forget()
  steps.commit()
}

pub fn forget() { (@drag, @refusal) = (none, none) }
