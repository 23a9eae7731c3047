// Finds whether anything holds up a stranded egg, by letting a marble go in its place.
import ../rules/canyon { Surface }
import ../rules/edge { Edge }
import ../rules/flight { Body }
import ../rules/vector { Vector }
import ./geometry { bearing_from, first_met }

// Whether an egg could lie here: on a slope of under 27°, or where a marble couldn't get away. Eggs
// are drawn 50 cm wide, so one touches whatever is within 10 cm of its middle.
pub fn is_held_up(surfaces: [Surface], place: Vector) -> Bool {
  touching = surfaces.map(it => it.edge).filter(it => bearing_from(it, place).distance < 10.0)
  if touching.map(it => bearing_from(it, place)).any(it => it.is_over and it.degrees < 27.0) {
    return true
  }

  end = marble_from(place, with_gaps_closed(touching))
  touching.any(it => bearing_from(it, end).distance < 10.0)
}

// Where a marble that's let go here is after ten seconds. It has no friction, and little bounce.
fn marble_from(place: Vector, edges: [Edge]) -> Vector {
  var marble = Body { place }
  for _ in 0..2000 {
    edge = first_met(edges, marble) else {
      marble = marble.after(1)
      continue
    }

    angle = F64(edge.to.y - edge.from.y).atan2(F64(edge.to.x - edge.from.x))
    (x, y) = (F64(marble.velocity.x), F64(marble.velocity.y - 25))
    push = -1.5 * (y * angle.cos() - x * angle.sin())
    marble.velocity.x -= (push * angle.sin()).round().to_int_clamped()
    marble.velocity.y += (push * angle.cos()).round().to_int_clamped()
  }

  marble.place
}

// A gap of 1 mm at an edge's lower end wedges an egg, so each gets a level floor.
fn with_gaps_closed(edges: [Edge]) -> List<Edge> {
  var all: List<Edge> = edges
  for end in edges.map(edge => if edge.from.y < edge.to.y { edge.from } else { edge.to }) {
    for other in edges {
      run = other.run()
      if run.y == 0 or not (0.0 < bearing_from(other, end).distance <= 0.1) { continue }
      x = other.from.x + (end.y - other.from.y) * run.x / run.y
      all.push(Edge { from: end, to: Vector { x: x + (x - end.x).sign(), y: end.y } })
    }
  }

  all
}
