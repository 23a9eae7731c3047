// The referee's own geometry, in floating point. It's kept apart from the rules' on purpose, so
// that a slip there isn't also a slip here.
import ../rules/canyon { Canyon, Surface, Target }
import ../rules/edge { Edge }
import ../rules/flight { Body, at_cm }
import ../rules/rig { Rig }
import ../rules/vector { Vector }

pub fn all_surfaces(land: Canyon, built: Rig) -> List<Surface> {
  var outlines: List<(Target, List<(Int, Int)>)> = [
    (:rock, land.ground),
    (:rock, [(16, 0), (16, 30_000)]),
    (:rock, [(2384, 0), (2384, 30_000)]),
  ]
  for index, nest in land.nests {
    (left, right, top) = (nest.x - 150, nest.x + 150, nest.y + 60)
    outlines.push((:nest(index), [(left, nest.y), (left, top), (right, top), (right, nest.y)]))
    outlines.push((:underside(index), [(left, nest.y), (right, nest.y)]))
  }

  var found = List<Surface>()
  for (target, corners) in outlines {
    places = corners.map(((x, y)) => at_cm(x, y))
    for end in 1..places.size {
      found.push(Surface { edge: Edge { from: places[end - 1], to: places[end] }, target })
    }
  }

  for index, bed in built.beds {
    found.push(Surface { edge: bed.edge(), target: :bed(index) })
  }

  found
}

// How far through a move it meets an edge, from 0 to 1, by solving for where the two lines cross.
// A move that only starts on an edge is leaving it.
pub fn crossing(edge: Edge, start: Vector, end: Vector) -> F64? {
  (move_x, move_y) = (end.x - start.x, end.y - start.y)
  (run_x, run_y) = (edge.to.x - edge.from.x, edge.to.y - edge.from.y)
  (gap_x, gap_y) = (edge.from.x - start.x, edge.from.y - start.y)
  determinant = F64(move_x * run_y - move_y * run_x)
  through_move = F64(gap_x * run_y - gap_y * run_x) / determinant
  along_edge = F64(gap_x * move_y - gap_y * move_x) / determinant
  if 0.0 < through_move <= 1.0 and 0.0 <= along_edge <= 1.0 { through_move } else { none }
}

pub fn first_met(edges: [Edge], body: Body) -> Edge? {
  met = edges.filter(edge => crossing(edge, body.place, body.after(1).place) is not none)
  met.min_by(edge => crossing(edge, body.place, body.after(1).place) else 1.0)
}

pub fn speed_into(edge: Edge, velocity: Vector) -> F64 {
  angle = F64(edge.to.y - edge.from.y).atan2(F64(edge.to.x - edge.from.x))
  (F64(velocity.y) * angle.cos() - F64(velocity.x) * angle.sin()).abs()
}

// Going straight up from the open air crosses the ground twice under an overhang, or not at all.
pub fn is_in_open_air(land: Canyon, place: Vector) -> Bool {
  (x, y) = (F64(place.x) / 4000.0, F64(place.y) / 4000.0)
  corners = land.ground.map(corner => (F64(corner.0), F64(corner.1)))
  var crossings = 0
  for end in 1..corners.size {
    ((x0, y0), (x1, y1)) = (corners[end - 1], corners[end])
    if (x0 <= x) != (x1 <= x) and y0 + (y1 - y0) * (x - x0) / (x1 - x0) >= y { crossings += 1 }
  }

  16.0 < x < 2384.0 and crossings % 2 == 0
}

// How a place lies by an edge: how far from it in centimeters, whether over it, and on what slope.
pub data Bearing { distance: F64, is_over: Bool, degrees: F64 }

pub fn bearing_from(edge: Edge, place: Vector) -> Bearing {
  (run_x, run_y) = (F64(edge.to.x - edge.from.x), F64(edge.to.y - edge.from.y))
  (gap_x, gap_y) = (F64(place.x - edge.from.x), F64(place.y - edge.from.y))
  along = ((gap_x * run_x + gap_y * run_y) / (run_x * run_x + run_y * run_y)).clamp(0.0, 1.0)
  Bearing {
    distance: (gap_x - along * run_x).hypot(gap_y - along * run_y) / 4000.0,
    is_over: run_x != 0.0 and gap_y > gap_x * run_y / run_x,
    degrees: run_y.abs().atan2(run_x.abs()).to_degrees(),
  }
}
