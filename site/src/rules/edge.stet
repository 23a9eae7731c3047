// A straight stretch of rock, straw or trampoline.
import ./vector { Angle, Vector }

pub data Edge { from: Vector, to: Vector }

pub fn Edge.slope(self) -> Angle { Angle.toward(@to.minus(@from)) }

// Whether a move would pass through this edge, or end on it. The edge's own ends count, so nothing
// slips between two edges that meet.
pub fn Edge.blocks(self, start: Vector, end: Vector) -> Bool {
  if max(start.x, end.x) < min(@from.x, @to.x) or min(start.x, end.x) > max(@from.x, @to.x) {
    return false
  }

  if max(start.y, end.y) < min(@from.y, @to.y) or min(start.y, end.y) > max(@from.y, @to.y) {
    return false
  }

  @divides(start, end) and Edge { from: start, to: end }.divides(@from, @to)
}

// Whether the line through this edge passes between two points, or through one of them.
fn Edge.divides(self, first: Vector, second: Vector) -> Bool {
  run = @to.minus(@from)
  run.cross(first.minus(@from)).sign() * run.cross(second.minus(@from)).sign() <= 0
}
