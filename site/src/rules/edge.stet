// A straight stretch of rock, straw or trampoline.
import ./vector { Angle, Vector }

pub data Edge { from: Vector, to: Vector }

pub fn Edge.slope(self) -> Angle { Angle.toward(@to.minus(@from)) }

// Whether a move would pass through this edge, or end on it. The edge's own ends count, so nothing
// slips between two edges that meet.
pub fn Edge.blocks(self, start: Vector, end: Vector) -> Bool {
  if max(start.x, end.x) < min(@from.x, @to.x) or min(start.x, end.x) > max(@from.x, @to.x) {
    return false
  }

  if max(start.y, end.y) < min(@from.y, @to.y) or min(start.y, end.y) > max(@from.y, @to.y) {
    return false
  }

  @divides(start, end) and Edge { from: start, to: end }.divides(@from, @to)
}

// How far through a move that it blocks this edge is met, in billionths of the move.
pub fn Edge.met_at(self, start: Vector, end: Vector) -> Int {
  run = @to.minus(@from)
  (before, beyond) = (run.cross(start.minus(@from)).abs(), run.cross(end.minus(@from)).abs())
  if before == 0 { 0 } else { Int(i128(before) * 1_000_000_000 / (before + beyond)) }
}

// Whether the line through this edge passes between two points, or through one of them.
fn Edge.divides(self, first: Vector, second: Vector) -> Bool {
  run = @to.minus(@from)
  run.cross(first.minus(@from)).sign() * run.cross(second.minus(@from)).sign() <= 0
}
