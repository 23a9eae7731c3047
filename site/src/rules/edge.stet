// A straight stretch of rock, straw or trampoline.
import ./flight { units_per_cm }
import ./vector { Vector }

// An egg can jam in a gap of 1 mm, so edges that come as close as that count as meeting.
const least_gap = units_per_cm / 10

pub data Edge { from: Vector, to: Vector }

pub fn Edge.run(self) -> Vector { @to.minus(@from) }

// Whether a move would pass through this edge, or end on it. The edge's own ends count, so nothing
// slips between two edges that meet.
pub fn Edge.blocks(self, start: Vector, end: Vector) -> Bool {
  claim result == meets(self, start, end)

  // Nothing lands on an edge that it's moving away from.
  spec before = cross_of(@from, @to, @from, start)
  spec beyond = cross_of(@from, @to, @from, end)
  claim if result { beyond == 0 or before < 0 < beyond or beyond < 0 < before }

  proof boxes_overlap_at_a_meeting(self, start, end)
  if max(start.x, end.x) < min(@from.x, @to.x) or min(start.x, end.x) > max(@from.x, @to.x) {
    return false
  }

  if max(start.y, end.y) < min(@from.y, @to.y) or min(start.y, end.y) > max(@from.y, @to.y) {
    return false
  }

  // An egg can start on an edge, if a bed is right at the mouth of the chute.
  if @side_of(start) == 0 and @side_of(end) != 0 { return false }
  @divides(start, end) and Edge { from: start, to: end }.divides(@from, @to)
}

// How far through a move that it blocks this edge is met, in billionths of the move.
pub fn Edge.met_at(self, start: Vector, end: Vector) -> Int {
  claim result == share_before(self, start, end)

  run = @run()
  (before, beyond) = (run.cross(start.minus(@from)).abs(), run.cross(end.minus(@from)).abs())
  if before == 0 { 0 } else { Int(i128(before) * 1_000_000_000 / (before + beyond)) }
}

// Whether a place is on the upper side of the line through this edge.
pub fn Edge.is_under(self, place: Vector) -> Bool { @side_of(place) * @run().x > 0 }

// An egg can lie still on a slope of up to 1 in 2.
pub fn Edge.is_gentle(self) -> Bool { 2 * @run().y.abs() <= @run().x.abs() }

// Whether two edges meet in a corner that opens upward, with this place inside it. From any other
// corner, or where they don't meet, there's a way on down.
pub fn Edge.wedges_with(self, other: Edge, place: Vector) -> Bool {
  @rises_past(other, place) and other.rises_past(self, place)
}

// Whether this edge climbs away from the line through another, from below `place` and on its side.
fn Edge.rises_past(self, other: Edge, place: Vector) -> Bool {
  (foot, top) = if @to.y > @from.y { (@from, @to) } else { (@to, @from) }
  (run, side) = (other.run(), other.side_of(place))

  // How far each end is from that line, times the other's length.
  (gap, reach) = (side * run.cross(foot.minus(other.from)), side * run.cross(top.minus(other.from)))
  foot.y < min(top.y, place.y)
    and reach > max(gap, 0)
    and gap <= least_gap * run.length_squared().isqrt()
}

// This is 1 to the left of the line through this edge, -1 to its right, and 0 on it.
fn Edge.side_of(self, place: Vector) -> Int { @run().cross(place.minus(@from)).sign() }

// Whether the line through this edge passes between two points, or through one of them.
fn Edge.divides(self, first: Vector, second: Vector) -> Bool {
  @side_of(first) * @side_of(second) <= 0
}

// The cross product of the step from a to b with the step from c to d.
spec fn cross_of(a: Vector, b: Vector, c: Vector, d: Vector) -> Int {
  (b.x - a.x) * (d.y - c.y) - (b.y - a.y) * (d.x - c.x)
}

spec fn is_part_of(part: Int, whole: Int) -> Bool { 0 <= part <= whole or whole <= part <= 0 }

spec fn spans_overlap(a: Int, b: Int, c: Int, d: Int) -> Bool {
  max(a, b) >= min(c, d) and min(a, b) <= max(c, d)
}

spec fn boxes_overlap(edge: Edge, start: Vector, end: Vector) -> Bool {
  spans_overlap(start.x, end.x, edge.from.x, edge.to.x)
    and spans_overlap(start.y, end.y, edge.from.y, edge.to.y)
}

// Whether a move and an edge have a point in common, and the move isn't just leaving from there. By
// Cramer's rule, their lines cross at `of_move / whole` of the one and `of_edge / whole` of the
// other, unless they're parallel.
pub spec fn meets(edge: Edge, start: Vector, end: Vector) -> Bool {
  opaque

  whole = cross_of(start, end, edge.from, edge.to)
  of_move = cross_of(start, edge.from, edge.from, edge.to)
  of_edge = cross_of(start, edge.from, start, end)
  is_part_of(of_move, whole)
    and is_part_of(of_edge, whole)
    and if whole == 0 { boxes_overlap(edge, start, end) } else { of_move != 0 }
}

// How much of a move comes before the edge that it meets, in billionths.
pub spec fn share_before(edge: Edge, start: Vector, end: Vector) -> Int {
  opaque

  before = cross_of(edge.from, edge.to, edge.from, start).abs()
  beyond = cross_of(edge.from, edge.to, edge.from, end).abs()
  before * 1_000_000_000 / max(before + beyond, 1)
}

// So the quick tests in `blocks` never miss a landing.
proof fn boxes_overlap_at_a_meeting(edge: Edge, start: Vector, end: Vector) {
  claim if meets(edge, start, end) { boxes_overlap(edge, start, end) }

  whole = cross_of(start, end, edge.from, edge.to)
  of_move = cross_of(start, edge.from, edge.from, edge.to)
  of_edge = cross_of(start, edge.from, start, end)
  if whole != 0 and meets(edge, start, end) {
    spans_share_a_point(start.x, end.x, edge.from.x, edge.to.x, of_move, of_edge, whole)
    spans_share_a_point(start.y, end.y, edge.from.y, edge.to.y, of_move, of_edge, whole)
  }
}

proof fn spans_share_a_point(a: Int, b: Int, c: Int, d: Int, first: Int, second: Int, whole: Int) {
  require whole != 0 and is_part_of(first, whole) and is_part_of(second, whole)
  require a * whole + (b - a) * first == c * whole + (d - c) * second
  claim spans_overlap(a, b, c, d)
}
