// Places in the picture. It's measured in centimeters, as the canyon is, but its y points down.
import ../rules/canyon
import ../rules/flight { units_per_cm }
import ../rules/vector { Vector }

pub const width = F64(canyon.width)
pub const height = F64(canyon.height)

pub data Point { x: F64, y: F64 }
pub Point is vector

pub fn Point.new(x: F64, y: F64) -> Point { Point { x, y } }
pub fn Point.from_cm(x: Int, y: Int) -> Point { Point(F64(x), height - F64(y)) }

pub fn Point.from_place(place: Vector) -> Point {
  Point(F64(place.x) / F64(units_per_cm), height - F64(place.y) / F64(units_per_cm))
}

pub fn Point.distance_to(self, other: Point) -> F64 { (other.x - @x).hypot(other.y - @y) }

pub fn Point.distance_to_line(self, from: Point, to: Point) -> F64 {
  (run, gap) = (to - from, self - from)
  along = (gap.x * run.x + gap.y * run.y) / max(run.x * run.x + run.y * run.y, 1e-9)
  @distance_to(from + run * along.clamp(0.0, 1.0))
}

// Things are dragged on a grid of 10 cm, so that a place can be found again.
pub fn Point.on_grid(self) -> (Int, Int) {
  (across, up) = (@x / 10.0, (height - @y) / 10.0)
  (across.round().to_int_clamped() * 10, up.round().to_int_clamped() * 10)
}
