// The lines that the eggs trace.
import browser
import ../rules/delivery { Delivery }
import ../rules/flight { Body }
import ../rules/route
import ./eggs { color_of }
import ./point { Point }
import ./shapes { Pen, line }

// Eggs often take the very same path, so their arcs are set side by side, like a rainbow's bands.
const band_width = 3.2

pub fn draw_trails(pen: Pen, delivery: Delivery, followed: Int?) {
  pen.global_alpha = if followed is none { 0.85 } else { 0.15 }
  for egg in 0..delivery.eggs.size {
    line(pen, arc_of(delivery, egg, (F64(egg) - 5.5) * band_width), color_of(egg), band_width + 0.6)
  }

  pen.global_alpha = 1
  if followed is some(egg) { line(pen, arc_of(delivery, egg, 0.0), color_of(egg), 9.0) }
}

pub fn arc_of(delivery: Delivery, egg: Int, offset: F64) -> List<Point> {
  var points = List<Point>()
  for hop in route.hops(delivery.eggs[egg], delivery.canyon.start()) {
    for tick in 0..hop.ticks by 8 { points.push(beside(hop.from.after(tick), offset)) }
    points.push(beside(hop.from.after(hop.ticks), offset))
  }

  points
}

fn beside(body: Body, offset: F64) -> Point {
  sideways = Point(F64(body.velocity.y), F64(body.velocity.x))
  Point.from_place(body.place) + sideways * (offset / max(sideways.x.hypot(sideways.y), 1.0))
}
