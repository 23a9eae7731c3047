// The labels that give a landing's deceleration.
import ../rules/delivery { Delivery }
import ./point { Point }
import ./shapes { crack_color, ink }
import ./tags { Tag }

// Labels these eggs' landings on beds and straw. Where several are close, it gives the hardest.
// But a crack comes first, since a speckled egg's may be softer than a landing that does no harm.
pub fn jolt_tags(outcome: Delivery, shown: [Int]) -> List<Tag> {
  landings = shown.flat_map(index => {
    egg = outcome.eggs[index]
    egg.landings.map(landing => (landing, landing.cracks(egg.limit)))
  })

  var labeled = List<Point>(), found = List<Tag>()
  for (landing, is_crack) in landings.sorted_by(((it, cracks)) => (not cracks, -it.jolt())) {
    at = Point.from_place(landing.arrival.place)
    if landing.cushion == :hard or labeled.any(other => other.distance_to(at) < 100.0) { continue }
    labeled.push(at)
    color = if is_crack { crack_color } else { ink }
    near = at + Point(20.0, -72.0)
    found.push(Tag { text: "{landing.jolt()} g", near, color, usual_size: 27.0 })
  }

  found
}
