// While building, dotted lines show the first few different courses that the eggs will take.
import browser
import ../rules/delivery { Delivery }
import ../rules/route
import ./arcs { arc_of }
import ./point { Point }
import ./shapes { Pen, line }
import ./tags { Patch, Tag }

const max_guides = 3
const dot_width = 9.0

// They're a quarter of the color wheel apart. The last is for an egg that's followed.
const colors = ["hsl(20 75% 38%)", "hsl(200 75% 38%)", "hsl(110 75% 28%)", "hsl(290 75% 38%)"]

pub fn guided_eggs(outcome: Delivery, followed: Int?) -> List<Int> {
  var shown = route.pioneers(outcome.eggs, outcome.canyon.limit)
  shown.truncate(max_guides)
  if followed is some(egg) and not shown.has(egg) { shown.push(egg) }
  shown
}

// Returns the tags that say which guide is whose. If they can, they stay off the `busy` patches.
pub fn draw(pen: Pen, outcome: Delivery, shown: [Int], busy: [Patch], zoom: F64) -> List<Tag> {
  lines = shown.map(egg => arc_of(outcome, egg, 0.0))
  pen.set_line_dash([0.1, 20.0])
  for index, arc in lines { line(pen, arc, colors[index], dot_width) }
  pen.set_line_dash(List<F64>())
  if shown.size == 1 { return [] }

  at_ends = List.filled_by(shown.size, index => {
    near = lines[index][lines[index].size - 1]
    Tag { text: "{shown[index] + 1}", near, color: colors[index], usual_size: 26.0 }
  })

  // Those that are on a stretch of their own come first, so that they don't have to move off it.
  var own = List<Tag>(), others = List<Tag>()
  for index, spot in spots_on(lines, at_ends.map(tag => tag.wanted(pen, zoom)), busy) {
    tag = at_ends[index]
    if spot is some(near) { own.push(Tag { ..tag, near }) } else { others.push(tag) }
  }

  own + others
}

// A place for a number, and how far that is from any other line.
data Spot { patch: Patch, room: F64 }

// Where each line's number goes, or none if no stretch in the picture is that line's alone. `ends`
// has the patch that each number would take up at its line's end.
fn spots_on(lines: [List<Point>], ends: [Patch], busy: [Patch]) -> List<Point?> {
  thin = lines.map(points => thinned(points))
  var taken = List<Patch>(), found = List<Point?>()
  for index, points in thin {
    reach = ends[index].reach
    others = thin[..index] + thin[index + 1..]
    avoided = busy + ends
    spots = points
      .map(center => Spot { patch: Patch { center, reach }, room: room_at(center, others) })
      .filter(spot => spot.room > dot_width and spot.patch.is_in_picture())

    // Other labels can move aside, so it matters more that a number covers no other line.
    best = spots.max_by(
      spot => (
        not spot.patch.overlaps_any(taken),
        min(spot.room, reach.x + dot_width / 2.0),
        not spot.patch.overlaps_any(avoided),
        min(spot.room, reach.x * 4.0),
      )
    )

    if best is some(spot) { taken.push(spot.patch) }
    found.push(best?.patch.center)
  }

  found
}

fn room_at(place: Point, lines: [List<Point>]) -> F64 {
  var least = point.width
  for points in lines {
    for end in 1..points.size {
      least = min(least, place.distance_to_line(points[end - 1], points[end]))
    }
  }

  least
}

// An egg that rattles about has thousands of points, which are too many to compare with each other.
fn thinned(points: [Point]) -> List<Point> {
  var kept: List<Point> = [points[0]]
  for next in points {
    if next.distance_to(kept[kept.size - 1]) > dot_width / 2.0 { kept.push(next) }
  }

  kept
}
