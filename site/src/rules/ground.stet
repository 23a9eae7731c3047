// The ground is a line of corners from the left wall to the right one, which may overhang. Lengths
// are in centimeters.
import ./edge { Edge }
import ./vector { Vector }

pub type Corner = (Int, Int)

// Every canyon begins with the henhouse's cliff.
pub const cliff: List<Corner> = [
  (0, 960), (290, 960), (270, 760), (310, 520), (295, 300), (380, 70),
]

fn stretches(ground: [Corner]) -> List<Edge> {
  places = ground.map(((x, y)) => Vector { x, y })
  List.filled_by(places.size - 1, index => Edge { from: places[index], to: places[index + 1] })
}

// Whether it crosses or touches itself, anywhere but where one stretch leads on to the next.
pub fn touches_itself(ground: [Corner]) -> Bool {
  all = stretches(ground)
  for index in 1..all.size {
    stretch = all[index]
    if doubles_back(all[index - 1].run(), stretch.run()) { return true }

    // An edge doesn't block a move that starts on it, so this tries the stretch both ways.
    for earlier in all[..index - 1] {
      if earlier.blocks(stretch.from, stretch.to) or earlier.blocks(stretch.to, stretch.from) {
        return true
      }
    }
  }

  false
}

// That's so too if either has no length.
fn doubles_back(first: Vector, next: Vector) -> Bool {
  first.cross(next) == 0 and first.x * next.x + first.y * next.y <= 0
}

// Going straight up from inside the rock crosses the ground an odd number of times.
fn is_in_rock(ground: [Corner], place: Vector) -> Bool {
  overhead = stretches(ground).count(stretch => {
    (stretch.from.x <= place.x) != (stretch.to.x <= place.x)
      and stretch.run().cross(place.minus(stretch.from)) * stretch.run().x < 0
  })

  overhead % 2 == 1
}

// Whether any of an upright rectangle is in the rock. One that only touches it isn't.
pub fn buries(ground: [Corner], low: Vector, high: Vector) -> Bool {
  middle = Vector { x: (low.x + high.x) / 2, y: (low.y + high.y) / 2 }
  is_in_rock(ground, middle) or stretches(ground).any(stretch => cuts(stretch, low, high))
}

fn cuts(stretch: Edge, low: Vector, high: Vector) -> Bool {
  Edge { from, to } = stretch
  if max(from.x, to.x) <= low.x or min(from.x, to.x) >= high.x { return false }
  if max(from.y, to.y) <= low.y or min(from.y, to.y) >= high.y { return false }
  corners = [low, high, Vector { x: low.x, y: high.y }, Vector { x: high.x, y: low.y }]
  sides = corners.map(corner => stretch.run().cross(corner.minus(from)))
  sides.any(side => side < 0) and sides.any(side => side > 0)
}

// Each height at which the ground passes this far across, rounded up.
fn heights_at(ground: [Corner], x: Int) -> List<Int> {
  stretches(ground).filter_map(stretch => {
    Edge { from, to } = stretch
    if from.x == to.x or x < min(from.x, to.x) or x > max(from.x, to.x) { return none }
    breadth = (to.x - from.x).abs()
    (from.y * (to.x - x).abs() + to.y * (x - from.x).abs()).ceil_div(breadth)
  })
}

// The top of the rock, over any overhang.
pub fn top_at(ground: [Corner], x: Int) -> Int {
  heights_at(ground, x).max() else panic("the ground goes from wall to wall")
}

// The height at which something that's this wide rests on the rock, if it's lowered from the sky.
pub fn top_between(ground: [Corner], left: Int, right: Int) -> Int {
  var top = max(top_at(ground, left), top_at(ground, right))
  for (x, y) in ground {
    if left < x < right { top = max(top, y) }
  }

  top
}

// The height of the rock that's straight under a place, or the place's own if it's in the rock.
pub fn under(ground: [Corner], x: Int, y: Int) -> Int {
  if is_in_rock(ground, Vector { x, y }) { return y }
  heights_at(ground, x).filter(height => height <= y).max() else y
}
