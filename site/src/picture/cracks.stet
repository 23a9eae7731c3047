// The circles round the landings that cracked a shell, and their labels.
import browser
import ../rules/delivery { Delivery }
import ../rules/egg { Landing }
import ./point { Point }
import ./shapes { Pen, crack_color, cream, ring }
import ./tags { Patch, Tag }

const crack_radius = 54.0

fn place_of(landing: Landing) -> Point { Point.from_place(landing.arrival.place) }

fn is_above_picture(at: Point) -> Bool { at.y < 0.0 }

data Crack { at: Point, jolt: Int }

// Cracks whose circles overlap that of the first, which is `at`, share a label. It gives the worst
// of their jolts.
data Cracks { at: Point, eggs: List<Int>, jolts: List<Int> }

spec fn labels_with(groups: [Cracks], egg: Int) -> Int {
  groups.count(group => group.eggs.has(egg))
}

// Each of a label's eggs cracked at its circle, or at one that overlaps it.
spec fn speaks_of_its_circle(group: Cracks, cracks: [Crack?]) -> Bool {
  every egg in group.eggs {
    cracks.get(egg) is some(some(crack))
      and (identical(crack.at, group.at)
        or circle_for(group.at).distance_to(circle_for(crack.at)) < 108.0)
  }
}

fn gather_cracks(delivery: Delivery) -> List<Cracks> {
  // Every broken egg is in exactly one label, and no other egg is in any.
  claim every index, egg in delivery.eggs {
    labels_with(result, index) == if egg.state == :broken { 1 } else { 0 }
  }

  gather(delivery.eggs.map(egg => egg.crack()
    .map(it => Crack { at: place_of(it), jolt: it.jolt() })))
}

// `cracks` has each egg's, or none for an egg that's whole.
fn gather(cracks: [Crack?]) -> List<Cracks> {
  claim every egg, crack in cracks {
    labels_with(result, egg) == if crack is none { 0 } else { 1 }
  }

  claim every group in result { speaks_of_its_circle(group, cracks) }

  var groups = List<Cracks>()
  for index, found in cracks {
    invariant every egg: Int {
      labels_with(groups, egg) == if 0 <= egg < index and cracks[egg] is not none { 1 } else { 0 }
    }

    crack = found else continue
    nearby = groups.find_where(group => can_share_label(group.at, crack.at))
    if nearby is some(near) {
      groups[near].eggs.push(index)
      groups[near].jolts.push(crack.jolt)
    } else {
      groups.push(Cracks { at: crack.at, eggs: [index], jolts: [crack.jolt] })
    }
  }

  groups
}

fn can_share_label(first: Point, later: Point) -> Bool {
  is_above_picture(first) == is_above_picture(later)
    and circle_for(first).distance_to(circle_for(later)) < crack_radius * 2.0
}

fn Cracks.label(self) -> Text {
  numbers = @eggs.map(egg => "{egg + 1}").join(", ")
  which = match @eggs.size {
    1 => "Egg {numbers}"
    2..=3 => "Eggs {numbers}"
    else => "{@eggs.size} eggs"
  }

  worst = @jolts.max() else panic("a group has at least one crack")
  hedge = if @jolts.all(jolt => jolt == worst) { "" } else { "up to " }
  arrow = if is_above_picture(@at) { "↑ " } else { "" }
  "{arrow}{which}: {hedge}{worst.with_commas()} g"
}

// A tight bed can throw an egg against a wall above the picture. That's circled at the top edge.
fn circle_for(crack: Point) -> Point {
  if is_above_picture(crack) { Point(crack.x, crack_radius) } else { crack }
}

// Returns the patches that the circles take up.
pub fn circle_cracks(pen: Pen, delivery: Delivery) -> List<Patch> {
  centers = delivery.eggs.filter_map(egg => egg.crack()).map(crack => circle_for(place_of(crack)))
  for center in centers {
    ring(pen, center, crack_radius, cream, 16.0)
    ring(pen, center, crack_radius, crack_color, 9.0)
  }

  centers.map(center => Patch { center, reach: Point(crack_radius, crack_radius) })
}

pub fn crack_tags(delivery: Delivery) -> List<Tag> {
  gather_cracks(delivery).map(group => {
    circle = circle_for(group.at)
    near = circle - Point(0.0, crack_radius + 42.0)
    Tag { text: group.label(), near, color: crack_color, usual_size: 27.0, about: circle }
  })
}
