// The parts of a canyon that can be picked and moved. Each goes by one place, in centimeters.
import ./canyon { Zone }
import ./change { Change }
import ./design { Design, box_bounds, corner_bounds, nest_bounds }

// Which of two opposite edges of the box are held.
pub type Edges = low | high | both | neither
pub type Part = corner(index: Int) | nest(index: Int) | box(across: Edges, up: Edges)

pub fn Part.place(self, plan: Design) -> (Int, Int) {
  match self {
    :corner(index) => plan.corners[index]
    :nest(index) => (plan.nests[index].x, plan.nests[index].y)
    :box(across, up) => (
      if across == :high { plan.zone.right } else { plan.zone.left },
      if up == :high { plan.zone.top } else { plan.zone.bottom },
    )
  }
}

pub fn Part.moved_to(self, plan: Design, place: (Int, Int)) -> Change {
  match self {
    :corner(index) => :move_corner(index, place)
    :nest(index) => :move_nest(index, place)
    :box(across, up) => {
      (left, right) = across.moved_to(plan.zone.left, plan.zone.right, place.0)
      (bottom, top) = up.moved_to(plan.zone.bottom, plan.zone.top, place.1)
      :box(left, right, bottom, top)
    }
  }
}

fn Edges.moved_to(self, low: Int, high: Int, to: Int) -> (Int, Int) {
  match self {
    :low => (to, high)
    :high => (low, to)
    :both => (to, to + high - low)
    :neither => (low, high)
  }
}

// A drag stops at the edge of these.
pub fn Part.bounds(self, plan: Design) -> Zone {
  match self {
    :corner(index) if index == plan.corners.size - 1 => Zone {
      ..corner_bounds,
      left: corner_bounds.right,
    }
    :corner(_) => corner_bounds
    :nest(_) => nest_bounds
    :box(:both, :both) => Zone {
      ..box_bounds,
      right: box_bounds.right - (plan.zone.right - plan.zone.left),
      top: box_bounds.top - (plan.zone.top - plan.zone.bottom),
    }
    :box(_, _) => box_bounds
  }
}

pub fn Part.removed(self) -> Change? {
  match self {
    :corner(index) => :remove_corner(index)
    :nest(index) => :remove_nest(index)
    :box(_, _) => none
  }
}

// The parts that have a handle to drag them by.
pub fn handles(plan: Design) -> List<Part> {
  List.filled_by(plan.corners.size, index => Part.corner(index))
    + List.filled_by(plan.nests.size, index => Part.nest(index))
    + [Part.box(:low, :low), :box(:low, :high), :box(:high, :low), :box(:high, :high)]
}
