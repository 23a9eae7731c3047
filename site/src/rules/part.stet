// The parts of a canyon that can be picked and moved. Each goes by one place, in centimeters.
import ./change { Change }
import ./design { Design }

pub type Part = corner(index: Int) | nest(index: Int)

pub fn Part.place(self, plan: Design) -> (Int, Int) {
  match self {
    :corner(index) => plan.corners[index]
    :nest(index) => (plan.nests[index].x, plan.nests[index].y)
  }
}

pub fn Part.moved_to(self, place: (Int, Int)) -> Change {
  match self {
    :corner(index) => :move_corner(index, place)
    :nest(index) => :move_nest(index, place)
  }
}

pub fn Part.removed(self) -> Change {
  match self {
    :corner(index) => :remove_corner(index)
    :nest(index) => :remove_nest(index)
  }
}
