// The ways to edit a canyon. Each is made whole, or refused.
import ./canyon { Nest, Zone, nest_reach }
import ./delivery { dozen }
import ./design { Design, Fault, corner_bounds, nest_bounds }
import ./ground { Corner, cliff }
import ./rig { Rig }

// A new corner goes before the one that has its index.
pub type Change =
  | rename(Text)
  | limit(Int)
  | speckle(number: Int?)
  | shed(beds: Int, ropes: Int)
  | box(left: Int, right: Int, bottom: Int, top: Int)
  | add_corner(index: Int, at: Corner)
  | move_corner(index: Int, to: Corner)
  | remove_corner(index: Int)
  | add_nest
  | move_nest(index: Int, to: (Int, Int))
  | want(index: Int, eggs: Int)
  | remove_nest(index: Int)

// Fails with the rule that the change would break.
pub fn changed(before: Design, change: Change, rig: Rig) -> Design {
  claim if succeeds { result.fault() is none and result.canyon().allows(rig) }

  after = unchecked(before, change)
  if after.fault_with(rig) is some(fault) { fail fault }
  after
}

fn unchecked(take plan: Design, change: Change) -> Design {
  match change {
    :rename(name) => plan.name = name
    :limit(limit) => plan.limit = limit
    :speckle(number) => plan.speckled_egg = number
    :shed(beds, ropes) => (plan.max_beds, plan.max_ropes) = (beds, ropes)
    :box(left, right, bottom, top) => {
      if left > right or bottom > top { fail Fault.box_sides }
      plan.zone = Zone { left, right, bottom, top }
    }
    :add_corner(index, at) => plan.corners.insert(index, at)
    :move_corner(index, to) => plan.corners[index] = to
    :remove_corner(index) => _ = plan.corners.remove(index)
    :add_nest => {
      nest = new_nest(plan)
      (plan.nests.max_by(it => it.wants) else panic("a canyon has a nest")).wants -= 1
      plan.nests.push(nest)
    }
    :move_nest(index, (x, y)) => plan.nests[index] = Nest { ..plan.nests[index], x, y }
    :want(index, eggs) => {
      if not (1 <= eggs <= dozen) { fail Fault.wants }
      plan.nests[index].wants = eggs
      make_up_dozen(edit plan.nests, index)
    }
    :remove_nest(index) => {
      _ = plan.nests.remove(index)
      make_up_dozen(edit plan.nests, none)
    }
  }

  plan
}

// The others make up the difference, the last first, so that nests can be set one after another.
fn make_up_dozen(edit nests: List<Nest>, chosen: Int?) {
  for index in reverse 0..nests.size {
    missing = dozen - nests.sum(nest => nest.wants)
    if index != chosen { nests[index].wants = max(nests[index].wants + missing, 1) }
  }
}

// It wants one egg, and rests on the rock, as far across as it can be from the other nests.
fn new_nest(plan: Design) -> Nest {
  places = List.filled_by(34, step => nest_bounds.left + step * 50)
  x = places.max_by(place => plan.nests.map(nest => (nest.x - place).abs()).min() else 0)
    else panic("there are 34 places")
  Nest { x, y: ground.top_between(cliff + plan.corners, x - nest_reach, x + nest_reach), wants: 1 }
}

// Halfway along the stretch of ground that leads to a corner.
pub fn place_before(plan: Design, index: Int) -> Corner {
  from = (cliff + plan.corners)[cliff.size + index - 1]
  to = plan.corners[index]
  (max((from.0 + to.0) / 2, corner_bounds.left), (from.1 + to.1) / 2)
}
