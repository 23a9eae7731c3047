import ../helpers/drawn { drawn_design }
import ./levels { half_and_half }
import ./rig { rig_of }

const halves = Design("My canyon", half_and_half.canyon)

test "a change that breaks a rule, or leaves the rig not allowed, is refused with its reason" {
  built = rig_of([(530, 840, 17), (950, 710, 15)], ropes: [(0, 1)], interval: 75)
  refused: List<(Change, Fault)> = [
    (:limit(61), :limit),
    (:speckle(13), :speckled_egg),
    (:rename(""), :name_size),
    (:shed(4, 0), :rope_in_use),
    (:shed(1, 1), :bed_in_use),
    (:box(600, 1690, 380, 1000), :bed_outside),
    (:box(430, 1690, 1000, 999), :box_sides),
    (:move_nest(0, (1290, 150)), :nest_in_rock),
    (:move_corner(3, (1000, 150)), :crossing),
    (:move_corner(1, (1200, 201)), :nest_in_rock),
    (:remove_corner(7), :last_corner),
    (:want(0, 12), :wants),
    (:want(0, Int.max_value()), :wants),
  ]
  for (change, fault) in refused {
    expect (changed(halves, change, built).name catch e { e.reason }) == fault.reason
  }
}

test "choosing another speckled egg makes the first plain, and changes nothing else" {
  second = changed(halves, :speckle(2), Rig())
  expect changed(second, :speckle(6), Rig()) == Design { ..halves, speckled_egg: 6 }
  expect changed(second, :speckle(none), Rig()) == halves
  expect Design("Copy", second.canyon()).speckled_egg == 2
}

fn wants_after(changes: [Change]) -> List<Int> {
  var plan = halves
  for change in changes { plan = changed(plan, change, Rig()) }
  plan.nests.map(nest => nest.wants)
}

test "the other nests make up the dozen" {
  expect wants_after([:want(0, 4)]) == [4, 8] and wants_after([:want(1, 11)]) == [1, 11]
  expect wants_after([:add_nest]) == [5, 6, 1]
  expect wants_after([:add_nest, :want(0, 10)]) == [10, 1, 1]
  expect wants_after([:add_nest, :want(0, 2), :want(1, 3)]) == [2, 3, 7]
  expect wants_after([:add_nest, :remove_nest(0)]) == [6, 6]
  expect wants_after([:remove_nest(1), :remove_nest(0)]) fails Fault.nest_count
  expect wants_after([:remove_nest(1), :want(0, 11)]) fails Fault.wants
  expect wants_after([:add_nest, :add_nest]) fails Fault.nest_count
}

test "however the ground has been shaped, there's room for three nests" (seed: u32) {
  var plan = drawn_design(seed)
  while plan.nests.size < 3 { plan = changed(plan, :add_nest, Rig()) }
  expect plan.fault() is none
}

test "a new corner starts halfway along its stretch, and within bounds" {
  expect place_before(halves, 0) == (730, 70) and place_before(halves, 2) == (1290, 200)
  expect place_before(changed(halves, :add_corner(0, (400, 500)), Rig()), 0) == (400, 285)
}
