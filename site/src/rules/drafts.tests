import ./rig { rig_of }

fn at(x: Int) -> Rig { rig_of([(x, 500, 0)]) }

test "going back and forth between two rigs doesn't crowd out the others" {
  expect after_saving([at(1), at(2)], at(3), at(2)) == [at(1), at(3)]
  expect after_saving([at(1), at(3)], at(2), at(3)) == [at(1), at(2)]
  expect after_saving([at(1)], at(2), at(2)) == [at(1)]
}

test "past a hundred drafts, the oldest is forgotten" {
  full = List.filled_by(100, x => at(x))
  expect after_saving(full, at(100), at(101)) == List.filled_by(100, x => at(x + 1))
}
