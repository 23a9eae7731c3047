fn patch_at(x: Int, y: Int) -> Patch {
  Patch { center: Point(F64(x), F64(y)), reach: Point(200.0, 40.0) }
}

test "a tag stays where it's wanted, or moves just far enough" {
  expect patch_at(900, 500).moved_clear_of([patch_at(1300, 500)]) == patch_at(900, 500)
  expect patch_at(900, 500).moved_clear_of([patch_at(1000, 520)]) == patch_at(900, 440)
  expect patch_at(900, 500).moved_clear_of([patch_at(1000, 480)]) == patch_at(900, 560)
  expect patch_at(900, -1400).moved_clear_of([patch_at(900, 40)]) == patch_at(900, 120)
}

test "eight tags always find room inside the picture" (wanted: [(i8, i8); 8]) {
  var taken = List<Patch>()
  for (x, y) in wanted {
    placed = patch_at(Int(x) * 20, Int(y) * 11).moved_clear_of(taken)
    (x_now, y_now) = (placed.center.x, placed.center.y)
    expect 200.0 <= x_now <= 2200.0 and 40.0 <= y_now <= 1310.0
    expect taken.all(
      it => (it.center.x - x_now).abs() >= 400.0 or (it.center.y - y_now).abs() >= 80.0
    )
    taken.push(placed)
  }
}
