import ./levels { first_crossing, levels }

const first = Design("My canyon", first_crossing.canyon)

test "a copy of each of the seven canyons keeps the rules, and is the same canyon" {
  land = levels[each(0..levels.size)].canyon
  expect Design("Copy", land).fault() is none and Design("Copy", land).canyon() == land
}

test "a name has 1 to 30 characters, however many bytes those take" {
  for name in ["a", "🥚".repeat(30), "<b>Żółw</b> & 🥚"] {
    expect Design { ..first, name }.fault() is none
  }

  for name in ["", "  ", "a".repeat(31)] { expect Design { ..first, name }.fault() == :name_size }
}

type Number = limit | egg | beds | ropes | left | right | bottom | top | across | up | nest_across

fn with_number(number: Number, value: Int) -> Design {
  var design = Design { ..first, corners: [(1000, 70), (2400, 70)] }
  match number {
    :limit => design.limit = value
    :egg => design.speckled_egg = value
    :beds => design.max_beds = value
    :ropes => design.max_ropes = value
    :left => design.zone.left = value
    :right => design.zone.right = value
    :bottom => design.zone.bottom = value
    :top => design.zone.top = value
    :across => design.corners[0] = (value, 50)
    :up => design.corners[0] = (400, value)
    :nest_across => design.nests[0].x = value
  }

  design.nests[0].y = 1000
  design
}

test "each number may be at its bound, and no further" {
  (number, bound, outward, fault) = each(
    (Number.limit, 5, -1, Fault.limit),
    (:limit, 60, 1, :limit),
    (:egg, 1, -1, :speckled_egg),
    (:egg, 12, 1, :speckled_egg),
    (:beds, 1, -1, :shed),
    (:beds, 6, 1, :shed),
    (:ropes, 0, -1, :shed),
    (:ropes, 3, 1, :shed),
    (:left, 430, -1, :box_place),
    (:right, 2260, 1, :box_place),
    (:bottom, 200, -1, :box_place),
    (:top, 1000, 1, :box_place),
    (:across, 400, -1, :corner_place),
    (:across, 2400, 1, :corner_place),
    (:up, 50, -1, :corner_place),
    (:up, 1000, 1, :corner_place),
    (:nest_across, 550, -1, :nest_place),
    (:nest_across, 2200, 1, :nest_place),
  )
  expect with_number(number, bound).fault() is none
  for value in [bound + outward, Int.max_value() * outward] {
    expect with_number(number, value).fault() == fault
  }
}

fn ground_of(corners: List<Corner>) -> Fault? { Design { ..first, corners }.fault() }

test "the ground has 1 to 20 corners, ends at the wall, and may overhang but not touch itself" {
  for (count, fault) in [
    (0, some(Fault.corner_count)),
    (1, none),
    (20, none),
    (21, :corner_count),
  ] {
    expect ground_of(List.filled_by(count, n => (2400 - (count - 1 - n) * 50, 70))) == fault
  }

  expect ground_of([(2399, 70)]) == :last_corner
  expect ground_of([(1000, 70), (600, 71), (700, 200), (2400, 200)]) is none
  expect ground_of([(1000, 70), (600, 70), (700, 200), (2400, 200)]) == :crossing
  expect ground_of([(1000, 70), (900, 150), (600, 70), (700, 200), (2400, 200)]) == :crossing
  expect ground_of([(2400, 70), (2400, 70)]) == :crossing
}

fn nests_of(nests: [(Int, Int, Int)]) -> Fault? {
  Design { ..first, nests: nests.map(((x, y, wants)) => Nest { x, y, wants }) }.fault()
}

test "1 to 3 nests want twelve eggs between them, and at least one each" {
  expect nests_of([]) == :nest_count
  expect nests_of([(600, 70, 1), (1000, 70, 1), (1000, 500, 10)]) is none
  expect nests_of([(600, 70, 1), (1000, 70, 1), (1000, 500, 9), (600, 500, 1)]) == :nest_count
  for (near, far) in [(4, 9), (4, 7), (0, 12), (13, -1), (Int.max_value(), 1)] {
    expect nests_of([(600, 70, near), (1000, 70, far)]) == :wants
  }
}

test "a nest isn't in the rock, above 10 m or touching another" {
  expect nests_of([(1760, 329, 12)]) == :nest_in_rock
  expect nests_of([(1760, Int.min_value(), 12)]) == :nest_in_rock
  expect nests_of([(1760, 1001, 12)]) == :nest_place
  for (x, y) in [(1100, 500), (800, 560), (1100, 440)] {
    expect nests_of([(800, 500, 6), (x, y, 6)]) == :nests_touch
  }

  for (x, y) in [(1101, 500), (800, 561), (1100, 439)] {
    expect nests_of([(800, 500, 6), (x, y, 6)]) is none
  }
}
