import random

// The corners here are on a grid of 5 by 5, so that they often line up. Two stretches on it can
// only meet at a whole number of parts along one, when that's cut in 32 or fewer.
fn share_a_point(a: Corner, b: Corner, c: Corner, d: Corner, but_for_a: Bool) -> Bool {
  for parts in 1..=32 {
    for part in (if but_for_a { 1 } else { 0 })..=parts {
      (x, y) = (a.0 * parts + (b.0 - a.0) * part, a.1 * parts + (b.1 - a.1) * part)
      to_c = (c.0 * parts - x, c.1 * parts - y)
      to_d = (d.0 * parts - x, d.1 * parts - y)
      if to_c.0 * to_d.1 == to_c.1 * to_d.0 and to_c.0 * to_d.0 + to_c.1 * to_d.1 <= 0 {
        return true
      }
    }
  }

  false
}

test "the ground touches itself just when a walk along it comes to a place twice" (seed: u32) {
  var chance = random.new(seed)
  for _ in 0..10 {
    line = List.filled_by(3 + chance.below(4), _ => (Int(chance.below(5)), Int(chance.below(5))))
    var is_touching = line[0] == line[1]
    for later in 1..line.size - 1 {
      for earlier in 0..later {
        (a, b, c, d) = (line[later], line[later + 1], line[earlier], line[earlier + 1])
        if share_a_point(a, b, c, d, earlier == later - 1) { is_touching = true }
      }
    }

    expect touches_itself(line) == is_touching
  }
}

// A shelf juts out to the left, from 5 to 6 m up, and a thin spire stands at 5 m across.
const shelf: List<Corner> = [
  (0, 100), (499, 100), (500, 400), (501, 100), (1500, 100), (1500, 500), (1000, 500), (1000, 600),
  (2000, 600), (2400, 1000),
]

fn buries_nest_at(left: Int, bottom: Int) -> Bool {
  buries(shelf, Vector { x: left, y: bottom }, Vector { x: left + 300, y: bottom + 60 })
}

test "a rectangle may touch the rock on any side, but not go a centimeter into it" {
  (touching, inside) = each(
    ((600, 100), (600, 99)),
    ((1200, 300), (1201, 300)),
    ((1100, 440), (1100, 441)),
    ((700, 520), (701, 520)),
    ((350, 400), (350, 399)),
    ((1900, 800), (1901, 800)),
  )
  expect not buries_nest_at(touching.0, touching.1) and buries_nest_at(inside.0, inside.1)
}

test "a rectangle is in the rock if it's wholly inside, or if only a spire goes through it" {
  for (left, bottom) in [(1050, 520), (1850, 200), (850, 0), (400, 200)] {
    expect buries_nest_at(left, bottom)
  }

  // Their middles are straight under a corner.
  expect not buries_nest_at(850, 200) and buries_nest_at(1350, 20)
}

test "a pole reaches the first rock below it, and what's lowered from the sky rests on the top" {
  expect [300, 550, 900].map(y => under(shelf, 1200, y)) == [100, 550, 600]
  expect [700, 1000, 1200, 2200].map(x => top_at(shelf, x)) == [100, 600, 600, 800]
  expect top_between(shelf, 400, 700) == 400 and top_between(shelf, 1900, 2200) == 800
}
