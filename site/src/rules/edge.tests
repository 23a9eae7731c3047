fn at(x: Int, y: Int) -> Vector { Vector { x, y } }

const ramp = Edge { from: at(0, 0), to: at(100, 50) }

test "an edge blocks a move through it, from either side" {
  expect ramp.blocks(at(50, 30), at(50, 20))
  expect ramp.blocks(at(50, 20), at(50, 30))
}

test "an edge lets by a move that stops short, or goes past its end" {
  expect not ramp.blocks(at(50, 40), at(50, 26))
  expect not ramp.blocks(at(99, 60), at(110, 40))
}

test "nothing slips through the bottom of a valley" (lean: i8) {
  left = Edge { from: at(-1000, 500), to: at(0, 0) }
  (start, end) = (at(lean, 200), at(-Int(lean), -200))
  expect left.blocks(start, end) and ramp.blocks(start, end)
}

test "an edge is met at the start of a move, partway through it, or at its end" {
  expect ramp.met_at(at(50, 25), at(50, 5)) == 0
  expect ramp.met_at(at(50, 30), at(50, 10)) == 250_000_000
  expect ramp.met_at(at(50, 10), at(50, 30)) == 750_000_000
  expect ramp.met_at(at(50, 45), at(50, 25)) == 1_000_000_000
  expect ramp.met_at(at(20, 10), at(40, 20)) == 0
}
