test "a vector turns by the angle of a 3-4-5 triangle, and back" {
  angle = Angle.toward(Vector { x: 400_000, y: 300_000 })
  expect Vector { x: 1000 }.turned(angle) == Vector { x: 799, y: 599 }
  expect Vector { x: 800, y: 600 }.turned(angle.reversed()) == Vector { x: 999, y: 0 }
}
