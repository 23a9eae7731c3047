test "in one second, an egg falls 4.9 m and reaches 9.8 m/s" {
  start = Body { place: at_cm(0, 1000), velocity: Vector { x: 2000 } }
  end = start.after(ticks_per_second)
  expect end == Body { place: at_cm(200, 510), velocity: Vector { x: 2000, y: -9800 } }
  expect start.ticks_until(end) == 200
}

test "a long fall ends where its single ticks do" (across: i16, up: i16, ticks: u8) {
  start = Body { place: at_cm(0, 0), velocity: Vector { x: across, y: up } }
  var body = start
  for _ in 0..ticks { body = body.after(1) }
  expect body == start.after(ticks)
}
