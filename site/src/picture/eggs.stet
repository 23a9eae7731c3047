// The eggs, whole and broken, and the nests that they're bound for.
import browser
import ../rules/canyon { nest_height, nest_reach }
import ../rules/delivery { Delivery }
import ../rules/egg { Egg }
import ./lettering { Lettering }
import ./point { Point }
import ./shapes { Pen, cream, disc, ink, line, placed, shape, wood }
import ./sinking { sunk_place }
import ./tags { Tag }

pub fn color_of(egg: Int) -> Text { "hsl({(egg * 30 + 20) % 360} 75% 38%)" }

pub fn draw(pen: Pen, delivery: Delivery) {
  for nest in 0..delivery.canyon.nests.size { draw_nest(pen, delivery, nest) }
  for index, egg in delivery.eggs {
    at = place_of(egg, delivery.tick)
    age = F64(delivery.tick - delivery.release_tick(index))
    is_speckled = delivery.canyon.is_speckled(index)
    match egg.state {
      // An egg rolls along the chute at a centimeter a tick.
      :queued => if age > -210.0 {
        draw_egg(pen, index, is_speckled, at + Point(age, 0.0), age / 40.0)
      }
      :flying => draw_egg(pen, index, is_speckled, at, age / 40.0)
      :stranded => draw_egg(pen, index, is_speckled, at - Point(0.0, 20.0), 0.0)
      :broken => draw_splat(pen, at, delivery.tick - egg.landings[egg.landings.size - 1].tick)
      :delivered(_) => {}
    }
  }
}

fn place_of(egg: Egg, tick: Int) -> Point {
  if egg.state == :flying and egg.landings.last() is some(landing) {
    if sunk_place(landing, tick) is some(sunk) { return sunk }
  }

  Point.from_place(egg.body.place)
}

// The egg spins and its number doesn't, so these keep to the rim, and are paler than the ink.
const spots = [
  (-4.0, -22.0), (8.0, -17.0), (17.0, -3.0), (15.0, 11.0), (4.0, 19.0), (-10.0, 16.0),
  (-17.0, 4.0), (-13.0, -12.0),
]

fn draw_egg(pen: Pen, index: Int, is_speckled: Bool, at: Point, spin: F64) {
  placed(pen, at, spin, () => {
    shape(pen, color_of(index), "M0-32 c15 0 25 22 25 36 a25 24 0 0 1-50 0 c0-14 10-36 25-36")

    // On a phone the spots are tiny, so the shell is darker too.
    shell = if is_speckled { "#eed3a0" } else { cream }
    shape(pen, shell, "M0-28 c12 0 21 19 21 32 a21 20 0 0 1-42 0 c0-13 9-32 21-32")
    if is_speckled {
      for (x, y) in spots { disc(pen, Point(x, y), 3.4, "#a56a32") }
    }
  })

  Lettering.write(pen, "{index + 1}", at, 24.0, ink)
}

fn draw_splat(pen: Pen, at: Point, age: Int) {
  spread = min(F64(age) / 70.0, 1.0)
  placed(pen, at, 0.0, () => {
    shape(pen, cream, "M-38 2 q-2-16 16-14 q8-14 24-8 q20-6 24 8 q18 6 8 18 q-36 14-72-4")
    disc(pen, Point(0.0, -5.0), 13.0, "#f7b21b")
    for drop in 0..9 {
      angle = F64(drop) * 0.36 + 0.13
      flung = Point(angle.cos(), spread * 0.9 - angle.sin() * 1.3) * (spread * 130.0)
      disc(pen, flung, 11.0 * (1.0 - spread), if drop % 2 == 0 { cream } else { "#f7b21b" })
    }
  })
}

fn draw_nest(pen: Pen, delivery: Delivery, index: Int) {
  nest = delivery.canyon.nests[index]
  (reach, rim) = (F64(nest_reach), -F64(nest_height))
  placed(pen, Point.from_cm(nest.x, nest.y), 0.0, () => {
    pen.fill_style = "#d9a441"
    pen.fill_rect(-reach, rim, reach * 2.0, -rim)
    if not delivery.is_full(index) { draw_straw(pen, rim) }
    draw_clutch(pen, delivery, index)
    lid = [Point(-reach, -2.0), Point(-reach, rim), Point(reach, rim), Point(reach, -2.0)]
    line(pen, [lid[0], lid[3]], wood, 12.0)
    if delivery.is_full(index) { line(pen, lid, "#5f3b22", 14.0) }
  })
}

pub fn count_tags(delivery: Delivery) -> List<Tag> {
  List.filled_by(delivery.canyon.nests.size, index => {
    nest = delivery.canyon.nests[index]
    color = if delivery.is_full(index) { "#2b7a3d" } else { ink }
    below = Point.from_cm(nest.x, nest.y - 50)
    Tag { text: "{delivery.count_in(index)} of {nest.wants}", near: below, color }
  })
}

fn draw_straw(pen: Pen, rim: F64) {
  for stalk in -17..=17 {
    (x, lean) = (F64(stalk) * 8.0, (F64(stalk) * 2.4).sin())
    color = if stalk % 2 == 0 { "#f6d777" } else { "#e6b64e" }
    line(pen, [Point(x, rim + 26.0), Point(x + lean * 22.0, rim - 10.0 + lean * 7.0)], color, 6.0)
  }
}

fn draw_clutch(pen: Pen, delivery: Delivery, nest: Int) {
  wants = delivery.canyon.nests[nest].wants
  spacing = min(260.0 / F64(wants), 56.0)
  var x = -spacing * F64(wants - 1) / 2.0
  for index, egg in delivery.eggs {
    if egg.state != :delivered(nest) { continue }
    placed(pen, Point(x, -30.0), 0.0, () => {
      pen.scale(0.7, 0.7)
      draw_egg(pen, index, delivery.canyon.is_speckled(index), Point(0.0, 0.0), 0.0)
    })

    x += spacing
  }
}
