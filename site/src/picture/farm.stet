// The henhouse that the eggs leave, and the farmer who waits for them. No egg can hit these.
import browser
import ../rules/canyon { Canyon, Nest, nest_reach, wall_width, width }
import ../rules/ground { top_at, top_between }
import ./point { Point }
import ./shapes { Pen, cream, disc, fill, follow, ink, line, placed, shape, wood }

// The barn reaches to the canyon's wall.
const barn_left = 2210
const barn_right = width - wall_width

pub fn draw(pen: Pen, land: Canyon) {
  near_side = Point.from_cm(45, land.ground[0].1)
  placed(pen, near_side, 0.0, () => draw_henhouse(pen))
  placed(pen, near_side + Point(80.0, -262.0), 0.0, () => draw_hen(pen))
  placed(pen, Point.from_place(land.start().place), 0.0, () => draw_chute(pen))
  floor = top_between(land.ground, barn_left, barn_right)
  draw_footing(pen, land, floor)
  placed(pen, Point.from_cm(barn_left - 10, floor), 0.0, () => draw_barn(pen))
  placed(pen, Point.from_cm(2185, top_at(land.ground, 2185)), 0.0, () => draw_farmer(pen))
  for x in [450, 760] {
    placed(pen, Point.from_cm(x, top_at(land.ground, x) - 2), 0.0, () => draw_cactus(pen))
  }

  for nest in land.nests { draw_posts(pen, land, nest) }
}

// Where the ground isn't level, stonework fills the gap under the barn's floor.
fn draw_footing(pen: Pen, land: Canyon, floor: Int) {
  var outline: List<Point> = [Point.from_cm(barn_right, floor), Point.from_cm(barn_left, floor)]
  for x in barn_left..=barn_right { outline.push(Point.from_cm(x, top_at(land.ground, x))) }
  follow(pen, outline)
  fill(pen, "#8d8074")
}

fn draw_posts(pen: Pen, land: Canyon, nest: Nest) {
  for x in [nest.x - nest_reach + 25, nest.x + nest_reach - 25] {
    foot = ground.under(land.ground, x, nest.y)
    if foot < nest.y {
      line(pen, [Point.from_cm(x, nest.y), Point.from_cm(x, foot)], wood, 14.0)
    }
  }
}

fn draw_henhouse(pen: Pen) {
  shape(pen, wood, "M14 0 v-90 h14 v90z M132 0 v-90 h14 v90z")
  shape(pen, "#3f8486", "M5-80 v-115 l75-55 l75 55 v115z")
  shape(pen, "#00000018", "M5-105 h150 v5 h-150z M5-135 h150 v5 h-150z M5-165 h150 v5 h-150z")
  shape(pen, ink, "M62-92 v-50 a32 32 0 0 1 64 0 v50z")
  line(pen, [Point(-4.0, -188.0), Point(80.0, -252.0), Point(164.0, -188.0)], cream, 16.0)
}

fn draw_hen(pen: Pen) {
  shape(pen, "#d8402f", "M14-72 q-2-20 10-12 q6-14 12 0 q14-4 4 14z M38-52 q10 16-4 16z")
  shape(pen, "#f0a92e", "M40-66 l18 7 l-18 7z")
  shape(pen, "#a9562b", "M-50-62 q22 24 58 20 q0-34 22-32 q16 2 12 34 q0 40-44 40 q-44 0-36-62z")
  shape(pen, "#86401f", "M-26-32 q20 4 42 0 q-4 22-22 20 q-16-2-20-20z")
  disc(pen, Point(31.0, -62.0), 3.5, ink)
}

// The origin is where an egg's middle is as it leaves.
fn draw_chute(pen: Pen) {
  line(pen, [Point(-90.0, 120.0), Point(-30.0, 28.0)], wood, 10.0)
  line(pen, [Point(-240.0, 28.0), Point(-4.0, 28.0)], "#b07b45", 14.0)
}

fn draw_barn(pen: Pen) {
  shape(pen, "#b93a2e", "M10 0 v-150 l35-65 l65-35 l65 35 l35 65 v150z")
  shape(pen, cream, "M60 0 v-115 h100 v115z M92-150 v-38 h36 v38z")
  shape(pen, "#8f2a22", "M78-106 h64 l-32 40z M69-100 l35 43 l-35 48z M76 0 l34-48 l34 48z")
  shape(pen, "#8f2a22", "M151-100 l-35 43 l35 48z M99-157 v-24 h22 v24z")
  roof = [Point(2.0, -142.0), Point(43.0, -218.0), Point(110.0, -254.0), Point(177.0, -218.0)]
  line(pen, roof, ink, 14.0)
}

fn draw_farmer(pen: Pen) {
  shape(pen, cream, "M-26-48 q0-42 26-42 q26 0 26 42z")
  shape(pen, "#35608f", "M-17 0 v-62 l4-26 h6 v14 h14 v-14 h6 l4 26 v62 h-14 l-3-36 l-3 36z")
  disc(pen, Point(0.0, -104.0), 17.0, "#d99a6c")
  disc(pen, Point(-8.0, -104.0), 2.5, ink)
  shape(pen, "#e8bd55", "M-36-110 q8-8 18-8 q2-20 18-20 q16 0 18 20 q10 0 18 8z")
}

fn draw_cactus(pen: Pen) {
  green = "#74935c"
  line(pen, [Point(0.0, 0.0), Point(0.0, -84.0)], green, 20.0)
  line(pen, [Point(0.0, -30.0), Point(-26.0, -34.0), Point(-27.0, -58.0)], green, 13.0)
  line(pen, [Point(0.0, -42.0), Point(25.0, -46.0), Point(26.0, -72.0)], green, 13.0)
}
