// All that stays still: the sky, the rock and the farms.
import browser
import random
import ../rules/canyon { Canyon, wall_width }
import ../rules/levels { Level }
import ./farm
import ./point { Point, height, width }
import ./shapes { Pen, disc, fill, follow, line, placed, shape }

pub fn draw(pen: Pen, level: Level) {
  land = level.canyon
  draw_sky(pen)

  // Each canyon has its own skyline, which is the same on every visit, and through every edit.
  seed = if level.is_built_in() {
    land.ground.sum(corner => corner.0)
  } else {
    level.id.bytes.sum(byte => Int(byte))
  }

  draw_mesas(pen, seed, 560.0, "#f3d2b8")
  draw_mesas(pen, seed + 1, 790.0, "#edc1a6")
  draw_mesas(pen, seed + 2, 1030.0, "#e4ad92")
  farm.draw(pen, land)
  draw_rock(pen, land)
}

fn draw_sky(pen: Pen) {
  sky = pen.create_linear_gradient(0, 0, 0, height * 0.6)
  sky.add_color_stop(0, "#a9d6dd")
  sky.add_color_stop(0.6, "#eef0dc")
  sky.add_color_stop(1, "#fde6c2")
  pen.fill_style = sky
  pen.fill_rect(0, 0, width, height)

  for radius in [200.0, 140.0] { disc(pen, Point(1620.0, 400.0), radius, "#fffbe655") }
  disc(pen, Point(1620.0, 400.0), 88.0, "#fffdf0")
  for cloud in [Point(620.0, 190.0), Point(1190.0, 290.0), Point(1960.0, 220.0)] {
    placed(pen, cloud, 0.0, () => {
      shape(pen, "#ffffffa0", "M0 0 a34 34 0 0 1 48-34 a58 58 0 0 1 108-12 a44 44 0 0 1 74 46z")
    })
  }
}

fn draw_mesas(pen: Pen, seed: Int, top: F64, color: Str) {
  var chance = random.new(seed)
  var skyline: List<Point> = [Point(-200.0, height)], x = -200.0
  while x < width {
    summit = top + chance.float() * 110.0
    breadth = 110.0 + chance.float() * 300.0
    skyline.extend([Point(x, top + 230.0), Point(x + 80.0, top + 170.0), Point(x + 105.0, summit)])
    x += 105.0 + breadth
    skyline.extend([Point(x, summit), Point(x + 28.0, top + 165.0), Point(x + 130.0, top + 230.0)])
    x += 130.0 + chance.float() * 170.0
  }

  skyline.push(Point(x, height))
  follow(pen, skyline)
  fill(pen, color)
}

const strata = ["#c4683f", "#b55a38", "#cf7a4a", "#a94f33", "#bd6340", "#9c462f"]

fn draw_rock(pen: Pen, land: Canyon) {
  surface = land.ground.map(((x, y)) => Point.from_cm(x, y))
  pen.save()
  follow(pen, surface + [Point(width, height), Point(0.0, height)])
  pen.rect(0, 0, wall_width, height)
  pen.rect(width - F64(wall_width), 0, wall_width, height)
  pen.clip()
  for layer in 0..20 { draw_stratum(pen, layer) }
  line(pen, surface, "#eaa866", 22.0)
  pen.restore()
}

fn draw_stratum(pen: Pen, layer: Int) {
  depth = F64(layer)
  top = List.filled_by(25, step => {
    wave = (F64(step) * 0.9 + depth * 2.3).sin() * 9.0 + (depth * 1.7).sin() * 20.0
    Point(F64(step) * 100.0, depth * 72.0 - 30.0 + wave)
  })

  follow(pen, top + [Point(width, height), Point(0.0, height)])
  fill(pen, strata[layer % strata.size])
}
