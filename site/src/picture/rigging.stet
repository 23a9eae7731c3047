// The trampolines, with their poles, pulleys and ropes.
import browser
import ../rules/canyon { Canyon, Zone }
import ../rules/cushion { Cushion }
import ../rules/delivery { Delivery }
import ../rules/ground
import ../rules/rig { Bed, bed_name }
import ./lettering { Lettering }
import ./point { Point }
import ./shapes { Pen, cream, disc, fill, ink, line, ring, stroke, wood }
import ./sinking { sunk_place }

pub const handle_color = "#1f6f78"

pub fn middle_of(bed: Bed) -> Point { Point.from_cm(bed.x, bed.y) }
pub fn pulley_of(bed: Bed) -> Point { middle_of(bed) + Point(0.0, 95.0) }

pub fn ends_of(bed: Bed) -> [Point; 2] {
  edge = bed.edge()
  [Point.from_place(edge.from), Point.from_place(edge.to)]
}

pub table color_of(cushion: Cushion) -> Str {
  :tight_bed => "#e8590c"
  :slack_bed => "#1c8fc7"
  else       => "#3a2418"
}

pub fn draw(pen: Pen, delivery: Delivery) {
  beds = delivery.rig.beds
  for bed in beds { draw_pole(pen, bed, delivery.canyon) }
  for index, bed in beds {
    if bed.partner is some(other) and other > index {
      cushions = [delivery.tensions[index].cushion(), delivery.tensions[other].cushion()]
      draw_rope(pen, pulley_of(bed), pulley_of(beds[other]), rope_state(cushions))
    }
  }

  for index in 0..beds.size { draw_bed(pen, delivery, index) }
}

fn draw_pole(pen: Pen, bed: Bed, land: Canyon) {
  foot = Point.from_cm(bed.x, ground.under(land.ground, bed.x, bed.y))
  line(pen, [middle_of(bed), foot], "#8a5a3666", 9.0)
}

fn rope_state(ends: [Cushion]) -> Cushion {
  if ends.has(:tight_bed) { return :tight_bed }
  if ends.has(:slack_bed) { :slack_bed } else { :resting_bed }
}

pub fn draw_rope(pen: Pen, from: Point, to: Point, state: Cushion) {
  sag = match state {
    :tight_bed => 0.0
    :slack_bed => 170.0
    else => 60.0
  }

  middle = (from + to) / 2.0
  pen.begin_path()
  pen.move_to(from.x, from.y)
  pen.quadratic_curve_to(middle.x, middle.y + sag, to.x, to.y)
  stroke(pen, if state == :resting_bed { wood } else { color_of(state) }, 10.0)
  pen.set_line_dash([6.0, 14.0])
  stroke(pen, "#ffe9bd", 4.0)
  pen.set_line_dash(List<F64>())
}

fn draw_bed(pen: Pen, delivery: Delivery, index: Int) {
  bed = delivery.rig.beds[index]
  color = color_of(delivery.tensions[index].cushion())
  [left, right] = ends_of(bed)
  pulley = pulley_of(bed)
  line(pen, [left, pulley, right], wood, 7.0)
  line(pen, [left, dent_in(delivery, index) else middle_of(bed), right], color, 15.0)
  for end in [left, right] { disc(pen, end, 13.0, ink) }

  disc(pen, pulley, 27.0, "#f3c65f")
  ring(pen, pulley, 27.0, color, 6.0)
  Lettering.write(pen, bed_name(index), pulley, 32.0, ink)
}

fn dent_in(delivery: Delivery, bed: Int) -> Point? {
  for egg in delivery.eggs {
    if egg.landings.last() is some(landing) and landing.target == :bed(bed) {
      if sunk_place(landing, delivery.tick, beyond: 26.0) is some(dent) { return dent }
    }
  }

  none
}

pub fn draw_handles(pen: Pen, bed: Bed, is_selected: Bool) {
  for end in ends_of(bed) {
    disc(pen, end, 17.0, if is_selected { handle_color } else { cream })
    ring(pen, end, 17.0, if is_selected { cream } else { handle_color }, 5.0)
  }
}

pub fn draw_zone(pen: Pen, zone: Zone) {
  corner = Point.from_cm(zone.left, zone.top)
  pen.begin_path()
  pen.round_rect(corner.x, corner.y, zone.right - zone.left, zone.top - zone.bottom, 20.0)
  fill(pen, "#ffffff26")
  stroke(pen, "#ffffffb0", 4.0)
}
