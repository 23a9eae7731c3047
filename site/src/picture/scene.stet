// All that moves, in the order that it's painted.
import browser
import ../rules/delivery { Delivery }
import ./eggs
import ./point { Point }
import ./rigging
import ./shapes { Pen }

// The rig as it's being built. `delivery` hasn't begun.
pub data Plan { delivery: Delivery, selected: Int?, rope_end: Point? }

pub fn draw_replay(pen: Pen, delivery: Delivery) {
  pen.clear_rect(0, 0, point.width, point.height)
  rigging.draw(pen, delivery)
  eggs.draw(pen, delivery)
}

pub fn draw_plan(pen: Pen, plan: Plan) {
  pen.clear_rect(0, 0, point.width, point.height)
  rigging.draw_zone(pen, plan.delivery.canyon.zone)
  if plan.selected is some(index) and plan.rope_end is some(end) {
    rigging.draw_rope(pen, rigging.pulley_of(plan.delivery.rig.beds[index]), end, :resting_bed)
  }

  rigging.draw(pen, plan.delivery)
  eggs.draw(pen, plan.delivery)
  for index, bed in plan.delivery.rig.beds {
    rigging.draw_handles(pen, bed, plan.selected == index)
  }
}
