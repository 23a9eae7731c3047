// All that moves, in the order that it's painted.
import browser
import ../rules/delivery { Delivery }
import ./arcs
import ./eggs
import ./lettering { Lettering }
import ./point { Point }
import ./rigging
import ./shapes { Pen }

// The rig as it's being built. `delivery` hasn't begun, and `outcome` is how it will end.
pub data Plan { delivery: Delivery, outcome: Delivery, selected: Int?, rope_end: Point? }

pub fn draw_replay(pen: Pen, delivery: Delivery, followed: Int?) {
  Lettering.wipe(pen)
  arcs.draw_trails(pen, delivery, followed)
  rigging.draw(pen, delivery)
  eggs.draw(pen, delivery)
  if followed is some(egg) { arcs.draw_jolts(pen, delivery, [egg]) }
  arcs.draw_cracks(pen, delivery)
  eggs.draw_counts(pen, delivery)
}

pub fn draw_plan(pen: Pen, plan: Plan, followed: Int?) {
  Lettering.wipe(pen)
  rigging.draw_zone(pen, plan.delivery.canyon.zone)
  guided = arcs.guided_eggs(plan.outcome, followed)
  arcs.draw_guides(pen, plan.outcome, guided)
  if plan.selected is some(index) and plan.rope_end is some(end) {
    rigging.draw_rope(pen, rigging.pulley_of(plan.delivery.rig.beds[index]), end, :resting_bed)
  }

  rigging.draw(pen, plan.delivery)
  eggs.draw(pen, plan.delivery)
  eggs.draw_counts(pen, plan.delivery)
  arcs.draw_jolts(pen, plan.outcome, guided)
  for index, bed in plan.delivery.rig.beds {
    rigging.draw_handles(pen, bed, plan.selected == index)
  }
}
