// All that moves, in the order that it's painted.
import browser
import ../rules/delivery { Delivery }
import ./arcs
import ./cracks
import ./eggs
import ./guides
import ./handles { Editing }
import ./jolts
import ./lettering { Lettering }
import ./point { Point }
import ./rigging
import ./shapes { Pen }
import ./tags

// The rig as it's being built. `delivery` hasn't begun, and `outcome` is how it will end.
pub data Plan {
  delivery: Delivery,
  outcome: Delivery,
  selected: Int?,
  rope_end: Point?,
  editing: Editing?,
}

pub fn draw_replay(pen: Pen, delivery: Delivery, followed: Int?, label_zoom: F64) {
  Lettering.wipe(pen)
  arcs.draw_trails(pen, delivery, followed)
  rigging.draw(pen, delivery)
  eggs.draw(pen, delivery)
  circles = cracks.circle_cracks(pen, delivery)
  var labels = eggs.count_tags(delivery) + cracks.crack_tags(delivery)
  if followed is some(egg) { labels.append(jolts.jolt_tags(delivery, [egg])) }
  tags.draw(pen, labels, label_zoom, clear: circles)
}

pub fn draw_plan(pen: Pen, plan: Plan, followed: Int?, label_zoom: F64) {
  Lettering.wipe(pen)
  rigging.draw_zone(pen, plan.delivery.canyon.zone)
  guided = guides.guided_eggs(plan.outcome, followed)
  labels = eggs.count_tags(plan.delivery) + jolts.jolt_tags(plan.outcome, guided)
  busy = labels.map(label => label.wanted(pen, label_zoom))
  numbers = guides.draw(pen, plan.outcome, guided, busy, label_zoom)
  if plan.selected is some(index) and plan.rope_end is some(end) {
    rigging.draw_rope(pen, rigging.pulley_of(plan.delivery.rig.beds[index]), end, :resting_bed)
  }

  rigging.draw(pen, plan.delivery)
  eggs.draw(pen, plan.delivery)
  tags.draw(pen, labels, label_zoom, clear: tags.place(pen, numbers, label_zoom))
  for index, bed in plan.delivery.rig.beds {
    rigging.draw_handles(pen, bed, plan.selected == index)
  }

  // A number at the end of its line is often right by a bed's handle.
  tags.draw(pen, numbers, label_zoom)
  if plan.editing is some(editing) { handles.draw(pen, editing, label_zoom) }
}
