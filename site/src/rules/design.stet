// All that a player can choose about a canyon, and the rules that it has to keep.
import json { Json }
import unicode
import ./canyon { Canyon, Nest, Zone, chute_mouth, nest_height, nest_reach, width }
import ./delivery { dozen }
import ./ground { Corner, cliff }
import ./rig { Rig }
import ./vector { Vector }

pub const max_corners = 20
pub const max_nests = 3

// Where the pale box, a corner and the middle of a nest's base may be.
pub const box_bounds = Zone { left: 430, right: 2260, bottom: 200, top: 1000 }
pub const corner_bounds = Zone { left: 400, right: width, bottom: 50, top: 1000 }
pub const nest_bounds = Zone { left: 550, right: 2200, bottom: 50, top: 1000 }

// `corners` is the ground beyond the henhouse's cliff.
pub data Design {
  name: Text,
  limit: Int,
  max_beds: Int,
  max_ropes: Int,
  zone: Zone,
  corners: List<Corner>,
  nests: List<Nest>,
  speckled_egg: Int? = none,
}

pub Design is Json

pub fn Design.new(name: Text, land: Canyon) -> Design {
  Canyon { limit, max_beds, max_ropes, zone, nests, speckled_egg, .. } = land
  corners = land.ground[cliff.size..]
  Design { name, limit, max_beds, max_ropes, zone, corners, nests, speckled_egg }
}

pub fn Design.canyon(self) -> Canyon {
  // Nothing that was chosen is lost on the way to play, or on the way back to a save.
  claim Design(@name, result) == self

  Canyon {
    limit: @limit,
    chute: chute_mouth,
    ground: cliff + @corners,
    nests: @nests,
    zone: @zone,
    max_beds: @max_beds,
    max_ropes: @max_ropes,
    speckled_egg: @speckled_egg,
  }
}

// Neither the name nor the order of the nests makes any difference to play.
pub fn Design.is_same_canyon(self, other: Design) -> Bool {
  Design { ..other, name: @name, nests: @nests } == self
    and other.nests.sorted_by(it => (it.x, it.y)) == @nests.sorted_by(it => (it.x, it.y))
}

pub table Fault | reason: Str {
  name_size     | "A name has 1 to 30 characters."
  limit         | "The limit is 5 to 60 g."
  speckled_egg  | "The speckled egg is one of eggs 1 to 12."
  shed          | "The shed holds 1 to 6 trampolines, and 0 to 3 ropes."
  box_place     | "The box stays within 430 to 2,260 cm across, and 200 to 1,000 up."
  box_sides     | "The box's edges can't pass each other."
  corner_count  | "The ground has 1 to 20 corners."
  corner_place  | "A corner stays within 400 to 2,400 cm across, and 50 to 1,000 up."
  last_corner   | "The last corner stays at 2,400 cm across."
  crossing      | "The ground can't cross or touch itself."
  nest_count    | "A canyon has 1 to 3 nests."
  nest_place    | "A nest stays within 550 to 2,200 cm across, and at most 1,000 up."
  wants         | "Each nest wants at least one egg, and together they want twelve."
  nest_in_rock  | "A nest may rest on the rock, but can't be in it."
  nests_touch   | "A nest can't touch another nest."
  bed_in_use    | "The rig has more trampolines than that. Remove one first."
  rope_in_use   | "The rig has more ropes than that. Untie one first."
  bed_outside   | "That would leave a trampoline outside the box. Move it first."
}

spec fn keeps_the_rules(plan: Design) -> Bool {
  Design { name, limit, max_beds, max_ropes, zone, corners, nests, speckled_egg } = plan
  name.char_count() <= 30
    and not unicode.trim(name).is_empty()
    and 5 <= limit <= 60
    and (if speckled_egg is some(number) { 1 <= number <= 12 })
    and 1 <= max_beds <= 6
    and 0 <= max_ropes <= 3
    and 430 <= zone.left
    and zone.right <= 2260
    and 200 <= zone.bottom
    and zone.top <= 1000
    and is_sound_ground(corners)
    and are_sound_nests(nests, cliff + corners)
}

spec fn is_sound_ground(corners: [Corner]) -> Bool {
  1 <= corners.size <= 20
    and (every corner in corners { 400 <= corner.0 <= 2400 and 50 <= corner.1 <= 1000 })
    and corners[corners.size - 1].0 == 2400
    and not ground.touches_itself(cliff + corners)
}

// A nest is 3 m wide and 60 cm high.
spec fn are_sound_nests(nests: [Nest], surface: [Corner]) -> Bool {
  1 <= nests.size <= 3
    and (every nest in nests {
      550 <= nest.x <= 2200 and 50 <= nest.y <= 1000 and nest.wants >= 1
    })
    and nests.sum(nest => nest.wants) == 12
    and (every nest in nests { not is_buried(nest, surface) })
    and every later, a in nests {
      every b in nests[..later] { (a.x - b.x).abs() > 300 or (a.y - b.y).abs() > 60 }
    }
}

// The first rule that it breaks. The numbers may be anything, so each is tested before it's used.
pub fn Design.fault(self) -> Fault? {
  claim (result is none) == keeps_the_rules(self)

  if @name.char_count() > 30 or unicode.trim(@name).is_empty() { return :name_size }
  if not (5 <= @limit <= 60) { return :limit }
  if @speckled_egg is some(number) and not (1 <= number <= dozen) { return :speckled_egg }
  if not (1 <= @max_beds <= 6 and 0 <= @max_ropes <= 3) { return :shed }
  if not (box_bounds.has(@zone.left, @zone.bottom) and box_bounds.has(@zone.right, @zone.top)) {
    return :box_place
  }

  ground_fault(@corners) else nest_fault(@nests, cliff + @corners)
}

pub fn Design.fault_with(self, rig: Rig) -> Fault? {
  claim (result is none) == (@fault() is none and @canyon().allows(rig))

  if @fault() is some(fault) { return fault }
  if rig.beds.size > @max_beds { return :bed_in_use }
  if rig.rope_count() > @max_ropes { return :rope_in_use }
  if rig.beds.all(bed => @zone.has(bed.x, bed.y)) { none } else { :bed_outside }
}

fn ground_fault(corners: [Corner]) -> Fault? {
  claim (result is none) == is_sound_ground(corners)

  if not (1 <= corners.size <= max_corners) { return :corner_count }
  if not corners.all(((x, y)) => corner_bounds.has(x, y)) { return :corner_place }
  if corners[corners.size - 1].0 != width { return :last_corner }
  if ground.touches_itself(cliff + corners) { :crossing } else { none }
}

fn nest_fault(nests: [Nest], surface: [Corner]) -> Fault? {
  claim (result is none) == are_sound_nests(nests, surface)

  if not (1 <= nests.size <= max_nests) { return :nest_count }

  // The ground is never this low.
  if nests.any(nest => nest.y < nest_bounds.bottom) { return :nest_in_rock }
  if not nests.all(nest => nest_bounds.has(nest.x, nest.y)) { return :nest_place }
  if not nests.all(nest => 1 <= nest.wants <= dozen) { return :wants }
  if nests.sum(nest => nest.wants) != dozen { return :wants }
  if nests.any(nest => is_buried(nest, surface)) { return :nest_in_rock }
  for index, nest in nests {
    if nests[..index].any(other => are_touching(nest, other)) { return :nests_touch }
  }

  none
}

fn is_buried(nest: Nest, surface: [Corner]) -> Bool {
  low = Vector { x: nest.x - nest_reach, y: nest.y }
  ground.buries(surface, low, Vector { x: nest.x + nest_reach, y: nest.y + nest_height })
}

fn are_touching(a: Nest, b: Nest) -> Bool {
  (a.x - b.x).abs() <= 2 * nest_reach and (a.y - b.y).abs() <= nest_height
}
