// One puzzle: the land, the nests, and what the player may build there. Lengths are in centimeters.
import json { Json }
import ./edge { Edge }
import ./flight { Body, at_cm }
import ./rig { Rig }
import ./vector { Vector }

pub const width = 2400
pub const height = 1350
pub const nest_reach = 150
pub const nest_height = 60

// Sheer walls close in both sides, and go higher than any egg can.
pub const wall_width = 16
const wall_height = 30_000

// Where an egg leaves the henhouse's chute.
pub const chute_mouth = (350, 1080)

// The speed at which an egg rolls off the chute, in millimeters a second.
const chute_speed = 2000

// An egg that reaches a nest is delivered. Once a nest has all that it wants, its lid shuts.
pub data Nest { x: Int, y: Int, wants: Int }
pub Nest is Json

// Where the middle of a bed may be.
pub data Zone { left: Int, right: Int, bottom: Int, top: Int } where left <= right and bottom <= top
pub Zone is Json

pub fn Zone.has(self, x: Int, y: Int) -> Bool { @left <= x <= @right and @bottom <= y <= @top }

pub fn Zone.nearest_to(self, place: (Int, Int)) -> (Int, Int) {
  (place.0.clamp(@left, @right), place.1.clamp(@bottom, @top))
}

// `limit` is the greatest deceleration that a plain shell survives, in g. `speckled_egg` is that
// egg's number, which counts from 1.
pub data Canyon {
  limit: Int,
  chute: (Int, Int),
  ground: List<(Int, Int)>,
  nests: List<Nest>,
  zone: Zone,
  max_beds: Int,
  max_ropes: Int,
  speckled_egg: Int? = none,
}

pub fn Canyon.is_speckled(self, index: Int) -> Bool { @speckled_egg == index + 1 }

// The greatest deceleration that this egg's shell survives.
pub fn Canyon.limit_for(self, index: Int) -> Int {
  if @is_speckled(index) { @limit / 2 } else { @limit }
}

pub fn Canyon.allows(self, rig: Rig) -> Bool {
  rig.beds.size <= @max_beds
    and rig.rope_count() <= @max_ropes
    and rig.beds.all(bed => @zone.has(bed.x, bed.y))
}

// Near, middle and far go by distance across, the lower first in a tie.
pub fn Canyon.nest_name(self, index: Int) -> Str {
  if @nests.size == 1 { return "nest" }
  nest = @nests[index]
  nearer = @nests.count(other => (other.x, other.y) < (nest.x, nest.y))
  if nearer == 0 { return "near nest" }
  if nearer == @nests.size - 1 { "far nest" } else { "middle nest" }
}

pub fn Canyon.start(self) -> Body {
  Body { place: at_cm(@chute.0, @chute.1), velocity: Vector { x: chute_speed } }
}

pub type Target = bed(index: Int) | nest(index: Int) | underside(nest: Int) | rock
pub data Surface { edge: Edge, target: Target }

// All that an egg could land on.
pub fn Canyon.surfaces(self, rig: Rig) -> List<Surface> {
  var found = List<Surface>()
  for index, bed in rig.beds {
    found.push(Surface { edge: bed.edge(), target: :bed(index) })
  }

  for index, nest in @nests { found.append(joined(nest.outline(), :nest(index))) }
  for x in [wall_width, width - wall_width] {
    found.append(joined([(x, 0), (x, wall_height)], :rock))
  }

  found.append(joined(@ground, :rock))

  // The earlier surface wins a tie, so no egg meets an underside where that lies on the rock.
  for index, nest in @nests { found.append(joined(nest.base(), :underside(index))) }
  found
}

fn Nest.base(self) -> List<(Int, Int)> { [(@x - nest_reach, @y), (@x + nest_reach, @y)] }

fn Nest.outline(self) -> List<(Int, Int)> {
  (left, right, top) = (@x - nest_reach, @x + nest_reach, @y + nest_height)
  [(left, @y), (left, top), (right, top), (right, @y)]
}

fn joined(corners: [(Int, Int)], target: Target) -> List<Surface> {
  places = corners.map(((x, y)) => at_cm(x, y))
  List.filled_by(places.size - 1, index => {
    Surface { edge: Edge { from: places[index], to: places[index + 1] }, target }
  })
}
