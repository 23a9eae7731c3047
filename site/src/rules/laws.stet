// What a tick may do to an egg, in terms that the delivery's claims use. None of this is ever run.
import ./canyon { Surface }
import ./edge { meets, share_before }
import ./egg { Egg, Landing }
import ./flight { Body }

// The landing that an egg has had in the course of one tick.
pub spec fn new_landing(before: Egg, after: Egg) -> Landing? {
  after.landings.get(before.landings.size)
}

// In one tick, an egg stays put, or falls freely with nothing in its way, or has one landing. That
// records how it was really moving, and the first thing that was really in its way.
pub spec fn moves_truly(before: Egg, after: Egg, surfaces: [Surface], tick: Int) -> Bool {
  if new_landing(before, after) is some(landing) {
    return after.landings.size == before.landings.size + 1
      and landing.tick == tick
      and landing.arrival == before.body
      and is_first_in_the_way(
        Surface { edge: landing.edge, target: landing.target },
        before.body,
        surfaces,
      )
      and after.body.place == before.body.place
      and (after.state != :flying or after.body.velocity == landing.leaving)
  }

  if after.state == :stranded { return after.body.place == before.body.place }
  after.body == before.body
    or (after.body == before.body.after(1) and has_clear_way(before.body, surfaces))
}

pub spec fn has_clear_way(body: Body, surfaces: [Surface]) -> Bool {
  every surface in surfaces { not meets(surface.edge, body.place, body.after(1).place) }
}

pub spec fn is_first_in_the_way(surface: Surface, body: Body, surfaces: [Surface]) -> Bool {
  (start, end) = (body.place, body.after(1).place)
  surfaces.has(surface) and meets(surface.edge, start, end) and every other in surfaces {
    if meets(other.edge, start, end) {
      share_before(surface.edge, start, end) <= share_before(other.edge, start, end)
    }
  }
}
