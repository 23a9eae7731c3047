// The way that an egg has come, worked out from its landings.
import ./cushion { Cushion }
import ./egg { Egg, Landing }
import ./flight { Body }

// A stretch of free flight.
pub data Hop { from: Body, ticks: Int }

pub fn hops(egg: Egg, start: Body) -> List<Hop> {
  var found = List<Hop>(), from = start
  for landing in egg.landings {
    found.push(Hop { from, ticks: from.ticks_until(landing.arrival) })
    from = Body { place: landing.arrival.place, velocity: landing.leaving }
  }

  if egg.state == :flying { found.push(Hop { from, ticks: from.ticks_until(egg.body) }) }
  found
}

// The beds that an egg met, and how each one was. Several hops along one bed count once.
pub fn course(egg: Egg) -> List<(Int, Cushion)> {
  var met = List<(Int, Cushion)>()
  for landing in egg.landings {
    if landing.target is :bed(bed) and met.last() != (bed, landing.cushion) {
      met.push((bed, landing.cushion))
    }
  }

  met
}

// The first egg to take each different course. An egg that cracks where a shell of the
// `plain_limit` wouldn't has a course to itself, since the others go on from there.
pub fn pioneers(eggs: [Egg], plain_limit: Int) -> List<Int> {
  courses = eggs.map(egg => (course(egg), egg.crack() is some(it) and not it.cracks(plain_limit)))
  var found = List<Int>()
  for index, taken in courses {
    if not courses[..index].has(taken) { found.push(index) }
  }

  found
}
