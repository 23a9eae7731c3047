import ./canyon { Nest }
import ./levels { first_crossing }
import ./rig { Rig, rig_of }

// With no trampolines, the eggs drop 9.5 m into this nest, and its straw stops them at 22 g.
fn fates(limit: Int) -> List<Text> {
  land = Canyon { ..first_crossing.canyon, limit, nests: [Nest { x: 630, y: 70, wants: 1 }] }
  stories(Delivery(land, Rig()).finished()).map(story => story.fate)
}

test "a crack on a lid is told apart from one on straw" {
  expect fates(22)[..2] == ["Delivered to the nest", "Cracked on the lid of the nest"]
  expect fates(21)[0] == "Cracked on the straw of the nest"
}

fn first_story(nest: Nest) -> (Text, List<Int>) {
  land = Canyon { ..first_crossing.canyon, nests: [nest] }
  delivery = Delivery(land, rig_of([(570, 550, 0)])).finished()
  (stories(delivery)[0].fate, delivery.eggs[0].landings.map(landing => landing.jolt()))
}

test "a nest in the air is as hard as rock from below, and soft from the side" {
  expect first_story(Nest { x: 730, y: 700, wants: 12 })
    == ("Cracked on the underside of the nest", [27, 672])
  expect first_story(Nest { x: 800, y: 700, wants: 12 }) == ("Delivered to the nest", [27, 3])
}

test "near, middle and far go by distance across, and the lower is first in a tie" {
  nests = [(900, 700), (2000, 100), (900, 300)].map(((x, y)) => Nest { x, y, wants: 4 })
  land = Canyon { ..first_crossing.canyon, nests }
  expect [0, 1, 2].map(nest => land.nest_name(nest)) == ["middle nest", "far nest", "near nest"]
}
