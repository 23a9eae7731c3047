import ./canyon { Nest }
import ./levels { levels }
import ./rig { Rig }

// With no trampolines, the eggs drop 9.5 m into this nest, and its straw stops them at 22 g.
fn fates(limit: Int) -> List<Text> {
  land = Canyon { ..levels[0].canyon, limit, nests: [Nest { x: 630, y: 70, wants: 1 }] }
  stories(Delivery(land, Rig()).finished()).map(story => story.fate)
}

test "a crack on a lid is told apart from one on straw" {
  expect fates(22)[..2] == ["Delivered to the nest", "Cracked on the lid of the nest"]
  expect fates(21)[0] == "Cracked on the straw of the nest"
}
