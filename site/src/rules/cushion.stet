// What an egg can land on, and how sharply each thing stops it.

// One g, in millimeters a second squared.
const one_g = 9800

// `give` is how far it sinks under an egg, in millimeters. `spring` is the percentage of a
// landing's energy that it returns to the egg, and `pull` is what it can send down a rope.
pub table Cushion | label: Str | give: Int | spring: Int | pull: Int {
  slack_bed       | "slack"    | 750       | 40          | 30
  resting_bed     | "at rest"  | 400       | 60          | 30
  tight_bed       | "tight"    | 250       | 65          | 30
  straw           | "straw"    | 900       | 0           | 0
  hard            | "hard"     | 5         | 10          | 0
}

// The greatest deceleration of an egg that lands at this speed, in g. A spring that stops it in a
// distance d peaks at v²/d. It's rounded up, so it's over a limit exactly when the true figure is.
pub fn Cushion.jolt(self, speed: Int) -> Int {
  claim every limit: Int { (result > limit) == (speed * speed > limit * one_g * @give) }

  (speed * speed).ceil_div(one_g * @give)
}

// Slackening a bed never makes a landing harder, and tightening it never makes one softer.
pub proof fn slacker_is_softer(speed: Int) {
  claim Cushion.slack_bed.jolt(speed) <= Cushion.resting_bed.jolt(speed)
  claim Cushion.resting_bed.jolt(speed) <= Cushion.tight_bed.jolt(speed)
}
