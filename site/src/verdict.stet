// What the farmer says once the last egg has landed.
import ./playback
import ./rules/delivery { Tally, dozen }
import ./rules/levels { levels }
import ./sharing { CopyLink }
import ./switching
import ./workshop

table remark(delivered: Int) -> Str {
  12     => "A perfect dozen!"
  9..=11 => "So close."
  1..=8  => "It's a start."
  else   => "No breakfast today."
}

fn summary(tally: Tally) -> Text {
  var words = "{tally.delivered} delivered"
  if tally.broken > 0 { words.add(", {tally.broken} broken") }
  if tally.waiting > 0 { words.add(", {tally.waiting} waiting to be fetched") }
  if workshop.is_farmers_rig { words.add(" by the farmer's rig. Now find your own") }
  words + "."
}

// The seven canyons lead on to one another, and an added one stands alone.
fn after(id: Str) -> Text? {
  levels.get((try levels.find_where(level => level.id == id)) + 1)?.id
}

pub view Verdict() {
  live tally = playback.now.tally()
  live next = after(workshop.level.id)

  <div class="verdict" class.won={@tally.delivered == dozen}>
    <div>
      <h2>{remark(@tally.delivered)}</h2>
      <p>{summary(@tally)}</p>
    </div>
    if @tally.delivered < dozen {
      <button on.click={playback.close()}>"Adjust the rig"</button>
    } else if workshop.level.is_made() {
      <CopyLink/>
    } else if @next is some(next) {
      <button class="primary" on.click={switching.open_level(next)}>"Next canyon"</button>
    }
  </div>
}
