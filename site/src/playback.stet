// The delivery that's being watched. Going back in time runs it again from the start, which always
// gives the same result.
import ./rules/delivery { Delivery }
import ./rules/flight { ticks_per_second }
import ./rules/tension { slack_ticks, tight_ticks }
import ./saves
import ./sounds
import ./workshop

pub table Speed | label: Str | factor: F64 {
  slow          | "¼×"       | 0.25
  normal        | "1×"       | 1.0
  fast          | "3×"       | 3.0
}

// This is none while the player is building.
pub var shown: Delivery? = none
pub var is_playing = false
pub var speed = Speed.normal

// The egg whose arc stands out from the others.
pub var followed: Int? = none

// How things were as a finger began to wind the replay. The touch may yet be canceled, so a score
// that it reaches is saved only once it lifts.
data Winding { shown: Delivery?, is_playing: Bool, score: Int? = none }

var winding: Winding? = none

pub live now = @shown else Delivery(workshop.level.canyon, workshop.built)

// The limit and the rig that are on show are the ones that the replay is judged by.
tested claim if @shown is some(replay) {
  replay.canyon == workshop.level.canyon and replay.rig == workshop.built
}

// It goes on after the last egg, until the ropes have come to rest.
pub live end_tick = workshop.outcome.tick + tight_ticks + slack_ticks
pub live is_at_end = @now.tick == @end_tick

pub fn send() {
  close()
  show(0)
  @is_playing = true
}

pub fn close() {
  @shown = none
  @is_playing = false
  @winding = none
}

pub fn play_or_pause() {
  if @shown is none or @is_at_end { send() } else { @is_playing = not @is_playing }
}

pub fn seek(tick: Int) {
  @is_playing = false
  show(tick)
}

pub fn start_winding() {
  @winding = Winding { shown: @shown, is_playing: @is_playing }
}

pub fn finish_winding() {
  if @winding.take()?.score is some(score) { saves.keep_score(workshop.level, score) }
}

pub fn cancel_winding() {
  before = @winding.take() else return
  (@shown, @is_playing) = (before.shown, before.is_playing)
}

pub fn follow(egg: Int?) { @followed = egg }
pub fn set_speed(chosen: Speed) { @speed = chosen }

fn show(tick: Int) {
  was_over = @now.is_over()
  if tick < @now.tick { @shown = none }
  var delivery = @now
  delivery.run_until(min(tick, @end_tick))
  @shown = delivery
  if @now.is_over() and not was_over and not workshop.is_farmers_rig {
    score = @now.tally().delivered
    if edit @winding is some(wound) {
      wound.score = score
    } else {
      saves.keep_score(workshop.level, score)
    }
  }
}

task play {
  run while @is_playing

  var last_frame = await Window.next_frame(), ticks_owed = 0.0
  while not @is_at_end {
    frame = await Window.next_frame()

    // A hidden tab gets no frames, so a long gap counts as a short one.
    seconds = min(frame - last_frame, 250.0) / 1000.0
    last_frame = frame
    ticks_owed += seconds * @speed.factor * F64(ticks_per_second)
    before = @now.tick
    show(before + ticks_owed.floor().to_int_clamped())
    ticks_owed -= ticks_owed.floor()
    if not saves.is_muted { sounds.play_landings(@now, before) }
  }

  @is_playing = false
}
