// A note for each landing. A tighter bed rings higher, so a rig has its own tune.
import browser
import ./rules/delivery { Delivery }
import ./rules/egg { Landing }

// A note slides between two pitches, which are in hertz.
table Note | from: F64 | to: F64 | seconds: F64 {
  slack    | 110.0     | 165.0   | 0.35
  resting  | 165.0     | 262.0   | 0.25
  tight    | 262.0     | 392.0   | 0.2
  safe     | 784.0     | 784.0   | 0.45
  crack    | 1400.0    | 60.0    | 0.09
}

// A browser allows sound only after a click or a key press, so this is made for the first note.
var audio: AudioContext? = none

pub fn play_landings(delivery: Delivery, since: Int) {
  for note in notes_since(delivery, since) { play(note) }
}

fn notes_since(delivery: Delivery, since: Int) -> List<Note> {
  delivery.eggs.flat_map(egg => {
    recent = egg.landings.filter(landing => landing.tick >= since)
    recent.filter_map(landing => note_for(landing, egg.limit))
  })
}

fn note_for(landing: Landing, limit: Int) -> Note? {
  if landing.cracks(limit) { return :crack }
  if landing.is_slight() and landing.cushion != :straw { return none }
  match landing.cushion {
    :slack_bed => :slack
    :resting_bed => :resting
    :tight_bed => :tight
    :straw => :safe
    :hard => none
  }
}

fn play(note: Note) {
  if @audio is none and window.supports("AudioContext") { @audio = AudioContext() }
  context = @audio else return
  (start, end) = (context.current_time, context.current_time + note.seconds)
  tone = OscillatorNode(context, type: :triangle)
  tone.frequency.set_value_at_time(note.from, start)
  tone.frequency.exponential_ramp_to_value_at_time(note.to, start + 0.08)

  volume = GainNode(context)
  volume.gain.set_value_at_time(0.15, start)
  volume.gain.exponential_ramp_to_value_at_time(0.001, end)
  tone.connect(volume)
  volume.connect(context.destination)
  tone.start(start)
  tone.stop(end)
}
