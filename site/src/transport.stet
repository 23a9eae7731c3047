// The bar under the canyon, which plays the delivery and counts the eggs.
import icons { Icon }
import ./icon_button { IconButton }
import ./playback { Speed }
import ./rules/flight { ticks_per_second }
import ./slider { Slider }

pub view Transport() {
  <div class="transport">
    <IconButton
      label={if playback.is_playing { "Pause" } else { "Play" }}
      on.click={playback.play_or_pause()}
    >
      <Icon name={if playback.is_playing { icons.pause } else { icons.play }}/>
    </IconButton>
    <IconButton label="Skip to the end" on.click={playback.seek(playback.end_tick)}>
      <Icon name={icons.skip_forward}/>
    </IconButton>
    <Slider
      class="slider"
      aria-label="Replay position"
      min="0"
      max={playback.end_tick}
      at={playback.now.tick}
      on.grab={playback.start_winding()}
      on.slide={playback.seek(value)}
      on.finish={playback.finish_winding()}
      on.cancel={playback.cancel_winding()}
    />
    <span class="clock number">
      "{(F64(playback.now.tick) / F64(ticks_per_second)).to_fixed(1)} s"
    </span>
    <div class="segmented" role="group" aria-label="Speed">
      for speed in Speed.all {
        <button
          class="small"
          aria-pressed={playback.speed == speed}
          on.click={playback.set_speed(speed)}
        >
          {speed.label}
        </button>
      }
    </div>
    <Counts/>
  </div>
}

view Counts() {
  live tally = playback.now.tally()

  <ul class="tally" aria-label="The twelve eggs">
    <li><b>{@tally.waiting}</b>" waiting"</li>
    <li><b>{@tally.flying}</b>" flying"</li>
    <li class="delivered"><b>{@tally.delivered}</b>" delivered"</li>
    <li class="broken"><b>{@tally.broken}</b>" broken"</li>
  </ul>
}
