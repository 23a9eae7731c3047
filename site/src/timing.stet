// A chart of when each tied bed is tight or slack, and which eggs land on it then.
import browser
import ./playback
import ./rules/history { Lane }
import ./rules/rig { bed_name }
import ./workshop

live lanes = history.lanes(workshop.outcome, playback.end_tick)

fn percent(ticks: Int) -> F64 { F64(ticks) * 100.0 / F64(playback.end_tick) }
fn joules(tenths: Int) -> Text { "{(F64(tenths) / 10.0).to_fixed(1)} J" }

pub view Timing() {
  live ledger = history.ledger(playback.now)
  live has_ropes = workshop.built.rope_count() > 0

  <div class="timing">
    if @has_ropes {
      for bed, lane in @lanes key bed {
        if workshop.built.beds[bed].partner is not none {
          <LaneRow name={bed_name(bed)} lane={lane}/>
        }
      }
    }
    <footer>
      if @has_ropes {
        <span><i class="tight"></i>"Tight: higher and harder"</span>
        <span><i class="slack"></i>"Slack: lower and softer"</span>
      }
      <span class="energy">
        "Energy: " <b>{joules(@ledger.in_eggs)}</b> " in eggs + "
        <b>{joules(@ledger.stored)}</b> " in trampolines + "
        <b>{joules(@ledger.heat)}</b> " lost as heat"
      </span>
    </footer>
  </div>
}

view LaneRow(name: Str, lane: Lane) {
  // How much of the track's length one number takes up.
  var share = 0.0
  live rows =
    history.rows_for(lane.visits, (@share * F64(playback.end_tick)).ceil().to_int_clamped())

  fn follow(ruler: HTMLElement) {
    ResizeObserver(_ => {
      box = ruler.get_bounding_client_rect()
      if box.width > 0.0 { @share = box.height / box.width }
    }).observe(ruler)
  }

  <div class="lane" role="group" aria-label="Eggs that land on {name}">
    <b>{name}</b>
    <div class="track" style.--last-row={@rows.max() else 0}>
      <div class="ruler" on.mount={follow(element)}></div>
      for index, spell in lane.spells key index {
        <div
          class={if spell.cushion == :tight_bed { "tight" } else { "slack" }}
          style.left="{percent(spell.from)}%"
          style.width="{percent(spell.to - spell.from)}%"
        ></div>
      }
      <div class="playhead" style.left="{percent(playback.now.tick)}%"></div>
      for index, visit in lane.visits key index {
        <span class="visit" style.left="{percent(visit.tick)}%" style.--row={@rows[index]}>
          {visit.egg + 1}
        </span>
      }
    </div>
  </div>
}
