// The twelve eggs one by one, in their carton and in the log under the replay.
import extra/data_table
import ./layout
import ./playback
import ./rules/egg { State }
import ./rules/report

table look_of(state: State) -> Literal {
  :queued or :stranded => "waiting"
  :flying              => "flying"
  :delivered(_)        => "delivered"
  :broken              => "broken"
}

pub view Carton() {
  <div class="carton" role="group" aria-label="Follow an egg">
    for index, egg in playback.now.eggs key index {
      is_speckled = playback.now.canyon.is_speckled(index)
      <button
        class="plain {look_of(egg.state)}"
        class.speckled={is_speckled}
        aria-label="Egg {index + 1}, {if is_speckled { "speckled, " } else { "" }}{look_of(egg.state)}"
        aria-pressed={playback.followed == index}
        data-tip="Follow this egg"
        on.click={playback.follow(if playback.followed == index { none } else { index })}
      >
        {index + 1}
      </button>
    }
    if playback.now.canyon.speckled_egg is some(number) { <p>"Egg {number} is speckled."</p> }
  </div>
}

pub view EggLog() {
  live columns = [
    data_table.column("number", "Egg", width: 110),
    data_table.column("fate", "What happened", cell_class: "card-top"),
    data_table.column("beds", "Trampolines it met", cell_class: "wrap"),
    data_table.column("hardest", "Hardest landing"),
  ]
  live table = data_table.table(report.stories(playback.now), story => "{story.number}", @columns)

  // The rows become cards when the window is narrow, or with `in-pane`, when the table is. A
  // sideways phone needs that, since its window is wide and the log's column isn't.
  <data_table.Table
    table={@table}
    label="What happened to each egg"
    class={if layout.is_sideways { "log in-pane" } else { "log" }}
  >
    view cell(story, field) {
      if field == "hardest" {
        <span class.over={playback.now.eggs[story.number - 1].state == :broken}>
          "{story.hardest.with_commas()} g"
        </span>
      } else if field == "number" and playback.now.canyon.speckled_egg == story.number {
        "{story.number}, speckled"
      } else {
        "{@table.cell_text(story, field)}"
      }
    }
  </data_table.Table>
}
