// The panel beside the canyon, where the rig can be set exactly.
import icons { Icon }
import ./building
import ./carton { Carton }
import ./editing
import ./editor { Editor }
import ./keys
import ./playback
import ./rules/rig { Bed, bed_name, max_interval, max_tilt, min_interval }
import ./selection
import ./shelf { ShelfButtons }
import ./slider { Slider }
import ./steps
import ./workshop

pub view Controls() {
  <aside aria-label={if editing.is_on { "Your canyon" } else { "Your rig" }}>
    <p class="order">"“{workshop.level.order}”"</p>
    <Carton/>
    <SendButton/>
    if workshop.level.is_made() {
      <button on.click={editing.toggle()}>
        <Icon name={if editing.is_on { icons.check } else { icons.pickaxe }}/>
        if editing.is_on { "Done editing" } else { "Edit the canyon" }
      </button>
    }
    if editing.is_on {
      <Editor/>
    } else {
      <Beds/>
      <IntervalSlider/>
    }
    if workshop.level.farmer() is some(farmer) {
      <details key={workshop.level.id}>
        <summary>"Ask the farmer"</summary>
        <p>{farmer.hint}</p>
        <button class="small" on.click={building.replace_with(farmer.solution)}>
          "Show me a rig that works"
        </button>
      </details>
    }
    <ShelfButtons/>
  </aside>
}

view SendButton() {
  live is_building = playback.shown is none

  <button
    class="send"
    class.primary={@is_building}
    on.click={if @is_building { playback.send() } else { playback.close() }}
  >
    <Icon name={if @is_building { icons.egg } else { icons.wrench }}/>
    if @is_building { "Send the dozen" } else { "Back to building" }
  </button>
}

view Beds() {
  <div class="beds" tabindex="-1">
    <header>
      <h2>"Trampolines"</h2>
      <button
        class="small"
        aria-label="Add a trampoline"
        disabled={building.spare_beds == 0}
        on.click={building.mount_anywhere()}
      >
        <Icon name={icons.plus}/>"Add"
      </button>
    </header>
    for index, bed in workshop.built.beds key index { <BedRow index={index} bed={bed}/> }
    <p class="spares muted">
      "In the shed: {building.spare_beds.with_noun("trampoline")}"
      if workshop.level.canyon.max_ropes > 0 { " and {building.spare_ropes.with_noun("rope")}" }
    </p>
  </div>
}

view BedRow(index: Int, bed: Bed) {
  live name = bed_name(index)

  <div class="bed">
    <button
      class="plain name"
      aria-label="Select {@name}"
      aria-pressed={selection.bed == index}
      on.click={selection.choose(:bed(index))}
      on.keydown={keys.press_on_bed(event, index)}
    >
      {@name}
    </button>
    <Slider
      class="slider"
      aria-label="Tilt of {@name}"
      min={-max_tilt}
      max={max_tilt}
      at={Int(bed.tilt)}
      on.slide={building.tilt(index, value)}
      on.finish={steps.commit()}
      on.cancel={steps.discard()}
    />
    <span class="tilt number">"{bed.tilt}°"</span>
    if workshop.level.canyon.max_ropes > 0 { <RopeChoice index={index} partner={bed.partner}/> }
    <button class="ghost icon small" aria-label="Remove {@name}" on.click={building.remove(index)}>
      <Icon name={icons.x}/>
    </button>
  </div>
}

view RopeChoice(index: Int, partner: Int?) {
  <select
    aria-label="Rope of {bed_name(index)}"
    value={partner.map(other => "{other}") else "none"}
    on.change={building.tie(index, value.to_int())}
  >
    <option value="none">"No rope"</option>
    for other in 0..workshop.built.beds.size {
      if other == index { continue }
      <option value="{other}" disabled={not building.can_tie(index, other)}>
        "To {bed_name(other)}"
      </option>
    }
  </select>
}

view IntervalSlider() {
  <div>
    <header>
      <h2>"Time between eggs"</h2>
      <span class="interval number">"{(F64(workshop.built.interval) / 100.0).to_fixed(2)} s"</span>
    </header>
    <Slider
      class="slider"
      aria-label="Time between eggs"
      min={min_interval}
      max={max_interval}
      step="5"
      at={Int(workshop.built.interval)}
      on.slide={building.set_interval(value)}
      on.finish={steps.commit()}
      on.cancel={steps.discard()}
    />
  </div>
}
