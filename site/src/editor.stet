// The panel's part for editing a made canyon. A field's change is made at Enter, or as it's left.
import browser
import icons { Icon }
import ./editing { alter }
import ./icon_button { IconButton }
import ./keys
import ./rules/canyon { Zone }
import ./rules/change { place_before }
import ./rules/delivery { dozen }
import ./rules/ground { Corner }
import ./rules/part { Part }
import ./selection
import ./workshop

pub view Editor() {
  <div class="editor">
    <label>
      "Name"
      <input value={workshop.design.name} on.change={alter(:rename(value))}/>
    </label>
    <Supplies/>
    <SpeckledEgg/>
    <BoxEdges/>
    <Nests/>
    <Corners/>
  </div>
}

view Supplies() {
  live beds = workshop.design.max_beds
  live ropes = workshop.design.max_ropes

  <div class="fields">
    <Number label="Limit, in g" number={workshop.design.limit} on.set={alter(:limit(value))}/>
    <Number label="Trampolines" number={@beds} on.set={alter(:shed(value, @ropes))}/>
    <Number label="Ropes" number={@ropes} on.set={alter(:shed(@beds, value))}/>
  </div>
}

view SpeckledEgg() {
  <label>
    "Speckled egg"
    <select
      value={workshop.design.speckled_egg.map(number => "{number}") else "none"}
      on.change={alter(:speckle(value.to_int()))}
    >
      <option value="none">"None"</option>
      for number in 1..=dozen { <option value="{number}">{number}</option> }
    </select>
  </label>
}

view BoxEdges() {
  Zone { left, right, bottom, top } = workshop.design.zone

  <h2>"The box, in cm"</h2>
  <div class="fields" role="group" aria-label="The box's edges">
    <Number label="Left" number={left} on.set={alter(:box(value, right, bottom, top))}/>
    <Number label="Right" number={right} on.set={alter(:box(left, value, bottom, top))}/>
    <Number label="Bottom" number={bottom} on.set={alter(:box(left, right, value, top))}/>
    <Number label="Top" number={top} on.set={alter(:box(left, right, bottom, value))}/>
  </div>
}

view Nests() {
  <div class="parts" tabindex="-1">
    <header>
      <h2>"Nests"</h2>
      <button class="small" aria-label="Add a nest" on.click={alter(:add_nest)}>
        <Icon name={icons.plus}/>"Add"
      </button>
    </header>
    <div class="part muted" aria-hidden="true"><i></i><i>"Across"</i><i>"Up"</i><i>"Wants"</i></div>
    for index, nest in workshop.design.nests key index {
      name = workshop.level.canyon.nest_name(index)
      <PartRow
        part={:nest(index)}
        name="the {name}"
        mark={name.cut(' ').0}
        place={(nest.x, nest.y)}
      >
        <input
          type="number"
          inputmode="numeric"
          aria-label="Eggs that the {name} wants"
          value={nest.wants}
          on.change={alter(:want(index, value))}
        />
      </PartRow>
    }
  </div>
}

fn corner_field(index: Int) -> HtmlName { "corner-{index}" }

view Corners() {
  fn add_before(index: Int) {
    if alter(:add_corner(index, place_before(workshop.design, index))) {
      Window.focus(corner_field(index))
    }
  }

  <div class="parts" tabindex="-1">
    <h2>"The ground's corners"</h2>
    <div class="part muted" aria-hidden="true"><i></i><i>"Across"</i><i>"Up"</i></div>
    for index, corner in workshop.design.corners key index {
      <PartRow part={:corner(index)} name="corner {index + 1}" mark="{index + 1}" place={corner}>
        <IconButton label="Add a corner before corner {index + 1}" on.click={add_before(index)}>
          <Icon name={icons.plus}/>
        </IconButton>
      </PartRow>
    }
  </div>
}

view PartRow(part: Part, name: Str, mark: Str, place: Corner, children: view()) {
  <div class="part" on.focusin={selection.choose(:part(part))}>
    <button
      class="plain mark"
      aria-label="Select {name}"
      aria-pressed={selection.part == part}
      on.click={selection.choose(:part(part))}
      on.keydown={keys.press_on_part(event, part)}
    >
      {mark}
    </button>
    <PlaceFields part={part} name={name} place={place}/>
    children()
    <IconButton label="Remove {name}" on.click={alter(part.removed() else return)}>
      <Icon name={icons.x}/>
    </IconButton>
  </div>
}

view PlaceFields(part: Part, name: Str, place: Corner) {
  // It stays while the focus is in these two fields, since the other number may make it allowed.
  var refused: Corner? = none
  var fields: HTMLElement? = none
  live shown = @refused else place

  fn put(to: Corner) {
    @refused = if alter(part.moved_to(workshop.design, to)) { none } else { to }
  }

  action forget_if_left() {
    restart if running

    await next_draw()
    if @fields?.matches(":focus-within") == false { @refused = none }
  }

  <div class="place" on.mount={@fields = element} on.focusout={forget_if_left()}>
    <input
      type="number"
      inputmode="numeric"
      id={if part is :corner(index) { some(corner_field(index)) } else { none }}
      aria-label="How far across {name} is"
      aria-invalid={@shown.0 != place.0}
      value={@shown.0}
      on.change={put((value, @shown.1))}
    />
    <input
      type="number"
      inputmode="numeric"
      aria-label="How far up {name} is"
      aria-invalid={@shown.1 != place.1}
      value={@shown.1}
      on.change={put((@shown.0, value))}
    />
  </div>
}

view Number(label: Str, number: Int, on.set: Int) {
  <label>
    {label}
    <input type="number" inputmode="numeric" value={number} on.change={on.set(value)}/>
  </label>
}
