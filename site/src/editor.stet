// The panel's part for editing a made canyon. A field's change is made at Enter, or as it's left.
import ./rules/canyon { Zone }
import ./workshop { alter }

pub view Editor() {
  <div class="editor">
    <label>
      "Name"
      <input value={workshop.design.name} on.change={alter(:rename(value))}/>
    </label>
    <Supplies/>
    <BoxEdges/>
  </div>
}

view Supplies() {
  live beds = workshop.design.max_beds
  live ropes = workshop.design.max_ropes

  <div class="fields">
    <Number label="Limit, in g" number={workshop.design.limit} on.set={alter(:limit(value))}/>
    <Number label="Trampolines" number={@beds} on.set={alter(:shed(value, @ropes))}/>
    <Number label="Ropes" number={@ropes} on.set={alter(:shed(@beds, value))}/>
  </div>
}

view BoxEdges() {
  Zone { left, right, bottom, top } = workshop.design.zone

  <h2>"The box, in cm"</h2>
  <div class="fields" role="group" aria-label="The box's edges">
    <Number label="Left" number={left} on.set={alter(:box(value, right, bottom, top))}/>
    <Number label="Right" number={right} on.set={alter(:box(left, value, bottom, top))}/>
    <Number label="Bottom" number={bottom} on.set={alter(:box(left, right, value, top))}/>
    <Number label="Top" number={top} on.set={alter(:box(left, right, bottom, value))}/>
  </div>
}

view Number(label: Str, number: Int, on.set: Int) {
  <label>
    {label}
    <input type="number" inputmode="numeric" value={number} on.change={on.set(value)}/>
  </label>
}
