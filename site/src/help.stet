// How to play.
import widgets/dialog { Dialog }
import widgets/shortcuts
import ./keys

pub view Help(on.close) {
  <Dialog aria-label="How to play" on.close={on.close()}>
    <div class="stack">
      <h2 tabindex="-1" autofocus>"How to play"</h2>
      <p>
        "Bounce twelve eggs from the henhouse into the straw. Click in the pale box to mount a "
        "trampoline, drag it to move it, and drag an end to tilt it. Dotted lines show the first "
        "few courses that eggs will take. Click an egg in the carton to see its own."
      </p>
      <p>
        "Drag from one lettered pulley to another to tie a pair. A landing on either makes the other "
        <b>"tight"</b>
        " for 0.6 s, and then " <b>"slack"</b> " for 0.6 s. A tight bed stops an egg sharply, and "
        "throws it high with the energy that came down the rope, which leaves it slack at once. A "
        "slack bed is soft, and gives a low bounce. The time between eggs decides who meets which."
      </p>
      <p>
        "A shell cracks when a landing slows it by more than the limit in the corner. Rock has "
        "almost no give, and nor has the lid of a full nest. A speckled egg's shell takes only "
        "half as much, so time it to get the gentle ride."
      </p>
      <p>
        "“Make a canyon” copies the open one, for you to edit. Drag its corners, its nests and its "
        "box, or drag the ground between two corners to add another. Deliver all twelve there, and "
        "you can copy a link for a friend."
      </p>
      <details>
        <summary>"Keys"</summary>
        <shortcuts.Sheet commands={keys.page_commands}/>
        <p><b>"After picking a trampoline, or its letter"</b></p>
        <shortcuts.Sheet commands={keys.bed_commands}/>
        <p><b>"After picking a part of a canyon that you're editing"</b></p>
        <shortcuts.Sheet commands={keys.part_commands}/>
      </details>
      <button class="primary" on.click={on.close()}>"Got it"</button>
    </div>
  </Dialog>
}
