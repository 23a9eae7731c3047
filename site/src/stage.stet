// The canvas, in two layers, so that the scenery is painted only when the level changes.
import browser
import ./building
import ./editing
import ./gestures
import ./keys
import ./layout
import ./picture/handles { Editing }
import ./picture/point
import ./picture/scene { Plan }
import ./picture/scenery
import ./picture/shapes { Pen }
import ./playback
import ./pointers
import ./rules/rig { Rig, bed_name }
import ./selection
import ./workshop

const pixels_across = 1920
const pixels_down = 1080

// A pen loses its scale when the browser resets its graphics, so it's set for each painting.
fn in_centimeters(pen: Pen?) -> Pen? {
  scale = F64(pixels_across) / point.width
  pen?.set_transform(scale, 0, 0, scale, 0, 0)
  pen
}

fn describe(built: Rig) -> Text {
  var words = "The canyon."
  for index, bed in built.beds {
    words.add(" {bed_name(index)} is {bed.x} cm across and {bed.y} cm up.")
  }

  words
}

// The next thing that's worth knowing how to do.
fn advice() -> Str {
  if editing.is_on { return "Drag the ground, its corners, a nest or the box." }
  if workshop.built.beds.size < 2 { return "Click in the pale box to mount a trampoline." }
  if building.spare_ropes > 0 and workshop.built.rope_count() == 0 {
    return "Drag from one lettered pulley to another to tie a rope."
  }

  "Drag a trampoline to move it, or an end to tilt it."
}

// A finger that's dragging something mustn't scroll the page too. Two fingers may still zoom it.
fn hold_page_still(picture: HTMLElement) {
  picture.on_touchmove(event => {
    is_dragging = pointers.is_dragging and event.touches.size == 1
    if is_dragging and event.cancelable { event.prevent_default() }
  })
}

pub view Stage() {
  var pen: Pen? = none
  var scenery_pen: Pen? = none

  // How often the browser has given a canvas back blank.
  var resets = 0
  live is_building = playback.shown is none
  live plan = Plan {
    delivery: playback.now,
    outcome: workshop.outcome,
    selected: selection.bed,
    rope_end: gestures.rope_end,
    editing: if editing.is_on {
      Editing { design: workshop.design, selected: selection.part, refusal: gestures.refusal }
    } else {
      none
    },
  }

  fn watch(stage: HTMLElement) {
    hold_page_still(stage)
    stage.on_contextrestored(_ => @resets += 1, capture: true)
  }

  task paint_scenery {
    restart on workshop.level, @scenery_pen is none, @resets

    if in_centimeters(@scenery_pen) is some(ready) { scenery.draw(ready, workshop.level) }
  }

  task paint {
    restart on @plan, @is_building, playback.followed, layout.label_zoom, @pen is none, @resets

    ready = in_centimeters(@pen) else return
    if @is_building {
      scene.draw_plan(ready, @plan, playback.followed, layout.label_zoom)
    } else {
      scene.draw_replay(ready, playback.now, playback.followed, layout.label_zoom)
    }
  }

  <div class="notes">
    if @is_building { <p class="advice">{advice()}</p> }
    <p class="limit">
      "Shells crack if slowed by over " <strong>"{workshop.level.canyon.limit} g"</strong>
    </p>
  </div>
  if workshop.level.canyon.speckled_egg is some(number) {
    <p class="speckled-limit">
      "Speckled egg {number} cracks at over "
      <strong>"{workshop.level.canyon.limit_for(number - 1)} g"</strong>
    </p>
  }
  <div class="stage" on.mount={watch(element)}>
    <canvas
      width={pixels_across}
      height={pixels_down}
      aria-hidden="true"
      on.mount={@scenery_pen = element.get_context("2d")}
    ></canvas>
    <canvas
      width={pixels_across}
      height={pixels_down}
      tabindex="0"
      role="img"
      aria-label={describe(workshop.built)}
      class.can-carry={gestures.cursor == :carry}
      class.can-pull={gestures.cursor == :pull}
      on.mount={@pen = element.get_context("2d")}
      on.keydown={keys.press_on_picture(event)}
      on.pointerdown={gestures.press(event)}
      on.pointermove={gestures.move(event)}
      on.pointerup={gestures.release(event)}
      on.pointercancel={gestures.cancel()}
    ></canvas>
  </div>
}
