// A slider that a finger can scroll from. The browser moves a slider as a finger lands, before it
// knows what the finger is for, so that move waits until the finger goes across or lifts.
import browser
import ./gestures

// A touch that's `dropped` has been canceled, or is a second finger. It may still move the slider.
type Phase = resting(asked: Int?) | sliding | dropped
data Touch { pointer: Int, from: (F64, F64), phase: Phase }

// The slider that a finger is working. It may have left the page since.
var held: HTMLElement? = none

pub fn is_held() -> Bool { @held?.is_connected == true }

// Each new value comes by `slide`, and then `settle` makes them one step. A finger's values come
// after a `grab`, and may end with `cancel` instead.
pub view Slider(at: Int, on.grab, on.slide: Int, on.settle, on.cancel, ...input) {
  var touch: Touch? = none

  fn enter(phase: Phase) {
    if edit @touch is some(current) { current.phase = phase }
  }

  fn press(field: HTMLElement, event: browser.PointerEvent) {
    if @touch is some(current) and current.phase is not :dropped { return }
    @touch = none
    if event.pointer_type == "mouse" { return }
    is_second = is_held() or gestures.is_dragging
    if not is_second { @held = field }
    phase: Phase = if is_second { :dropped } else { :resting(none) }
    @touch = Touch { pointer: event.pointer_id, from: (event.client_x, event.client_y), phase }
  }

  fn phase_of(event: browser.PointerEvent) -> Phase? {
    if @touch?.pointer == event.pointer_id { @touch?.phase } else { none }
  }

  fn start_sliding(asked: Int?) {
    enter(:sliding)
    on.grab()
    if asked is some(number) { on.slide(number) }
  }

  fn move(event: browser.PointerEvent) {
    some(:resting(asked)) = phase_of(event) else return
    (x, y) = @touch?.from else return
    if gestures.goes_across(event.client_x - x, event.client_y - y) { start_sliding(asked) }
  }

  fn ask(number: Int) {
    match @touch?.phase {
      none | some(:sliding) => on.slide(number)
      some(:resting(_)) => enter(:resting(number))
      some(:dropped) => {}
    }
  }

  fn lift(event: browser.PointerEvent) {
    if phase_of(event) is some(:resting(asked)) { start_sliding(asked) }
    if phase_of(event) is not some(:sliding) { return }
    (@touch, @held) = (none, none)
    on.settle()
  }

  fn drop(event: browser.PointerEvent) {
    phase = phase_of(event) else return
    if phase is not :dropped { @held = none }
    if phase is :sliding { on.cancel() }
    enter(:dropped)
  }

  fn forget() {
    if @touch?.phase is some(:dropped) { @touch = none }
  }

  // These aren't in the markup, where they would capture the pointer from the slider's own knob.
  fn watch(field: HTMLElement) {
    field.on_pointerdown(event => press(field, event))
    field.on_pointermove(event => move(event))
    field.on_pointerup(event => lift(event))
    field.on_pointercancel(event => drop(event))
    field.on_touchend(_ => forget())
    field.on_touchcancel(_ => forget())
    field.on_keydown(_ => forget())
  }

  <input
    type="range"
    value={at}
    on.mount={watch(element)}
    on.input={ask(value)}
    on.change={if not is_held() and not gestures.is_dragging { on.settle() }}
    ...
  />
}
