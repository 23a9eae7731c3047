// A slider that a finger can scroll from. The browser moves a slider as a finger lands, before it
// knows what the finger is for, so that move waits until the finger goes across or lifts.
import browser
import ./pointers { SliderTouch }

// Each new value comes by `slide`, and then `finish` makes them one step. A finger's values come
// after a `grab`, and may end with `cancel` instead.
pub view Slider(at: Int, on.grab, on.slide: Int, on.finish, on.cancel, ...input) {
  var field: HTMLElement? = none

  fn own_touch() -> SliderTouch? { pointers.touch_on(try @field) }

  fn touch_of(event: browser.PointerEvent) -> SliderTouch? {
    touch = try own_touch()
    if touch.pointer == event.pointer_id { touch } else { none }
  }

  fn start_sliding(touch: SliderTouch, asked: Int?) {
    pointers.set_phase(touch.slider, :sliding)
    on.grab()
    if asked is some(number) { on.slide(number) }
  }

  fn move(event: browser.PointerEvent) {
    touch = touch_of(event) else return
    :resting(asked) = touch.phase else return
    (x, y) = touch.from
    if pointers.goes_across(event.client_x - x, event.client_y - y) { start_sliding(touch, asked) }
  }

  fn ask(number: Int) {
    touch = own_touch() else return on.slide(number)
    match touch.phase {
      :sliding => on.slide(number)
      :resting(_) => pointers.set_phase(touch.slider, :resting(number))
      :ignored => {}
    }
  }

  fn lift(event: browser.PointerEvent) {
    touch = touch_of(event) else return
    if touch.phase is :ignored { return }
    if touch.phase is :resting(asked) { start_sliding(touch, asked) }
    pointers.end_touch(touch.slider)
    on.finish()
  }

  fn cancel(event: browser.PointerEvent) {
    touch = touch_of(event) else return
    if touch.phase is :sliding { on.cancel() }
    pointers.set_phase(touch.slider, :ignored)
  }

  // An ignored finger may go on moving the slider until it leaves the screen, which can be long
  // after its pointer is canceled. A key ends the wait too, so that the keyboard always works.
  fn stop_ignoring() {
    if own_touch() is some(touch) and touch.phase is :ignored { pointers.end_touch(touch.slider) }
  }

  // These aren't in the markup, where they would capture the pointer from the slider's own knob.
  fn watch(slider: HTMLElement) {
    @field = slider
    slider.on_pointerdown(event => pointers.press_slider(slider, event))
    slider.on_pointermove(event => move(event))
    slider.on_pointerup(event => lift(event))
    slider.on_pointercancel(event => cancel(event))
    slider.on_touchend(_ => stop_ignoring())
    slider.on_touchcancel(_ => stop_ignoring())
    slider.on_keydown(_ => stop_ignoring())
  }

  <input
    type="range"
    value={at}
    on.mount={watch(element)}
    on.input={ask(value)}
    on.change={if not pointers.is_busy() { on.finish() }}
    ...
  />
}
