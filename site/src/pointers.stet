// What the mouse and each finger are doing, and so which of them are ignored. gestures.stet and
// slider.stet hear their events, and keep their state here.
import browser
import ./picture/handles { Refusal }
import ./picture/point { Point }
import ./rules/design { Design }
import ./rules/part { Part }

// `offset` keeps a bed from jumping to the pointer when it's picked up off center.
pub type Grip = carrying(offset: Point) | tilting | tying
pub data BedDrag { bed: Int, grip: Grip, at: Point }

// Dragging the stretch of ground that leads to a corner adds a new corner there.
pub type Hold = part(Part) | ground_before(corner: Int)

// The whole drag is one change to `plan`, the design that it began with.
pub data CanyonDrag {
  hold: Hold,
  plan: Design,
  from: Point,
  has_moved: Bool = false,
  refusal: Refusal? = none,
}

// The picture follows one pointer at a time. On a sideways phone, a finger that lands on nothing
// may be about to scroll, so its press is put off until it goes across or lifts.
pub type OnPicture =
  | nothing
  | put_off(press: PointerEvent)
  | on_bed(pointer: Int, drag: BedDrag)
  | on_canyon(pointer: Int, drag: CanyonDrag)

// A finger rests on a slider until it goes across or lifts, and `asked` is the value that waits for
// that. One that's `ignored` came second, or has been canceled.
pub type Phase = resting(asked: Int?) | sliding | ignored
pub data SliderTouch { slider: HTMLElement, pointer: Int, from: (F64, F64), phase: Phase }

pub var on_picture = OnPicture.nothing

// There's at most one for each slider. A slider may have left the page since it was touched.
var on_sliders: List<SliderTouch> = []

pub live is_dragging = @on_picture is :on_bed(_, _) | :on_canyon(_, _)

// Whether a pointer is dragging in the picture, or a finger has hold of a slider. A finger that
// lands meanwhile is ignored, since it would save a change that may yet be canceled.
pub fn is_busy() -> Bool {
  @is_dragging
    or @on_sliders.any(touch => touch.phase is not :ignored and touch.slider.is_connected)
}

pub fn can_press_picture() -> Bool { @on_picture is :nothing and not is_busy() }
pub fn set_on_picture(take next: OnPicture) { @on_picture = next }

// Whether a finger that has moved by this many pixels is dragging, and isn't about to scroll.
pub fn goes_across(across: F64, down: F64) -> Bool { across.abs() > max(down.abs(), 8.0) }

pub fn touch_on(slider: HTMLElement) -> SliderTouch? {
  @on_sliders.first_where(touch => touch.slider == slider)
}

// A slider follows the first finger to land on it. A mouse can't scroll by dragging, so it needs no
// following.
pub fn press_slider(slider: HTMLElement, event: browser.PointerEvent) {
  if touch_on(slider) is some(first) and first.phase is not :ignored { return }
  end_touch(slider)
  if event.pointer_type == "mouse" { return }
  phase: Phase = if is_busy() { :ignored } else { :resting(none) }
  from = (event.client_x, event.client_y)
  @on_sliders.push(SliderTouch { slider, pointer: event.pointer_id, from, phase })
}

pub fn set_phase(slider: HTMLElement, phase: Phase) {
  for edit touch in @on_sliders {
    if touch.slider == slider { touch.phase = phase }
  }
}

pub fn end_touch(slider: HTMLElement) {
  @on_sliders.retain(touch => touch.slider != slider and touch.slider.is_connected)
}
