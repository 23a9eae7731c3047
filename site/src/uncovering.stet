// On an upright phone, a control can be scrolled behind the picture and keep the focus. Using it
// scrolls it back out.
import browser

pub fn watch(main: HTMLElement) {
  main.on_click(event => uncover(event))
  main.on_input(event => uncover(event))
  main.on_keydown(event => uncover(event))
}

action uncover(event: Event) {
  restart if running

  control =
    event.target?.as<Element>()?.closest(".level :is(button, summary, input, select)") else return

  // Using the control may move it, as when the verdict above it goes.
  await next_draw()

  // On a button, a key that isn't a shortcut may be scrolling the page.
  is_plain_key = event.type == "keydown" and not event.default_prevented
  if is_plain_key and control.matches("button, summary") { return }
  picture = document.query_selector(".stage") else return
  (box, frame) = (control.get_bounding_client_rect(), picture.get_bounding_client_rect())
  if box.top < frame.bottom and box.left < frame.right { control.scroll_into_view(block: :nearest) }
}
