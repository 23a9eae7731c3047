// What the page's code needs to know about the window's size and shape.
import browser

// Whether the page is laid out for a sideways phone. It's style.css that decides.
pub var is_sideways = false
var window_width = Window.size().0

// The picture is small on a phone, so its labels are enlarged by this much.
pub live label_zoom = if @window_width < 640 or @is_sideways { 1.8 } else { 1.0 }

task follow_window {
  loop {
    style = window.get_computed_style(document.document_element)
    @is_sideways = style.get_property_value("--is-sideways").trim() == "true"
    @window_width = Window.size().0
    await Window.wait_for(["resize"])
  }
}
