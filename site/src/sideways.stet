// Whether the page is laid out for a sideways phone. It's style.css that decides.
import browser

pub var is_on = false

task follow_window {
  loop {
    style = window.get_computed_style(document.document_element)
    @is_on = style.get_property_value("--is-sideways").trim() == "true"
    await Window.wait_for(["resize"])
  }
}
