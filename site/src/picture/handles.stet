// What's drawn over a canyon while it's being edited.
import browser
import ../rules/canyon { nest_height }
import ../rules/design { Design }
import ../rules/part { Part }
import ./lettering { Lettering }
import ./point { Point }
import ./rigging { handle_color }
import ./shapes { Pen, crack_color, cream, fill, ink, ring, stroke }
import ./tags { Tag }

const handle_reach = 20.0

// Why a part can't be dropped where the pointer is.
pub data Refusal { at: Point, reason: Text }
pub data Editing { design: Design, selected: Part?, refusal: Refusal? }

pub fn handle_of(held: Part, plan: Design) -> Point {
  (x, y) = held.place(plan)
  match held {
    :nest(_) => Point.from_cm(x, y + nest_height / 2)
    // The last corner is at the picture's very edge.
    else => Point(min(F64(x), point.width - handle_reach), Point.from_cm(x, y).y)
  }
}

pub fn draw(pen: Pen, editing: Editing, zoom: F64) {
  for each_part in part.handles(editing.design) {
    at = handle_of(each_part, editing.design)
    is_selected = editing.selected == each_part
    pen.begin_path()
    pen.round_rect(
      at.x - handle_reach,
      at.y - handle_reach,
      handle_reach * 2.0,
      handle_reach * 2.0,
      8.0,
    )
    fill(pen, if is_selected { "#f3c65f" } else { cream })
    stroke(pen, handle_color, 5.0)
    if is_selected { ring(pen, at, 50.0, handle_color, 9.0) }
    if each_part is :corner(index) { Lettering.write(pen, "{index + 1}", at, 24.0, ink) }
  }

  Refusal { at, reason } = editing.refusal else return
  ring(pen, at, 30.0, crack_color, 9.0)
  label = Tag { text: reason, near: at - Point(0.0, 150.0), color: crack_color, usual_size: 27.0 }
  tags.draw(pen, [label], zoom)
}
