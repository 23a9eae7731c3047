// Words on rounded labels. They're all placed together, so that none hides another.
import browser
import ./lettering { Lettering }
import ./point { Point }
import ./shapes { Pen, cream, fill, ink, line }

// Its letters are `usual_size` times the `zoom` that it's drawn at. If it has to move, a line joins
// it to any place that it's `about`.
pub data Tag { text: Text, near: Point, color: Text, usual_size: F64 = 30.0, about: Point? = none }

// A rectangle of the picture. `reach` is from its center to a corner.
pub data Patch { center: Point, reach: Point }

fn Patch.overlaps(self, other: Patch) -> Bool {
  (gap, both) = (@center - other.center, @reach + other.reach)
  gap.x.abs() < both.x and gap.y.abs() < both.y
}

pub fn Patch.overlaps_any(self, others: [Patch]) -> Bool {
  others.any(other => other.overlaps(self))
}

pub fn Patch.is_in_picture(self) -> Bool {
  @reach.x <= @center.x <= point.width - @reach.x
    and @reach.y <= @center.y <= point.height - @reach.y
}

// The nearest patch that's inside the picture and clear of the others, straight up or down.
fn Patch.moved_clear_of(self, others: [Patch]) -> Patch {
  x = @center.x.clamp(@reach.x, point.width - @reach.x)
  (top, bottom) = (@reach.y, point.height - @reach.y)
  choices = List.filled_by(270, step => {
    shift = F64((step + 1) / 2) * if step % 2 == 0 { 10.0 } else { -10.0 }
    y = (@center.y.clamp(top, bottom) + shift).clamp(top, bottom)
    Patch { center: Point(x, y), reach: @reach }
  })

  // If a whole column of the picture is taken, hiding something is better than saying nothing.
  choices.first_where(choice => not choice.overlaps_any(others)) else choices[0]
}

// The middle of its top or its bottom, whichever is nearer.
fn Patch.side_toward(self, place: Point) -> Point {
  @center + Point(0.0, if place.y < @center.y { -@reach.y } else { @reach.y })
}

// The patch that it takes up if it doesn't have to move.
pub fn Tag.wanted(self, pen: Pen, zoom: F64) -> Patch {
  size = @usual_size * zoom
  reach = Point(lettering.width_of(pen, @text, size) / 2.0 + size * 0.55, size * 0.8)
  Patch { center: @near, reach }
}

// The earlier tags have first choice, and none goes over a patch that's to be kept `clear`.
pub fn place(pen: Pen, tags: [Tag], zoom: F64, clear: [Patch] = []) -> List<Patch> {
  var taken: List<Patch> = clear
  for tag in tags { taken.push(tag.wanted(pen, zoom).moved_clear_of(taken)) }
  taken[clear.size..]
}

pub fn draw(pen: Pen, tags: [Tag], zoom: F64, clear: [Patch] = []) {
  patches = place(pen, tags, zoom, clear: clear)
  for index, tag in tags {
    Patch { center, reach } = patches[index]
    corner = center - reach
    pen.begin_path()
    pen.round_rect(corner.x, corner.y, reach.x * 2.0, reach.y * 2.0, reach.y)
    fill(pen, tag.color)
  }

  // A line may have to cross other tags, so it goes over them, and under their words.
  for index, tag in tags {
    if tag.about is some(subject) and patches[index].center != tag.near {
      line(pen, [patches[index].side_toward(subject), subject], ink, tag.usual_size * zoom * 0.15)
    }
  }

  for index, tag in tags {
    Lettering.write(pen, tag.text, patches[index].center, tag.usual_size * zoom, cream)
  }
}
