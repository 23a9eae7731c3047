// The strokes that everything in the picture is made of.
import browser
import math { tau }
import ./point { Point }

pub type Pen = CanvasRenderingContext2D

pub const ink = "#3a2418"
pub const cream = "#fffaf0"
pub const crack_color = "#c81e1e"
pub const wood = "#8a5a36"

// Draws with the origin moved to a point, and turned clockwise by an angle in radians.
pub fn placed(pen: Pen, origin: Point, angle: F64, draw: fn()) {
  pen.save()
  pen.translate(origin.x, origin.y)
  pen.rotate(angle)
  draw()
  pen.restore()
}

pub fn follow(pen: Pen, points: [Point]) {
  pen.begin_path()
  for next in points { pen.line_to(next.x, next.y) }
}

pub fn fill(pen: Pen, color: Str) {
  pen.fill_style = color
  pen.fill()
}

pub fn stroke(pen: Pen, color: Str, thickness: F64) {
  pen.stroke_style = color
  pen.line_width = thickness
  pen.line_cap = :round
  pen.line_join = :round
  pen.stroke()
}

pub fn line(pen: Pen, points: [Point], color: Str, thickness: F64) {
  follow(pen, points)
  stroke(pen, color, thickness)
}

pub fn disc(pen: Pen, center: Point, radius: F64, color: Str) {
  pen.begin_path()
  pen.arc(center.x, center.y, radius, 0, tau)
  fill(pen, color)
}

pub fn ring(pen: Pen, center: Point, radius: F64, color: Str, thickness: F64) {
  pen.begin_path()
  pen.arc(center.x, center.y, radius, 0, tau)
  stroke(pen, color, thickness)
}

// Fills an outline that's written as an SVG path.
pub fn shape(pen: Pen, color: Str, path: Str) {
  pen.fill_style = color
  pen.fill(Path2D(path))
}
