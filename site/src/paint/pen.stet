// The few kinds of stroke that all the pictures are made of.
import browser
import math { tau }
import ../scene/point { Point }

pub type Pen = CanvasRenderingContext2D

pub const ink = "#4a3328"

pub fn oval(pen: Pen, center: Point, across: F64, down: F64, color: Str) {
  pen.fill_style = color
  pen.begin_path()
  pen.ellipse(center.x, center.y, across, down, 0, 0, tau)
  pen.fill()
}

pub fn dot(pen: Pen, center: Point, radius: F64, color: Str) {
  oval(pen, center, radius, radius, color)
}

// A rectangle whose corners are rounded to this radius.
pub fn slab(pen: Pen, x: F64, y: F64, width: F64, height: F64, radius: F64, color: Str) {
  pen.fill_style = color
  pen.begin_path()
  pen.round_rect(x, y, width, height, radius)
  pen.fill()
}

pub fn line(pen: Pen, from: Point, to: Point, width: F64, color: Str) {
  curve(pen, from, from, to, width, color)
}

pub fn curve(pen: Pen, from: Point, bend: Point, to: Point, width: F64, color: Str) {
  set_stroke(pen, width, color)
  pen.begin_path()
  pen.move_to(from.x, from.y)
  pen.quadratic_curve_to(bend.x, bend.y, to.x, to.y)
  pen.stroke()
}

// These three take a path in SVG's notation.
pub fn shape(pen: Pen, path: Str, color: Str) {
  pen.fill_style = color
  pen.fill(Path2D(path))
}

pub fn outline(pen: Pen, path: Str, width: F64, color: Str) {
  set_stroke(pen, width, color)
  pen.stroke(Path2D(path))
}

pub fn inked(pen: Pen, path: Str, color: Str) {
  outline(pen, path, 3.2, ink)
  shape(pen, path, color)
}

fn set_stroke(pen: Pen, width: F64, color: Str) {
  pen.stroke_style = color
  pen.line_width = width
  pen.line_cap = :round
  pen.line_join = :round
}

// Draws with the origin at `place`. A negative `across` mirrors the drawing.
pub fn placed(pen: Pen, place: Point, across: F64, down: F64, draw: fn()) {
  pen.save()
  pen.translate(place.x, place.y)
  pen.scale(across, down)
  draw()
  pen.restore()
}
