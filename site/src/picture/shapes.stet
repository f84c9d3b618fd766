// A few shapes that the rest of the picture is made of.
import browser
import math { tau }
import ./camera { Pixel }

pub type Pen = CanvasRenderingContext2D

pub fn trace_polygon(pen: Pen, corners: [Pixel]) {
  for i, corner in corners {
    if i == 0 { pen.move_to(corner.x, corner.y) } else { pen.line_to(corner.x, corner.y) }
  }

  pen.close_path()
}

pub fn fill_polygon(pen: Pen, corners: [Pixel], color: Str) {
  pen.fill_style = color
  pen.begin_path()
  trace_polygon(pen, corners)
  pen.fill()
}

pub fn fill_circle(pen: Pen, middle: Pixel, radius: F64, color: Str) {
  pen.fill_style = color
  pen.begin_path()
  pen.arc(middle.x, middle.y, max(radius, 0.0), 0, tau)
  pen.fill()
}

pub fn stroke_line(pen: Pen, points: [Pixel], width: F64, color: Str) {
  pen.begin_path()
  for point in points { pen.line_to(point.x, point.y) }
  stroke(pen, width, color)
}

pub fn stroke_polygon(pen: Pen, corners: [Pixel], width: F64, color: Str) {
  pen.begin_path()
  trace_polygon(pen, corners)
  stroke(pen, width, color)
}

fn stroke(pen: Pen, width: F64, color: Str) {
  pen.stroke_style = color
  pen.line_width = width
  pen.line_cap = :round
  pen.line_join = :round
  pen.stroke()
}

// Whether a face whose corners run counterclockwise from outside is turned toward the viewer.
pub fn faces_viewer(a: Pixel, b: Pixel, c: Pixel) -> Bool { (b - a).cross(c - a) < 0.0 }

// Wipes the canvas, and gives it as many pixels as the screen has for it, up to two for each of
// CSS's.
pub fn start_afresh(pen: Pen, width: F64, height: F64) {
  density = min(window.device_pixel_ratio, 2.0)
  (columns, rows) = ((width * density).to_int_clamped(1), (height * density).to_int_clamped(1))
  if pen.canvas.width != columns or pen.canvas.height != rows {
    pen.canvas.width = columns
    pen.canvas.height = rows
  }

  pen.set_transform(density, 0, 0, density, 0, 0)
  pen.clear_rect(0, 0, width, height)
}
