// The little solids that stand on the ground: cones, balls and huts.
import browser
import math { tau }
import vectors { vec2 }
import ../rules/sphere { Point }
import ./camera { Pixel, Projection }
import ./colors { Color }
import ./shapes { Pen, faces_viewer, fill_circle, fill_polygon }

// A tile's radius, in planet radii.
const tile_radius = 0.14

// Things lean up the screen by this much, or those in the middle would show only their tops.
const lean = 0.75

// A place on the ground, and how far a step of one unit east, north or up moves on the canvas.
pub data Spot { foot: Pixel, east: Pixel, north: Pixel, up: Pixel, unit: F64 }

// At first the unit is a tile's radius.
pub fn spot_at(projection: Projection, point: Point, height: F64) -> Spot {
  east = sphere.north_pole.cross(point).normalize_or_zero()
  unit = projection.radius * tile_radius
  step = vec2(0.0, -lean * unit * max(projection.nearness(point), 0.0))
  Spot {
    foot: projection.pixel(point * height),
    east: projection.pixel(east * tile_radius) - projection.middle,
    north: projection.pixel(point.cross(east) * tile_radius) - projection.middle,
    up: projection.pixel(point * tile_radius) - projection.middle + step,
    unit,
  }
}

pub fn Spot.at(self, east: F64, north: F64, up: F64) -> Pixel {
  @foot + @east * east + @north * north + @up * up
}

// The point at an angle round this spot, so far from it and so high.
pub fn Spot.round(self, angle: F64, distance: F64, up: F64 = 0.0) -> Pixel {
  @at(angle.cos() * distance, angle.sin() * distance, up)
}

pub fn Spot.moved_to(self, foot: Pixel) -> Spot { Spot { ..self, foot } }

pub fn Spot.raised(self, up: F64) -> Spot { @moved_to(@at(0.0, 0.0, up)) }

pub fn Spot.scaled(self, size: F64) -> Spot {
  Spot { foot: @foot, east: @east * size, north: @north * size, up: @up * size, unit: @unit * size }
}

pub data Cone { radius: F64, height: F64, sides: Int = 4, twist: F64 = 0.5 }

pub fn draw_cone(pen: Pen, spot: Spot, cone: Cone, color: Color) {
  apex = spot.at(0.0, 0.0, cone.height)
  for side in 0..cone.sides {
    (a, b) = edge(spot, cone, side)
    if faces_viewer(a, b, apex) { fill_polygon(pen, [a, b, apex], lit(color, a, b).css()) }
  }
}

// The walls of a prism that has the same base and height as the cone.
pub fn draw_walls(pen: Pen, spot: Spot, cone: Cone, color: Color) {
  rise = spot.up * cone.height
  for side in 0..cone.sides {
    (a, b) = edge(spot, cone, side)
    if faces_viewer(a, b, b + rise) {
      fill_polygon(pen, [a, b, b + rise, a + rise], lit(color, a, b).css())
    }
  }
}

pub fn draw_ball(pen: Pen, middle: Pixel, radius: F64, color: Color) {
  fill_circle(pen, middle, radius, (color * 0.8).css())
  fill_circle(pen, middle - radius * 0.16, radius * 0.76, (color * 1.06).css())
}

fn edge(spot: Spot, cone: Cone, side: Int) -> (Pixel, Pixel) {
  step = tau / F64(cone.sides)
  start = cone.twist + step * F64(side)
  (spot.round(start, cone.radius), spot.round(start + step, cone.radius))
}

// The sun is always to the viewer's left, so a face is lit by the way that its bottom edge runs.
fn lit(color: Color, from: Pixel, to: Pixel) -> Color {
  color * (0.9 + 0.2 * (to - from).normalize_or_zero().y)
}
