// The stars, the air and the rings.
import browser
import math { pi, tau }
import ../rules/sky { Orbit, Sky, circle_point }
import ../rules/sphere { Point }
import ./camera { Projection }
import ./landscape { quirk }
import ./shapes { Pen, fill_circle }

const stripes_in_a_ring = 9

const stars: List<Point> = List.filled_by(520, star => {
  sphere.point_at((quirk(star, 1) * 2.0 - 1.0).asin().to_degrees(), quirk(star, 2) * 360.0)
})

table dust_of(orbit: Orbit) -> Str {
  :inner  => "255 232 176"
  :middle => "255 186 196"
  :outer  => "170 216 255"
}

pub type Half = near | far

// `spread` is the radius of the dome of stars, in pixels.
pub fn draw_stars(pen: Pen, projection: Projection, spread: F64) {
  dome = Projection { ..projection, radius: spread }
  for i, star in stars {
    if dome.nearness(star) > -0.3 { continue }
    glint = quirk(i, 3)
    fill_circle(
      pen,
      dome.pixel(star),
      0.5 + glint * glint,
      "rgb(225 232 255 / {0.25 + 0.55 * glint})",
    )
  }
}

pub fn draw_air(pen: Pen, projection: Projection) {
  (x, y, radius) = (projection.middle.x, projection.middle.y, projection.radius)
  glow = pen.create_radial_gradient(x, y, radius * 0.95, x - radius * 0.05, y, radius * 1.32)
  glow.add_color_stop(0, "rgb(140 200 255 / 0.6)")
  glow.add_color_stop(0.3, "rgb(100 140 255 / 0.18)")
  glow.add_color_stop(1, "rgb(90 110 255 / 0)")
  pen.fill_style = glow
  pen.fill_rect(x - radius * 1.4, y - radius * 1.4, radius * 2.8, radius * 2.8)
}

// Each ring is drawn in two halves, one on either side of the planet.
pub fn draw_rings(pen: Pen, projection: Projection, sky: Sky, sun: Point, half: Half) {
  for orbit, lean in sky.rings {
    (first, second) = (circle_point(F64(lean), 0.0), circle_point(F64(lean), pi / 2.0))
    nearest = projection.nearness(second).atan2(projection.nearness(first))
    start = nearest + (if half == :near { -pi / 2.0 } else { pi / 2.0 })

    // From here on, the pen draws in the ring's own plane, in planet radii.
    pen.save()
    (a, b) =
      (projection.pixel(first) - projection.middle, projection.pixel(second) - projection.middle)
    pen.transform(a.x, a.y, b.x, b.y, projection.middle.x, projection.middle.y)
    pen.line_cap = :butt
    for stripe in 0..stripes_in_a_ring {
      draw_stripe(pen, orbit, stripe, start, (sun.dot(first), sun.dot(second)))
    }

    pen.restore()
  }
}

// `sun` is the way to the sun, flattened into the ring's plane.
fn draw_stripe(pen: Pen, orbit: Orbit, stripe: Int, start: F64, sun: (F64, F64)) {
  width = (orbit.far_edge - orbit.near_edge) / F64(stripes_in_a_ring)
  radius = orbit.near_edge + width * (F64(stripe) + 0.5)
  density = 0.3 + 0.36 * quirk(stripe, Int(orbit) + 5)
  lit = "rgb({dust_of(orbit)} / {density})"

  // The planet's shadow covers this share of the stripe, on each side of midnight.
  cosine = (radius * radius - 1.0).sqrt() / (radius * sun.0.hypot(sun.1))
  shadow = min(cosine, 1.0).acos() / tau
  dark = if shadow > 0.0 { "rgb(70 74 130 / {density * 0.7})" } else { copy lit }
  dust = pen.create_conic_gradient((-sun.1).atan2(-sun.0), 0, 0)
  dust.add_color_stop(shadow, dark)
  dust.add_color_stop(shadow + 0.006, lit)
  dust.add_color_stop(0.994 - shadow, lit)
  dust.add_color_stop(1.0 - shadow, dark)
  pen.stroke_style = dust
  pen.line_width = width * 0.96
  pen.begin_path()
  pen.arc(0, 0, radius, start, start + pi)
  pen.stroke()
}
