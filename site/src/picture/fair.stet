// The fair: a maypole that stands all year, and the lanterns and fireworks when the bands come.
import browser
import math { tau }
import vectors { vec2 }
import ../rules/calendar { Season }
import ../rules/globe { Tile }
import ./camera { Pixel, Projection }
import ./landscape { quirk }
import ./planet
import ./shapes { Pen, fill_circle, fill_polygon, stroke_line }

const bunting: List<Text> = ["#ff7ac8", "#ffd479", "#9be7ff", "#fff6f0", "#f2604f"]

// On a walk, the fair's season passes this many times slower than the others.
pub const lingering = 7.0

// The time by which the bands walk. They come to the fair at their usual pace, and then stay.
pub fn time_afoot(fair: Season?, time: F64) -> F64 {
  start = F64(fair else return time)
  if start <= time < start + 1.0 { start + min((time - start) * lingering, 1.0) } else { time }
}

// How far the dance has got going, from 0 to 1. It begins as they arrive, and ends with the season.
pub fn revelry(fair: Season?, time: F64) -> F64 {
  gone = (time - F64(fair else return 0.0)) * lingering
  (min(gone - 0.7, lingering - gone) * 2.0).clamp(0.0, 1.0)
}

// The pole stands straight up the screen, so that it's as tall in the south as in the north.
pub fn draw_maypole(pen: Pen, projection: Projection, tile: Tile) {
  if projection.nearness(globe.center(tile)) < 0.05 { return }
  unit = projection.radius * 0.13
  foot = projection.pixel(globe.center(tile))
  top = foot - vec2(0.0, unit * 2.1)
  stroke_line(pen, [foot, top], unit * 0.16, "#4a3328")
  stroke_line(pen, [foot, top], unit * 0.08, "#fff6f0")
  for i, peg in planet.outline(projection, tile, 1.0, -0.15) {
    stroke_line(pen, [top, peg], unit * 0.04, "#fff6f0")
    for flag in 1..=4 {
      at = top.mix(peg, F64(flag) / 4.6)
      corners = [vec2(-0.12, 0.0), vec2(0.12, 0.0), vec2(0.0, 0.28)]
      fill_polygon(pen, corners.map(it => at + it * unit), bunting[(i + flag) % bunting.size])
    }
  }

  fill_circle(pen, top, unit * 0.26, "#4a3328")
  fill_circle(pen, top, unit * 0.2, bunting[0])
}

// Dusk falls on all but the fair, so that its lanterns and fireworks stand out.
pub fn draw_revels(pen: Pen, projection: Projection, tile: Tile, strength: F64, seconds: F64) {
  if strength <= 0.0 or projection.nearness(globe.center(tile)) < 0.05 { return }
  at = projection.pixel(globe.center(tile))
  light = pen.create_radial_gradient(at.x, at.y, 0, at.x, at.y, projection.radius * 0.45)
  light.add_color_stop(0.35, "rgb(255 190 90 / {0.6 * strength})")
  light.add_color_stop(1, "rgb(16 14 56 / {0.62 * strength})")
  pen.fill_style = light
  pen.global_composite_operation = :source_atop
  pen.fill_rect(0, 0, pen.canvas.client_width, pen.canvas.client_height)
  pen.global_composite_operation = :source_over
  draw_maypole(pen, projection, tile)
  draw_fireworks(pen, at, projection.radius * 0.13, strength, seconds)
}

// Each rocket bursts again and again, out of step with the rest.
fn draw_fireworks(pen: Pen, ground: Pixel, unit: F64, strength: F64, seconds: F64) {
  for rocket, color in bunting {
    age = (seconds * 0.7 + F64(rocket) * 0.41 + 0.3).floor_mod(1.0)
    place = vec2((F64(rocket) - 2.0) * 1.8, -2.8 - 1.8 * quirk(rocket, 7) + 0.4 * age * age)
    pen.global_alpha = strength * min((1.0 - age) * 3.0, 1.0)
    draw_burst(pen, ground + place * unit, unit * 1.6 * age.sqrt(), color)
  }

  pen.global_alpha = 1.0
}

fn draw_burst(pen: Pen, middle: Pixel, radius: F64, color: Str) {
  for spark in 0..14 {
    angle = tau * F64(spark) / 14.0
    reach = vec2(angle.cos(), angle.sin()) * radius
    stroke_line(pen, [middle + reach * 0.4, middle + reach * 0.82], radius * 0.06, color)
    fill_circle(pen, middle + reach, radius * 0.05, color)
  }
}

test "the bands reach the fair early in its season, and their time never jumps" {
  expect [18.5, 19.0, 19.2, 19.99, 20.0, 20.5].map(time => time_afoot(19, time))
    == [18.5, 19.0, 20.0, 20.0, 20.0, 20.5]
  expect [18.5, 19.0, 19.5, 20.0, 23.0].map(time => revelry(19, time)) == [0.0, 0.0, 1.0, 0.0, 0.0]
  expect (time_afoot(none, 19.5), revelry(none, 19.5)) == (19.5, 0.0)
}
