// The nomads, their goats and their camp.
import browser
import math { tau }
import vectors { vec2 }
import ../rules/bands { Band }
import ../rules/globe { Tile }
import ../rules/sphere { Point }
import ./camera { Pixel, Projection }
import ./colors { hex }
import ./livery { Livery, livery_of }
import ./models { Cone, draw_cone }
import ./planet
import ./shapes { Pen, fill_circle, fill_polygon, stroke_line, stroke_polygon }
import ./waymarks

pub fn draw_camp(pen: Pen, projection: Projection, band: Band, camp: Tile, seconds: F64) {
  if projection.nearness(globe.center(camp)) < 0.02 { return }
  livery = livery_of(band)
  edge = planet.outline(projection, camp, 1.003, 0.1)
  stroke_polygon(pen, edge, projection.radius * 0.01, livery.color)
  spot = models.spot_at(projection, globe.center(camp), 1.0)
  tent = Cone { radius: 0.46, height: 0.85, sides: livery.tent_sides }
  draw_cone(pen, spot, tent, hex(0xfff3dc))
  draw_cone(pen, spot.raised(0.47).scaled(0.45), tent, livery.tent_top)
  stroke_line(pen, [spot.at(0.0, 0.0, 0.8), spot.at(0.0, 0.0, 1.35)], spot.unit * 0.05, "#4a3328")
  flutter = 0.05 * (seconds * 4.0).sin()
  tips = livery.flag.map(((out, up)) => spot.at(out, 0.0, up + flutter))
  fill_polygon(pen, [spot.at(0.0, 0.0, 1.0), spot.at(0.0, 0.0, 1.35)] + tips, livery.color)
}

// Those behind the leader set off a little later in the season.
data Walker { delay: F64, place: Pixel, cloak: Text? }

const walkers: List<Walker> = [
  Walker { delay: 0.3, place: vec2(-0.1, -0.3), cloak: none },
  Walker { delay: 0.18, place: vec2(0.36, -0.2), cloak: "#8f6be0" },
  Walker { delay: 0.36, place: vec2(-0.48, -0.02), cloak: "#2f7fd1" },
  Walker { delay: 0.0, place: vec2(0.1, 0.1), cloak: "#e2533f" },
  Walker { delay: 0.1, place: vec2(0.5, 0.28), cloak: none },
  Walker { delay: 0.24, place: vec2(-0.22, 0.38), cloak: none },
]

// The share of a season that a step takes. The rest is spent on the new tile.
const time_on_the_road = 0.62

// Where the nomads are, at a time that's counted in seasons from the new year.
pub fn position(stops: [Tile], time: F64) -> Point {
  season = max(time, 0.0).floor()
  waymarks.point_along(stops, season + ((time - season) / time_on_the_road).clamp(0.0, 1.0))
}

// A band whose trail has ended stands still there. As `revelry` goes from 0 to 1, the walkers leave
// their places for a ring that turns with `seconds`, in which the two bands alternate.
pub fn draw_band(
  pen: Pen,
  projection: Projection,
  band: Band,
  stops: [Tile],
  time: F64,
  revelry: F64,
  seconds: F64,
) {
  unit = projection.radius * 0.13
  for i, walker in walkers {
    point = position(stops, time - walker.delay)
    if projection.nearness(point) < 0.05 { continue }
    bounce = ((min(time, F64(stops.size - 1)) + walker.delay) * 3.0 * tau).sin().abs() * 0.06
    angle = tau * F64(2 * i + Int(band) * 7) / F64(2 * walkers.size) + seconds * 1.2
    in_ring = vec2(angle.cos() * 1.5, angle.sin() * 1.1 + 0.25 - (angle * 6.0).sin().abs() * 0.16)
    foot = projection.pixel(point) + (walker.place - vec2(0.0, bounce)).mix(in_ring, revelry) * unit
    if walker.cloak is some(color) {
      draw_person(pen, foot, unit, livery_of(band), color)
    } else {
      draw_goat(pen, foot, unit)
    }
  }
}

fn draw_person(pen: Pen, foot: Pixel, unit: F64, livery: Livery, color: Str) {
  (cloak, edge) = if livery.cloak == :bright { (color, "white") } else { (livery.color[..], color) }
  body = [vec2(-0.16, 0.0), vec2(0.16, 0.0), vec2(0.05, -0.44), vec2(-0.05, -0.44)]
  stroke_polygon(pen, body.map(corner => foot + corner * unit), unit * 0.07, edge)
  fill_polygon(pen, body.map(corner => foot + corner * unit), cloak)
  fill_circle(pen, foot + vec2(0.0, -0.5) * unit, unit * 0.11, "#f3c9a0")
  if livery.cloak == :pale {
    hat = [vec2(-0.15, -0.54), vec2(0.15, -0.54), vec2(0.0, -0.84)]
    fill_polygon(pen, hat.map(corner => foot + corner * unit), color)
  }

  stroke_line(
    pen,
    [foot + vec2(0.24, 0.0) * unit, foot + vec2(0.24, -0.6) * unit],
    unit * 0.04,
    "#4a3328",
  )
}

fn draw_goat(pen: Pen, foot: Pixel, unit: F64) {
  legs = [vec2(-0.1, 0.0), vec2(-0.1, -0.16), vec2(0.1, -0.16), vec2(0.1, 0.0)]
  stroke_line(pen, legs.map(joint => foot + joint * unit), unit * 0.045, "#4a3328")
  stroke_line(
    pen,
    [foot + vec2(-0.07, -0.18) * unit, foot + vec2(0.07, -0.18) * unit],
    unit * 0.21,
    "white",
  )
  fill_circle(pen, foot + vec2(0.19, -0.26) * unit, unit * 0.07, "#4a3328")
}
