// What's drawn over the planet to guide the player: the trails, signs on the tiles that
// block them, and pins where two bands could meet.
import browser
import math { pi, tau }
import vectors { vec2 }
import ../rules/bands { Band }
import ../rules/globe { Tile }
import ../rules/meeting { Meeting }
import ../rules/outlook { Sign }
import ../rules/sphere { Point }
import ./camera { Pixel, Projection }
import ./livery { Livery, Shape, livery_of }
import ./planet
import ./shapes { Pen, fill_circle, fill_polygon, stroke_line, stroke_polygon }

const gold = "#ffd479"
const ink = "#1b1836"
const rose = "#ff7ac8"
const pieces_in_a_step = 4
const no_dashes: List<F64> = []

// `season` is the one that's showing, and the stop for it is lit.
pub fn draw_trail(
  pen: Pen,
  projection: Projection,
  band: Band,
  stops: [Tile],
  season: Int,
  seconds: F64,
) {
  livery = livery_of(band)
  width = projection.radius * 0.013
  for stretch in visible_stretches(projection, stops) {
    stroke_line(pen, stretch, width * 2.0, "rgb(27 24 54 / 0.55)")
    if livery.is_dashed { pen.set_line_dash([width * 2.0, width * 2.0]) }
    pen.line_dash_offset = -seconds * width * 4.0
    stroke_line(pen, stretch, width, livery.color)
    pen.set_line_dash(no_dashes)
  }

  for index, tile in stops {
    is_arrival = index > 0 and tile != stops[index - 1] and tile != stops[0]
    if is_arrival {
      draw_stop(pen, projection, livery, tile, index, is_lit: false)
    }
  }

  if stops.get(season + 1) is some(tile) and tile != stops[0] {
    draw_stop(pen, projection, livery, tile, season + 1, is_lit: true)
  }
}

// The parts of the trail that are on this side of the planet.
fn visible_stretches(projection: Projection, stops: [Tile]) -> List<List<Pixel>> {
  var stretches: List<List<Pixel>> = [[]]
  for piece in 0..=(stops.size - 1) * pieces_in_a_step {
    point = point_along(stops, F64(piece) / F64(pieces_in_a_step))
    if projection.nearness(point) > 0.0 {
      stretches[stretches.size - 1].push(projection.pixel(point))
    } else {
      stretches.push([])
    }
  }

  stretches.filter(stretch => stretch.size > 1)
}

// The point that's so many steps along a trail.
pub fn point_along(stops: [Tile], steps: F64) -> Point {
  last = stops.size - 1
  from = steps.floor().to_int_clamped(0, last)
  share = (steps - F64(from)).clamp(0.0, 1.0)
  sphere.between(globe.center(stops[from]), globe.center(stops[min(from + 1, last)]), share)
}

// A stop has the number of the season in which the nomads are there.
fn draw_stop(
  pen: Pen,
  projection: Projection,
  livery: Livery,
  tile: Tile,
  number: Int,
  is_lit: Bool = false,
) {
  (at, radius) = badge(projection, tile) else return
  size = radius * (if is_lit { 0.9 } else { 0.68 })
  fill_shape(pen, livery.stop, at, size, if is_lit { livery.color } else { "rgb(27 24 54 / 0.85)" })
  write(pen, "{number}", at, size * 1.2, if is_lit { ink } else { livery.color })
}

fn fill_shape(pen: Pen, shape: Shape, at: Pixel, size: F64, color: Str) {
  if shape == :round { return fill_circle(pen, at, size, color) }
  square = [vec2(-0.9, -0.9), vec2(0.9, -0.9), vec2(0.9, 0.9), vec2(-0.9, 0.9)]
  fill_polygon(pen, square.map(corner => at + corner * size), color)
}

// Each pin stands clear of the stops, over an outline of its tile. It shows a house where a village
// is wanted, and otherwise the band that comes there.
pub fn draw_pins(pen: Pen, projection: Projection, meeting: Meeting) {
  for band in Band.all {
    tile = meeting.tile_of(band)
    (foot, radius) = badge(projection, tile) else continue
    edge = planet.outline(projection, tile, 1.003, 0.08)
    stroke_polygon(pen, edge, radius * 0.55, ink)
    stroke_polygon(pen, edge, radius * 0.3, rose)
    at = foot - vec2(0.0, radius * 3.2)
    point = [vec2(-0.7, 0.85), vec2(0.7, 0.85), vec2(0.0, 1.75)]
    fill_polygon(pen, point.map(corner => at + corner * radius), rose)
    fill_circle(pen, at, radius * 1.14, rose)
    fill_circle(pen, at, radius * 0.96, ink)
    if meeting.prospect == :apart {
      livery = livery_of(band)
      fill_shape(pen, livery.stop, at, radius * 0.55, livery.color)
    } else {
      return draw_house(pen, at, radius)
    }
  }
}

fn draw_house(pen: Pen, at: Pixel, radius: F64) {
  right = [vec2(0.0, -0.66), vec2(0.64, -0.04), vec2(0.42, -0.04), vec2(0.42, 0.52)]
  corners = right.map(corner => corner * radius)
  left = corners.reversed().map(corner => vec2(-corner.x, corner.y))
  fill_polygon(pen, (corners + left).map(corner => at + corner), "#fff0d6")
}

pub fn draw_sign(pen: Pen, projection: Projection, sign: Sign) {
  (at, radius) = badge(projection, sign.tile) else return
  fill_circle(pen, at, radius * 1.14, "#f2604f")
  fill_circle(pen, at, radius * 0.96, ink)
  match sign.obstacle {
    :hunger => draw_drop(pen, at, radius)
    :heat => {
      draw_spokes(pen, at, radius, 4, "#ffab5e")
      fill_circle(pen, at, radius * 0.36, "#ffab5e")
    }
    :cold | :ice => draw_spokes(pen, at, radius, 3, "#bfe3ff")
    :sea | :mountain => {
      stroke_line(
        pen,
        [at - vec2(radius * 0.5, 0.0), at + vec2(radius * 0.5, 0.0)],
        radius * 0.3,
        "white",
      )
    }
  }
}

pub fn draw_star(pen: Pen, projection: Projection, tile: Tile) {
  (at, radius) = badge(projection, tile) else return
  points = List.filled_by(10, i => {
    angle = tau * F64(i) / 10.0
    at + vec2(angle.sin(), -angle.cos()) * radius * (if i % 2 == 0 { 1.6 } else { 0.75 })
  })

  stroke_polygon(pen, points, radius * 0.35, ink)
  fill_polygon(pen, points, gold)
}

// This tells the player's own pieces, which can be taken back, from the old seas and mountains.
pub fn draw_stitching(pen: Pen, projection: Projection, tile: Tile, height: F64) {
  if projection.nearness(globe.center(tile)) < 0.25 { return }
  pen.set_line_dash([3.0, 5.0])
  stroke_polygon(pen, planet.outline(projection, tile, height, 0.2), 1.5, "rgb(255 255 255 / 0.8)")
  pen.set_line_dash(no_dashes)
}

pub fn draw_cursor(pen: Pen, projection: Projection, tile: Tile) {
  if projection.nearness(globe.center(tile)) < 0.05 { return }
  stroke_polygon(pen, planet.outline(projection, tile, 1.003, 0.04), 2.5, "white")
}

// The middle and the radius of a stop, a sign or a pin on this tile. They shrink toward the rim.
fn badge(projection: Projection, tile: Tile) -> (Pixel, F64)? {
  nearness = projection.nearness(globe.center(tile))
  if nearness < 0.12 { return none }
  (
    projection.pixel(globe.center(tile)),
    max(projection.radius * 0.052, 11.0) * (0.55 + 0.45 * nearness),
  )
}

fn draw_drop(pen: Pen, at: Pixel, radius: F64) {
  tip = [vec2(0.0, -0.66), vec2(0.36, 0.0), vec2(-0.36, 0.0)]
  fill_polygon(pen, tip.map(corner => at + corner * radius), "#6cc6f2")
  fill_circle(pen, at + vec2(0.0, radius * 0.2), radius * 0.41, "#6cc6f2")
}

fn draw_spokes(pen: Pen, at: Pixel, radius: F64, count: Int, color: Str) {
  for spoke in 0..count {
    angle = pi * F64(spoke) / F64(count) + tau / 4.0
    reach = vec2(angle.cos(), angle.sin()) * radius * 0.62
    stroke_line(pen, [at - reach, at + reach], radius * 0.14, color)
  }
}

pub fn draw_temperature(pen: Pen, projection: Projection, tile: Tile, temperature: Int) {
  if projection.nearness(globe.center(tile)) < 0.3 { return }
  (at, radius) = badge(projection, tile) else return

  // The figure sits low on its tile, clear of any stop on the trail.
  write(pen, "{temperature}°", at + vec2(0.0, radius * 1.3), radius * 0.85, ink)
}

fn write(pen: Pen, text: Str, middle: Pixel, size: F64, color: Str) {
  pen.fill_style = color
  pen.font = "700 {size.round()}px system-ui, sans-serif"
  pen.text_align = :center
  pen.text_baseline = :middle
  pen.fill_text(text, middle.x, middle.y + size * 0.06)
}
