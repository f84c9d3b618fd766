// What stands on each tile: peaks, houses, trees, dunes, waves and the flowers of a mild season.
import browser
import math { tau }
import ../rules/globe { Tile }
import ./camera { Projection }
import ./colors { Color, hex, snow, under_snow, withered }
import ./landscape { Look, quirk }
import ./models { Cone, Spot, draw_ball, draw_cone, draw_walls }
import ./shapes { Pen, fill_circle, stroke_line }

const petals: List<Text> = ["#fff6f0", "#ffb3d1", "#ffe36e"]

// `seconds` is the clock that moves the waves.
pub fn draw(pen: Pen, projection: Projection, tile: Tile, look: Look, seconds: F64) {
  middle = models.spot_at(projection, globe.center(tile), look.height)
  draw_flowers(pen, middle, tile, look.bloom)
  if look.growth < 0.02 { return }
  match look.ground {
    :sea => if look.temperature > -6 { draw_wave(pen, middle, tile, seconds) }
    :mountain => draw_mountain(pen, middle.scaled(look.growth), tile, look.temperature)
    :village => for spot in scatter(middle, tile, 3) { draw_house(pen, spot.scaled(look.growth)) }
    :open => for spot in scatter(middle, tile, plant_count(tile, look)) {
      draw_plant(pen, spot.scaled(look.growth), look)
    }
  }
}

// Spots round the middle of a tile, which stays clear for the trail. The furthest come first.
fn scatter(middle: Spot, tile: Tile, count: Int) -> List<Spot> {
  spots = List.filled_by(count, i => {
    angle = tau * (F64(i) + 0.4 * quirk(tile, i)) / F64(count) + tau * quirk(tile, 9)
    foot = middle.round(angle, 0.42 + 0.22 * quirk(tile, i + 10))
    middle.moved_to(foot).scaled(0.85 + 0.3 * quirk(tile, i + 20))
  })

  spots.sorted_by(spot => -spot.foot.dot(middle.up))
}

fn plant_count(tile: Tile, look: Look) -> Int {
  match look.vegetation {
    :forest | :pinewood => 5
    :palms | :steppe | :tundra => 3
    :meadow => 1 + tile % 2
    :ice | :barrens | :desert => 2
  }
}

fn draw_plant(pen: Pen, spot: Spot, look: Look) {
  match look.vegetation {
    :forest => draw_tree(pen, spot, foliage(0x2f8a48, look))
    :meadow => draw_tree(pen, spot.scaled(0.75), foliage(0x54ad4c, look))
    :pinewood => draw_pine(pen, spot, hex(0x25745a).mix(snow, F64(-look.temperature) / 40.0))
    :palms => draw_palm(pen, spot)
    :steppe | :tundra => draw_tuft(pen, spot, foliage(0x74963f, look))
    :ice => draw_cone(pen, spot, Cone { radius: 0.2, height: 0.36, sides: 3 }, hex(0xcfeaff))
    :barrens => draw_cone(pen, spot, Cone { radius: 0.17, height: 0.15, sides: 5 }, hex(0x93878a))
    :desert => draw_ripple(pen, spot, (look.color * 0.86).css())
  }
}

fn foliage(green: Int, look: Look) -> Color {
  under_snow(withered(hex(green), look.temperature), look.temperature + 4)
}

fn draw_tree(pen: Pen, spot: Spot, leaves: Color) {
  crown = spot.at(0.0, 0.0, 0.36)
  stroke_line(pen, [spot.foot, crown], spot.unit * 0.07, "#6b4a35")
  draw_ball(pen, crown, spot.unit * 0.21, leaves)
}

fn draw_pine(pen: Pen, spot: Spot, needles: Color) {
  draw_cone(pen, spot, Cone { radius: 0.2, height: 0.66, sides: 5 }, needles)
}

fn draw_palm(pen: Pen, spot: Spot) {
  crown = spot.moved_to(spot.at(0.08, 0.0, 0.48))
  stroke_line(pen, [spot.foot, crown.foot], spot.unit * 0.06, "#8a6238")
  for frond in 0..3 {
    angle = F64(frond) * tau / 6.0 + 0.3
    tips = [crown.round(angle, 0.24, -0.1), crown.foot, crown.round(angle, -0.24, -0.1)]
    stroke_line(pen, tips, spot.unit * 0.08, "#1f8047")
  }
}

fn draw_tuft(pen: Pen, spot: Spot, grass: Color) {
  (left, top, right) =
    (spot.at(-0.11, 0.0, 0.15), spot.at(0.0, 0.0, 0.22), spot.at(0.11, 0.0, 0.15))
  stroke_line(pen, [left, spot.foot, top, spot.foot, right], spot.unit * 0.04, grass.css())
}

fn draw_ripple(pen: Pen, spot: Spot, color: Str) {
  crest = [(-0.2, -0.03), (-0.08, 0.03), (0.02, 0.05), (0.1, -0.01), (0.2, -0.03)]
  stroke_line(
    pen,
    crest.map(((east, north)) => spot.at(east, north, 0.0)),
    spot.unit * 0.045,
    color,
  )
}

fn draw_wave(pen: Pen, middle: Spot, tile: Tile, seconds: F64) {
  swell = (seconds * 0.9 + tau * quirk(tile, 2)).sin()
  spot = middle.moved_to(middle.at(0.1 * swell, 0.7 * quirk(tile, 3) - 0.35, 0.0))
  draw_ripple(pen, spot, "rgb(255 255 255 / {0.3 + 0.2 * swell})")
}

fn draw_mountain(pen: Pen, middle: Spot, tile: Tile, temperature: Int) {
  twist = tau * quirk(tile, 4)
  foothill = middle.moved_to(middle.round(twist, 0.56)).scaled(0.5)
  snow_share = (0.58 - F64(temperature) * 0.012).clamp(0.3, 0.7)
  for spot in [foothill, middle] {
    peak = Cone { radius: 0.74, height: 1.15, sides: 5, twist }
    draw_cone(pen, spot, peak, hex(0x7b7090))
    draw_cone(pen, spot.raised(peak.height * (1.0 - snow_share)).scaled(snow_share), peak, snow)
  }
}

fn draw_house(pen: Pen, spot: Spot) {
  draw_walls(pen, spot, Cone { radius: 0.27, height: 0.3 }, hex(0xfff0d6))
  fill_circle(pen, spot.at(0.04, -0.2, 0.12), spot.unit * 0.05, "#f59b2d")
  draw_cone(pen, spot.raised(0.3), Cone { radius: 0.34, height: 0.3 }, hex(0xd9573f))
}

fn draw_flowers(pen: Pen, middle: Spot, tile: Tile, bloom: F64) {
  if bloom < 0.05 { return }
  for i in 0..12 {
    at = middle.round(F64(i) * 2.4 + F64(tile), 0.8 * ((F64(i) + 1.0) / 12.0).sqrt())
    fill_circle(pen, at, middle.unit * 0.052 * bloom, petals[i % petals.size])
  }
}
