// The nomads' camp.
import browser
import ../rules/globe { Tile }
import ./camera { Projection }
import ./colors { hex }
import ./models { Cone, draw_cone }
import ./planet
import ./shapes { Pen, fill_polygon, stroke_line, stroke_polygon }
import ./waymarks { gold }

pub fn draw_camp(pen: Pen, projection: Projection, camp: Tile, seconds: F64) {
  if projection.nearness(globe.center(camp)) < 0.02 { return }
  stroke_polygon(pen, planet.outline(projection, camp, 1.003, 0.1), projection.radius * 0.01, gold)
  spot = models.spot_at(projection, globe.center(camp), 1.0)
  tent = Cone { radius: 0.46, height: 0.85, sides: 7 }
  draw_cone(pen, spot, tent, hex(0xfff3dc))
  draw_cone(pen, spot.raised(0.47).scaled(0.45), tent, hex(0xe2533f))
  stroke_line(pen, [spot.at(0.0, 0.0, 0.8), spot.at(0.0, 0.0, 1.35)], spot.unit * 0.05, "#4a3328")
  flutter = 0.05 * (seconds * 4.0).sin()
  flag = [spot.at(0.0, 0.0, 1.35), spot.at(0.5, 0.0, 1.2 + flutter), spot.at(0.0, 0.0, 1.0)]
  fill_polygon(pen, flag, gold)
}
