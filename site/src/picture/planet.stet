// Draws the tiles, each as a low block, from the back of the planet to the front.
import browser
import ../rules/globe { Tile }
import ../rules/sphere
import ./camera { Pixel, Projection }
import ./landscape { Landscape, Look }
import ./scenery
import ./shapes { Pen, faces_viewer, fill_circle, fill_polygon, trace_polygon }

const bedrock = 0.955

pub fn draw(pen: Pen, projection: Projection, landscape: Landscape, seconds: F64) {
  tiles = back_to_front(projection)
  rim = tiles.partition_point(tile => projection.nearness(globe.center(tile)) < 0.0)
  for tile in tiles[..rim] {
    scenery.draw(pen, projection, tile, landscape.at(tile), seconds)
  }

  fill_circle(pen, projection.middle, projection.radius * bedrock, "#3d3446")
  for tile in tiles { draw_block(pen, projection, tile, landscape.at(tile)) }
  for tile in tiles[rim..] {
    scenery.draw(pen, projection, tile, landscape.at(tile), seconds)
  }
}

// This includes the tiles just behind the rim, whose peaks and trees show over it.
fn back_to_front(projection: Projection) -> List<Tile> {
  globe.tiles
    .filter(tile => projection.nearness(globe.center(tile)) > -0.45)
    .sorted_by(tile => projection.nearness(globe.center(tile)))
}

// A tile's corners on the canvas, drawn in toward its center by a share of the way.
pub fn outline(projection: Projection, tile: Tile, height: F64, inset: F64) -> List<Pixel> {
  globe.corners(tile).map(corner => {
    projection.pixel(sphere.between(corner, globe.center(tile), inset) * height)
  })
}

fn draw_block(pen: Pen, projection: Projection, tile: Tile, look: Look) {
  top = outline(projection, tile, look.height, if look.ground == :sea { 0.015 } else { 0.045 })
  foot = outline(projection, tile, bedrock, -0.04)
  pen.fill_style = (look.color * (if look.ground == :sea { 0.88 } else { 0.68 })).css()
  pen.begin_path()
  for i in 0..top.size {
    next = (i + 1) % top.size
    if faces_viewer(foot[i], foot[next], top[next]) {
      trace_polygon(pen, [foot[i], foot[next], top[next], top[i]])
    }
  }

  pen.fill()
  if faces_viewer(top[0], top[2], top[4]) { fill_polygon(pen, top, look.color.css()) }
}
