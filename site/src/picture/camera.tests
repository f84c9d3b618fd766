const frame = Frame { width: 1280.0, height: 800.0, roll: 15.0 }

test "a tile is found under the pixel where it's drawn" (faced: Tile) {
  projection = facing(globe.center(faced)).projection(frame)
  for tile in globe.tiles.filter(it => projection.nearness(globe.center(it)) > 0.05) {
    expect projection.tile_under(projection.pixel(globe.center(tile))) == tile
  }
}

test "there's no tile out in space, or on a canvas with no size" {
  expect facing(globe.center(0)).projection(frame).tile_under(vec2(5.0, 5.0)) is none
  expect facing(globe.center(0))
      .projection(Frame { width: 0.0, height: 0.0 })
      .tile_under(vec2(0.0, 0.0))
    is none
}

test "a camera that's sent to a tile faces it, and shows it at the closest zoom" {
  for tile in globe.tiles {
    camera = Camera { ..facing(globe.center(tile)), zoom: 2.0 }
    expect camera.faced_tile() == tile and camera.shows(tile)
  }
}

test "a tile that the camera shows is drawn on the canvas, at any zoom" (faced: Tile) {
  camera = Camera { ..facing(globe.center(faced)), zoom: each(0.55, 1.0, 1.5, 2.0) }
  projection = camera.projection(frame)
  for tile in globe.tiles.filter(it => camera.shows(it)) {
    pixel = projection.pixel(globe.center(tile))
    expect projection.tile_under(pixel) == tile
    expect 0.0 < pixel.x < frame.width and 0.0 < pixel.y < frame.height
  }
}

test "north is up and east is right" {
  projection = Camera { latitude: 0.0, longitude: 0.0 }.projection(frame)
  expect projection.pixel(sphere.north_pole).y < projection.middle.y
  expect projection.pixel(sphere.point_at(0.0, 30.0)).x > projection.middle.x
}

test "the ground follows the hand, however the axis is drawn" {
  var camera = Camera { latitude: 0.0, longitude: 0.0 }
  before = camera.projection(frame)
  camera.drag(frame, vec2(30.0, -20.0))
  moved = camera.projection(frame).pixel(before.out) - before.middle
  expect (moved - vec2(30.0, -20.0)).length() < 1.0
}

test "the camera takes the short way across longitude 0" {
  var camera = Camera { latitude: 0.0, longitude: 350.0 }
  camera.approach(Camera { latitude: 0.0, longitude: 30.0 }, 0.5)
  expect camera.longitude.is_near(10.0, 1e-9)
}
