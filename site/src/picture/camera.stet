// Where the viewer is, and how points in space land on the canvas.
import vectors { Vec2, vec2 }
import ../rules/globe { Tile }
import ../rules/sphere { Point }
import ../rules/trail { Trail }

pub type Pixel = Vec2<F64>

// From this width up, style.css floats the panels over the canvas.
const wide_layout = 1000.0
const room_for_panels = 660.0
const room_for_dock = 200.0
const lift_over_dock = 48.0

// The viewer hangs over this latitude and longitude.
pub data Camera { latitude: F64, longitude: F64, zoom: F64 = 1.0 }

// The size of the canvas, and how far the planet's axis is drawn from upright, in degrees.
pub data Frame { width: F64, height: F64, roll: F64 = 0.0 }

// `out` points at the viewer, and `radius` is the planet's, in pixels.
pub data Projection { right: Point, up: Point, out: Point, middle: Pixel, radius: F64 }

// The camera sits a little nearer the equator than the point that it faces, so the rings stay in
// view.
const share_of_latitude = 0.75

pub fn facing(point: Point) -> Camera {
  Camera {
    latitude: sphere.latitude(point) * share_of_latitude,
    longitude: sphere.longitude(point),
  }
}

pub fn Camera.faced_tile(self) -> Tile {
  latitude = (@latitude / share_of_latitude).clamp(-90.0, 90.0)
  globe.nearest_tile(sphere.point_at(latitude, @longitude))
}

// Whether a tile is well in view: clear of the rim, and not zoomed out of the planet's room.
pub fn Camera.shows(self, tile: Tile) -> Bool {
  away = sphere.degrees_between(globe.center(tile), sphere.point_at(@latitude, @longitude))
  away < 60.0 and away.to_radians().sin() * @zoom <= 1.0
}

// The trail comes in from the left, and its end is in view with some of the way ahead.
pub fn opening_view(trail: Trail) -> Camera {
  at_camp = facing(globe.center(trail.stops[0]))
  Camera { ..at_camp, longitude: at_camp.longitude + F64(max(trail.east - 40, 20)) }
}

pub fn Camera.projection(self, frame: Frame) -> Projection {
  out = sphere.point_at(@latitude, @longitude)
  east = sphere.point_at(0.0, @longitude + 90.0)
  north = out.cross(east)
  (sine, cosine) = (frame.roll.to_radians().sin(), frame.roll.to_radians().cos())
  is_wide = frame.width >= wide_layout
  radius = if is_wide {
    min((frame.height - room_for_dock) * 0.44, (frame.width - room_for_panels) * 0.48)
  } else {
    min(frame.height, frame.width) * 0.4
  }

  Projection {
    right: east * cosine + north * sine,
    up: north * cosine - east * sine,
    out,
    middle: vec2(
      frame.width / 2.0,
      frame.height / 2.0 - (if is_wide { lift_over_dock } else { 0.0 }),
    ),
    radius: radius * @zoom,
  }
}

// Turns the globe so that the ground in the middle follows a drag of so many pixels.
pub fn Camera.drag(edit self, frame: Frame, moved: Pixel) {
  radius = @projection(frame).radius
  if radius <= 0.0 { return }
  roll = -frame.roll.to_radians()
  upright = moved.rotate(vec2(roll.cos(), roll.sin())) / radius
  @turn(-upright.x.to_degrees(), upright.y.to_degrees())
}

pub fn Camera.turn(edit self, east: F64, north: F64) {
  @longitude = (@longitude + east).floor_mod(360.0)
  @latitude = (@latitude + north).clamp(-88.0, 88.0)
}

pub fn Camera.zoom_by(edit self, scale: F64) { @zoom = (@zoom * scale).clamp(0.55, 2.0) }

// Moves a share of the way to hang where the other camera does, by the short way round.
pub fn Camera.approach(edit self, goal: Camera, share: F64) {
  east = (goal.longitude - @longitude + 180.0).floor_mod(360.0) - 180.0
  @turn(east * share, (goal.latitude - @latitude) * share)
}

pub fn Projection.pixel(self, point: Point) -> Pixel {
  vec2(@middle.x + point.dot(@right) * @radius, @middle.y - point.dot(@up) * @radius)
}

// For a point on the ground, this is 1 in the middle of the disc, 0 at its rim, and less behind.
pub fn Projection.nearness(self, point: Point) -> F64 { point.dot(@out) }

pub fn Projection.tile_under(self, pixel: Pixel) -> Tile? {
  offset = (pixel - @middle) / @radius
  if not (offset.length() <= 1.0) { return none }
  globe.nearest_tile(@ground_at(offset.x, -offset.y))
}

// The ground that's seen so many radii right of the middle and above it. Past the rim, it's the
// nearest point of the rim.
pub fn Projection.ground_at(self, across: F64, above: F64) -> Point {
  squared = across * across + above * above
  flat = @right * across + @up * above
  if squared >= 1.0 { flat / squared.sqrt() } else { flat + @out * (1.0 - squared).sqrt() }
}
