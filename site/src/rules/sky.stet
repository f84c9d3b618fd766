// The sun and the rings, and how much light gets past them. Directions here are fixed among the
// stars, and the planet spins beneath them. The climate and the picture both use this file, so the
// shadow that's drawn is the one that cools the land.
import json { Json }
import math { tau }
import vectors { vec3 }
import ./calendar { season_count }
import ./sphere { Point }

// The share of the light that gets through one ring.
const ring_clarity = 0.12

// The angle between the planet's axis and that of its orbit, in degrees.
pub type Tilt = Int where 0 <= it <= 60

// The angle between a ring and the equator, in degrees.
pub type Lean = Int where -90 <= it <= 90

// The sun's strength, as a percentage of ours.
pub type Brightness = Int where 70 <= it <= 130

// A ring's edges are measured from the planet's center, in planet radii.
pub table Orbit | label: Str | near_edge: F64 | far_edge: F64 {
  inner         | "Inner"    | 1.22           | 1.56
  middle        | "Middle"   | 1.6            | 1.94
  outer         | "Outer"    | 1.98           | 2.32
}

pub Orbit is Json

pub data Sky { tilt: Tilt, brightness: Brightness = 100, rings: Map<Orbit, Lean> = Map() }
pub Sky is Json

// The way to the sun, at a time that's counted in seasons from the new year.
pub fn Sky.sun_at(self, time: F64) -> Point {
  circle_point(F64(@tilt), tau * time / F64(season_count))
}

// A point of the unit circle that leans from the equator by so many degrees. Every such circle
// crosses the equator on the x axis, where the sun is at the new year.
pub fn circle_point(lean: F64, angle: F64) -> Point {
  vec3(angle.cos(), angle.sin() * lean.to_radians().cos(), angle.sin() * lean.to_radians().sin())
}

// The sky at one moment, with all that doesn't depend on the place worked out.
pub type Light { pub readonly sun: Point, shades: List<Shade> }

// `openness` is the sine of the angle at which the sun strikes the ring.
type Shade { orbit: Orbit, normal: Point, openness: F64 }

pub fn Sky.light_at(self, time: F64) -> Light {
  sun = @sun_at(time)
  var shades = List<Shade>()
  for orbit, lean in @rings {
    angle = F64(lean).to_radians()
    normal = vec3(0.0, -angle.sin(), angle.cos())

    // A ring that's edge on to the sun casts no shadow.
    openness = normal.dot(sun)
    if openness.abs() > 1e-6 { shades.push(Shade { orbit, normal, openness }) }
  }

  Light { sun, shades }
}

// How strongly the ground is lit, from 0 at night to 1 under a clear sun that's overhead.
pub fn Light.on_ground(self, point: Point) -> F64 {
  height = point.dot(@sun)
  if height <= 0.0 { 0.0 } else { height * @past_rings(point) }
}

// The share of the sun's light that the rings let through to a point on the ground.
pub fn Light.past_rings(self, point: Point) -> F64 {
  var share = 1.0
  for shade in @shades {
    // A ray toward the sun meets the ring's plane after this distance.
    distance = -point.dot(shade.normal) / shade.openness
    if distance <= 0.0 { continue }
    radius = (1.0 + distance * (2.0 * point.dot(@sun) + distance)).sqrt()
    if shade.orbit.near_edge <= radius <= shade.orbit.far_edge { share *= ring_clarity }
  }

  share
}
