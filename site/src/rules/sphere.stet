// Points on a ball of radius 1. The north pole is on the z axis, and longitude 0 is on the x axis.
import vectors { Vec3 }

pub type Point = Vec3<F64>

pub const north_pole: Point = Vec3 { x: 0.0, y: 0.0, z: 1.0 }

// Both angles are in degrees.
pub fn point_at(latitude: F64, longitude: F64) -> Point {
  (up, round) = (latitude.to_radians(), longitude.to_radians())
  Vec3 { x: up.cos() * round.cos(), y: up.cos() * round.sin(), z: up.sin() }
}

pub fn latitude(point: Point) -> F64 { point.z.clamp(-1.0, 1.0).asin().to_degrees() }

pub fn longitude(point: Point) -> F64 { point.y.atan2(point.x).to_degrees() }

pub fn degrees_between(a: Point, b: Point) -> F64 { a.dot(b).clamp(-1.0, 1.0).acos().to_degrees() }

// The point on the ball that's a given share of the way between two others.
pub fn between(from: Point, to: Point, share: F64) -> Point {
  from.mix(to, share).normalize_or_zero()
}
