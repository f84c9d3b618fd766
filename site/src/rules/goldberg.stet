// Lays out a Goldberg polyhedron, the shape of a football with more hexagons. It only runs while
// the page is built, and globe.stet checks what it makes.
import vectors { vec3 }
import ./sphere { Point }

// From one pentagon, the next is three tiles straight ahead and then two to the left.
const ahead = 3
const left = 2

// Neighbors are about 16 degrees apart, and the nearest tiles that don't touch about 26.
const neighbor_degrees = 21.0

// The centers of all the tiles, from north to south.
pub fn centers() -> List<Point> {
  pentagons = icosahedron()
  var found = copy pentagons
  for i, a in pentagons {
    for b in pentagons[i + 1..] {
      for c in pentagons[i + 1..] {
        if is_face(a, b, c) { found.extend(hexagons_inside(a, b, c)) }
      }
    }
  }

  // Heights are rounded so that tiles of one latitude always come in order of longitude.
  found.map(upright).sorted_by(point => (-(point.z * 1e6).round(), sphere.longitude(point)))
}

// The positions in `centers` of the tiles that touch this one, counterclockwise.
pub fn neighbors(centers: [Point], tile: Int) -> List<Int> {
  center = centers[tile]
  east = sphere.north_pole.cross(center)
  north = center.cross(east)
  var found = List<Int>()
  for other, point in centers {
    if other != tile and sphere.degrees_between(center, point) < neighbor_degrees {
      found.push(other)
    }
  }

  found.sorted_by(other => centers[other].dot(north).atan2(centers[other].dot(east)))
}

fn icosahedron() -> List<Point> {
  golden = (1.0 + F64(5).sqrt()) / 2.0
  var corners = List<Point>()
  for short in [-1.0, 1.0] {
    for long in [-golden, golden] {
      corners.extend([vec3(0.0, short, long), vec3(short, long, 0.0), vec3(long, 0.0, short)])
    }
  }

  corners.map(corner => corner.normalize_or_zero())
}

// Whether three corners of the icosahedron run counterclockwise round one of its faces.
fn is_face(a: Point, b: Point, c: Point) -> Bool {
  a.dot(b) > 0.0 and b.dot(c) > 0.0 and c.dot(a) > 0.0 and a.cross(b).dot(c) > 0.01
}

// Lays a triangular lattice over a face, and keeps the points that fall inside it.
fn hexagons_inside(a: Point, b: Point, c: Point) -> List<Point> {
  reach = ahead + left
  whole = ahead * reach + left * left
  var found = List<Point>()
  for i in -reach..=reach {
    for j in 0..=reach {
      (toward_b, toward_c) = (i * reach + j * left, j * ahead - i * left)
      toward_a = whole - toward_b - toward_c
      if toward_a > 0 and toward_b > 0 and toward_c > 0 {
        point = a * pull(toward_a, whole) + b * pull(toward_b, whole) + c * pull(toward_c, whole)
        found.push(point.normalize_or_zero())
      }
    }
  }

  found
}

// Weighting by the sine keeps the tiles in the middle of a face from swelling.
fn pull(share: Int, whole: Int) -> F64 { (1.1 * F64(share) / F64(whole)).sin() }

// Turns the middle of a face to the north. Three tiles meet there, so no tile is centered on a
// pole, and each has a longitude.
fn upright(point: Point) -> Point {
  north = vec3(1.0, 1.0, 1.0).normalize_or_zero()
  front = vec3(1.0, -1.0, 0.0).normalize_or_zero()
  vec3(point.dot(front), point.dot(north.cross(front)), point.dot(north))
}
