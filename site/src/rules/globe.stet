// The ball of tiles: where each one is, and which ones touch.
import ./goldberg
import ./sphere { Point }

pub const tile_count = 192

pub type Tile = Int where 0 <= it < tile_count

pub const tiles: List<Tile> = List.filled_by(tile_count, tile => tile)

const centers: List<Point> = goldberg.centers()
const adjoining: List<List<Tile>> = tiles.map(find_neighbors)
const outlines: List<List<Point>> = tiles.map(find_corners)
const longitudes: List<Longitude> = tiles.map(find_longitude)
const step_counts: List<List<Size>> = tiles.map(count_steps)

type Longitude = Int where -180 <= it <= 180

pub fn center(tile: Tile) -> Point { centers[tile] }

// The tiles that touch this one, counterclockwise.
pub fn neighbors(tile: Tile) -> read List<Tile> { adjoining[tile] }

// Corner i is where this tile meets its neighbors i and i + 1.
pub fn corners(tile: Tile) -> read List<Point> { outlines[tile] }

pub fn latitude(tile: Tile) -> F64 { sphere.latitude(centers[tile]) }

// This is rounded to whole degrees, so that steps add up exactly.
pub fn longitude(tile: Tile) -> Int { longitudes[tile] }

// How many degrees east a step goes, by the short way round. West is negative.
pub fn degrees_east(from: Tile, to: Tile) -> Int {
  claim -180 <= result < 180

  (longitudes[to] - longitudes[from] + 540) % 360 - 180
}

// The fewest steps from one tile to another, over any ground.
pub fn steps_between(from: Tile, to: Tile) -> Size { step_counts[from][to] }

pub fn nearest_tile(point: Point) -> Tile {
  tiles.max_by(tile => centers[tile].dot(point)) else panic("the globe has no tiles")
}

// The neighbor that lies most nearly in a direction, which is given by its parts east and north.
pub fn neighbor_toward(tile: Tile, east: F64, north: F64) -> Tile {
  eastward = sphere.north_pole.cross(centers[tile])
  heading = eastward * east + centers[tile].cross(eastward) * north
  neighbors(tile).max_by(other => centers[other].dot(heading)) else panic("a tile has no neighbors")
}

fn find_neighbors(tile: Tile) -> List<Tile> {
  goldberg.neighbors(centers, tile).map(other => Tile(other))
}

fn find_corners(tile: Tile) -> List<Point> {
  around = adjoining[tile].map(other => centers[other])
  List.filled_by(around.size, i => {
    (centers[tile] + around[i] + around[(i + 1) % around.size]).normalize_or_zero()
  })
}

fn find_longitude(tile: Tile) -> Longitude {
  sphere.longitude(centers[tile]).round().to_int_clamped(-180, 180)
}

fn count_steps(start: Tile) -> List<Size> {
  var counts = List<Size>.filled(tile_count, 0), waiting = Deque<Tile>()
  waiting.push_back(start)
  while waiting.pop_front() is some(tile) {
    for other in adjoining[tile] {
      if other == start or counts[other] > 0 { continue }
      counts[other] = counts[tile] + 1
      waiting.push_back(other)
    }
  }

  counts
}

// There's just one globe, so the build checks every tile of it, and the proof needs these answers.
const pentagon_count = tiles.count(tile => neighbors(tile).size == 5)
const hexagon_count = tiles.count(tile => neighbors(tile).size == 6)
const has_no_edge = tiles.all(is_enclosed)
const is_one_piece = reachable_from(0).size == tile_count

pub proof fn the_globe_is_whole() {
  claim pentagon_count == 12 and hexagon_count == tile_count - 12
  claim has_no_edge and is_one_piece
}

pub proof fn neighbors_touch_in_return(tile: Tile, other: Tile) {
  require neighbors(tile).has(other)

  claim neighbors(other).has(tile)

  prove has_no_edge and tiles.has(tile)
  prove is_enclosed(tile)
}

// The date line runs from pole to pole at longitude 180. This is 1 for a step that crosses it going
// east, and -1 going west. It goes by the tiles' centers, and not by their rounded longitudes.
pub fn date_line_crossing(from: Tile, to: Tile) -> Int {
  claim -1 <= result <= 1

  (a, b) = (centers[from], centers[to])
  turn = a.cross(b).z
  if turn > 0.0 and a.y >= 0.0 and b.y < 0.0 { return 1 }
  if turn < 0.0 and a.y < 0.0 and b.y >= 0.0 { return -1 }
  0
}

// The build checks every step that the nomads could take, too.
const are_steps_true = tiles.all(has_true_steps)

fn has_true_steps(to: Tile) -> Bool {
  is_step_true(to, to) and neighbors(to).all(from => is_step_true(from, to))
}

// A step's degrees are within one of the angle that it turns about the axis, and they differ from
// the change in longitude by a whole turn just where it crosses the date line.
fn is_step_true(from: Tile, to: Tile) -> Bool {
  (a, b) = (centers[from], centers[to])
  angle = a.cross(b).z.atan2(a.x * b.x + a.y * b.y).to_degrees()
  (F64(degrees_east(from, to)) - angle).abs() <= 1.0
    and degrees_east(from, to)
      == longitude(to) - longitude(from) + 360 * date_line_crossing(from, to)
}

pub proof fn steps_are_true(from: Tile, to: Tile) {
  require from == to or neighbors(to).has(from)

  claim are_steps_true
  claim degrees_east(from, to)
    == longitude(to) - longitude(from) + 360 * date_line_crossing(from, to)

  prove tiles.has(to)
  prove tiles.all(has_true_steps)
  prove has_true_steps(to)
}

// A tile is enclosed if its neighbors are all different, each touches it in return, and each
// touches the next one round. A seam or an edge would leave a gap in that ring.
fn is_enclosed(tile: Tile) -> Bool {
  around = neighbors(tile)
  for i, other in around {
    next = around[(i + 1) % around.size]
    if other == tile or around[..i].has(other) { return false }
    if not neighbors(other).has(tile) or not neighbors(other).has(next) { return false }
  }

  true
}

fn reachable_from(start: Tile) -> Set<Tile> {
  var seen = Set.of([start]), waiting: List<Tile> = [start]
  while waiting.pop() is some(tile) {
    for other in neighbors(tile) {
      if not seen.has(other) { waiting.push(other) }
      seen.add(other)
    }
  }

  seen
}
