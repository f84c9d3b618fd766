// A way to meet par on each level. These were found by a search, which found none that's shorter.
import ./globe { Tile }
import ./levels { Level }
import ./sky { Lean, Orbit }
import ./world { Piece, World }

pub data Solution { pieces: List<(Tile, Piece)>, rings: List<(Orbit, Lean)> = [] }

pub fn solution(level: Level) -> Solution {
  match level {
    :dewdrop => Solution { pieces: [(27, :sea), (5, :sea)] }
    :kiln => Solution { pieces: [(27, :sea), (44, :mountain)] }
    :candle => Solution { pieces: [(26, :sea), (119, :sea)] }
    :halo => Solution { pieces: [(61, :sea)], rings: [(:inner, 45)] }
    :crown => Solution { pieces: [(43, :sea), (93, :sea)], rings: [(:inner, -10), (:outer, 45)] }
    :topple => Solution { pieces: [(38, :mountain), (32, :mountain)], rings: [(:inner, 75)] }
    :sandbox => Solution { pieces: [] }
  }
}

pub fn solved(level: Level) -> World {
  var world = World(level)
  for (tile, piece) in solution(level).pieces { world.place(tile, piece) }
  for (orbit, lean) in solution(level).rings { world.set_ring(orbit, lean) }
  world
}
