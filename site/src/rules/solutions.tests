// A way to meet par on each level. These were found by a search, which found none that's shorter.
import ./globe { Tile }
import ./levels { Level }
import ./sky { Lean, Orbit }
import ./world { Piece, World }

pub data Solution { pieces: List<(Tile, Piece)>, rings: List<(Orbit, Lean)> = [] }

pub fn solution(level: Level) -> Solution {
  match level {
    :dewdrop => Solution { pieces: [(3, :sea), (5, :sea), (85, :sea)] }
    :kiln => Solution { pieces: [(25, :sea), (21, :sea), (56, :mountain)] }
    :candle => Solution { pieces: [(72, :sea), (56, :sea), (37, :village)] }
    :halo => Solution { pieces: [(64, :sea)], rings: [(:inner, 40)] }
    :crown => Solution { pieces: [(58, :mountain), (57, :sea), (66, :sea)], rings: [(:inner, 55)] }
    :topple => Solution {
      pieces: [(32, :mountain), (57, :village), (30, :sea)],
      rings: [(:inner, 80)],
    }
    :sandbox => Solution { pieces: [] }
  }
}

pub fn solved(level: Level) -> World {
  var world = World(level)
  for (tile, piece) in solution(level).pieces { world.place(tile, piece) }
  for (orbit, lean) in solution(level).rings { world.set_ring(orbit, lean) }
  world
}
