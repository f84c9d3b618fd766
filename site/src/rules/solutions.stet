// A way to meet par on each level. These were found by a search, which found none that's shorter.
import ./globe { Tile }
import ./levels { Level }
import ./sky { Lean, Orbit }
import ./world { Piece, World }

pub data Solution { pieces: List<(Tile, Piece)>, rings: List<(Orbit, Lean)> = [] }

pub fn solution(level: Level) -> Solution {
  match level {
    :dewdrop => Solution { pieces: [(27, :sea), (5, :sea)], rings: [(:inner, 0)] }
    :kiln => Solution { pieces: [(27, :sea), (44, :mountain)] }
    :candle => Solution { pieces: [(26, :sea), (119, :sea)] }
    :halo => Solution { pieces: [(61, :sea)], rings: [(:inner, 45)] }
    :crown => Solution { pieces: [(43, :sea), (93, :sea)], rings: [(:inner, -10), (:outer, 45)] }
    :topple => Solution { pieces: [(38, :mountain), (32, :mountain)], rings: [(:inner, 75)] }
    :tryst => Solution { pieces: [(4, :sea), (87, :sea), (98, :village)] }
    :sash => Solution { pieces: [(2, :sea), (5, :village), (81, :village)], rings: [(:inner, 10)] }
    :reel => Solution {
      pieces: [(2, :sea), (58, :sea), (46, :village), (103, :mountain)],
      rings: [(:middle, 60)],
    }
    :sandbox => Solution { pieces: [] }
  }
}

pub type Hint = ring(Orbit, Lean) | piece(Tile, Piece) | clear_the_rest

// The first part of the level's solution that this world lacks. Rings come first, since they move
// the belts that the pieces are placed for.
pub fn next_hint(world: World) -> Hint {
  known = solution(world.level)
  for (orbit, lean) in known.rings {
    if world.sky.rings.get(orbit) != lean { return :ring(orbit, lean) }
  }

  for (tile, piece) in known.pieces {
    if world.placed.get(tile) != piece { return :piece(tile, piece) }
  }

  :clear_the_rest
}

// Whether something has to be taken back before a hint can be followed. A ring that's already in
// its orbit only needs leaning.
pub fn Hint.is_out_of_stock(self, world: World) -> Bool {
  match self {
    :ring(orbit, _) => not world.sky.rings.has(orbit) and world.rings_left() <= 0
    :piece(_, piece) => world.left(piece) <= 0
    :clear_the_rest => false
  }
}
