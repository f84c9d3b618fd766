// What's kept between visits: the player's work on each level, and their best results.
import json { Json }
import ./globe { Tile }
import ./levels { Level }
import ./sky { Lean, Orbit, Tilt }
import ./world { Piece, World }

// Using no more than this many pieces over par earns a second star.
pub const near_par = 3

pub data Design {
  placed: Map<Tile, Piece>,
  rings: Map<Orbit, Lean>,
  tilt: Tilt,
  camp: Tile,
  second_camp: Tile? = none,
}

pub Design is Json

// `fewest` has the fewest pieces with which each level has been solved.
pub data Progress {
  level: Level = :dewdrop,
  designs: Map<Level, Design> = Map(),
  fewest: Map<Level, Int> = Map(),
}

pub Progress is Json

pub fn Progress.record(edit self, world: World, is_solved: Bool) {
  // A result that has been earned is never lost or made worse.
  claim every level, before in old @fewest { @fewest.get(level) is some(now) and now <= before }
  claim is_solved or identical(@fewest, old @fewest)

  // A solved world earns the result that it deserves, and no better.
  claim if is_solved {
    used = world.pieces_used()
    @fewest.get(world.level) == min(used, old @fewest.get(world.level) else used)
  }

  // Work on one level never touches another's.
  claim every other: Level {
    if other != world.level {
      @fewest.get(other) == old @fewest.get(other)
        and identical(@designs.get(other), old @designs.get(other))
    }
  }

  @level = world.level
  @designs[world.level] = Design {
    placed: world.placed,
    rings: world.sky.rings,
    tilt: world.sky.tilt,
    camp: world.camp,
    second_camp: world.second_camp,
  }

  if is_solved {
    used = world.pieces_used()
    @fewest[world.level] = min(used, @fewest.get(world.level) else used)
  }
}

// A saved design may have been edited by hand, so it's built again move by move, and any move that
// the rules refuse is left out.
pub fn Progress.world(self, level: Level) -> World {
  var restored = World(level)
  design = @designs.get(level) else return restored
  for orbit in Orbit.all { restored.remove_ring(orbit) }
  _ = restored.set_tilt(design.tilt) catch _ {}
  _ = restored.move_camp(design.camp) catch _ {}
  if design.second_camp is some(tile) {
    _ = restored.pitch_second_camp(tile) catch _ {}
  }

  for orbit, lean in design.rings {
    _ = restored.set_ring(orbit, lean) catch _ {}
  }

  for tile, piece in design.placed {
    _ = restored.place(tile, piece) catch _ {}
  }

  restored
}

pub fn Progress.stars(self, level: Level) -> Int {
  stars_for(level, @fewest.get(level) else return 0)
}

pub fn stars_for(level: Level, pieces: Int) -> Int {
  claim if level.par is some(par) {
    1 <= result <= 3 and (result == 3) == (pieces <= par) and (result == 1) == (pieces > par + 3)
  } else {
    result == 0
  }

  par = level.par else return 0
  if pieces <= par { 3 } else if pieces <= par + near_par { 2 } else { 1 }
}
