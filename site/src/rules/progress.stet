// What's kept between visits: the player's work on each level, their best results, and where they
// took a hint.
import json { Json }
import ./globe { Tile }
import ./levels { Level }
import ./sky { Lean, Orbit, Tilt }
import ./world { Piece, World }

// Using no more than this many pieces over par earns a second star.
pub const near_par = 3

pub type StarCount = Int where 0 <= it <= 3

// This is the form that saves have, so the Larks' camp stays `camp`, and the Herons' `second_camp`.
pub data Design {
  placed: Map<Tile, Piece>,
  rings: Map<Orbit, Lean>,
  tilt: Tilt,
  camp: Tile,
  second_camp: Tile? = none,
}

pub Design is Json

// `fewest` has the fewest pieces with which each level has been solved. `helped` has each level
// on which a hint was taken, with the stars that it had earned by then.
pub data Progress {
  level: Level = :dewdrop,
  designs: Map<Level, Design> = Map(),
  fewest: Map<Level, Int> = Map(),
  helped: Map<Level, StarCount> = Map(),
}

pub Progress is Json

pub fn Progress.record(edit self, world: World, is_solved: Bool) {
  // A result that has been earned is never lost or made worse.
  claim every level, before in old @fewest { @fewest.get(level) is some(now) and now <= before }
  claim is_solved or identical(@fewest, old @fewest)

  // A solved world earns the result that it deserves, and no better.
  claim if is_solved {
    used = world.pieces_used()
    @fewest.get(world.level) == min(used, old @fewest.get(world.level) else used)
  }

  // Work on one level never touches another's.
  claim every other: Level {
    if other != world.level {
      @fewest.get(other) == old @fewest.get(other)
        and identical(@designs.get(other), old @designs.get(other))
    }
  }

  // No move takes a hint back, and no solution after a hint earns the third star.
  claim identical(@helped, old @helped)
  claim every level: Level {
    if old @is_helped(level) and old @stars(level) < 3 { @stars(level) < 3 }
  }

  // The stars that show are those of the best solution so far, as it was rated when it was reached.
  claim every level: Level {
    if is_solved and level == world.level {
      @stars(level)
        == max(old @stars(level), stars_for(level, world.pieces_used(), old @is_helped(level)))
    } else {
      @stars(level) == old @stars(level)
    }
  }

  @level = world.level
  @designs[world.level] = Design {
    placed: world.placed,
    rings: world.sky.rings,
    tilt: world.sky.tilt,
    camp: world.camps.larks,
    second_camp: world.camps.herons,
  }

  if is_solved {
    used = world.pieces_used()
    @fewest[world.level] = min(used, @fewest.get(world.level) else used)
  }
}

// A saved design may have been edited by hand, so it's built again move by move, and any move that
// the rules refuse is left out.
pub fn Progress.world(self, level: Level) -> World {
  var restored = World(level)
  design = @designs.get(level) else return restored
  for orbit in Orbit.all { restored.remove_ring(orbit) }
  _ = restored.set_tilt(design.tilt) catch _ {}
  _ = restored.pitch_camp(:larks, design.camp) catch _ {}
  if design.second_camp is some(tile) {
    _ = restored.pitch_camp(:herons, tile) catch _ {}
  }

  for orbit, lean in design.rings {
    _ = restored.set_ring(orbit, lean) catch _ {}
  }

  for tile, piece in design.placed {
    _ = restored.place(tile, piece) catch _ {}
  }

  restored
}

pub fn Progress.is_helped(self, level: Level) -> Bool { @helped.has(level) }

// Only a level's first hint has a cost. Dewdrop teaches the game, so its hints have none.
pub fn Progress.is_hint_free(self, level: Level) -> Bool { level == :dewdrop or @is_helped(level) }

pub fn Progress.record_hint(edit self, level: Level) {
  // The level is helped from now on, unless it's Dewdrop.
  claim if level == :dewdrop { identical(self, old self) } else { @is_helped(level) }

  // A hint takes away no star that has been earned, and gives none.
  claim every any_level: Level { @stars(any_level) == old @stars(any_level) }

  // It isn't a move, and touches no other level.
  claim identical(self, Progress { ..old self, helped: @helped })
  claim every other: Level {
    other == level or @helped.get(other) == old @helped.get(other)
  }

  if not @is_hint_free(level) { @helped[level] = @stars(level) }
}

pub fn Progress.stars(self, level: Level) -> StarCount {
  before_hint = @helped.get(level) else 0
  pieces = @fewest.get(level) else return before_hint
  max(before_hint, stars_for(level, pieces, @is_helped(level)))
}

pub fn stars_for(level: Level, pieces: Int, is_helped: Bool) -> StarCount {
  claim if level.par is some(par) {
    1 <= result <= 3
      and (result == 3) == (pieces <= par and not is_helped)
      and (result == 1) == (pieces > par + 3)
  } else {
    result == 0
  }

  par = level.par else return 0
  if pieces <= par and not is_helped { 3 } else if pieces <= par + near_par { 2 } else { 1 }
}
