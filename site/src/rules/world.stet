// A level with the player's pieces on it. Every change goes through here, so the claims on World
// hold whatever the page does.
import json { Json }
import ./bands { Band, ByBand }
import ./globe { Tile, tile_count }
import ./levels { Level, has_first_ring, old_ground, starting_camps, stock }
import ./sky { Lean, Orbit, Sky, Tilt }
import ./terrain { Ground, Terrain }

pub table Piece | ground: Ground {
  sea           | :sea
  mountain      | :mountain
  village       | :village
}

pub Piece is Json

pub type Refusal =
  | old_ground
  | camp_is_there
  | other_camp_is_there
  | none_left
  | not_open
  | fixed_by_level

pub type World {
  pub readonly level: Level,
  pub readonly placed: Map<Tile, Piece>,
  pub readonly sky: Sky,
  pub readonly camps: ByBand<Tile>,
}
  // The player never has more on the board than the level gave.
  claim every piece: Piece {
    @placed.values().count(it => it == piece) <= allowance(@level, piece)
  }
  claim @sky.rings.size <= stock(@level).rings
  // Old seas and mountains are never covered, and each camp is on open land of its own.
  claim every tile, _ in @placed { old_ground(@level, tile) == :open }
  claim every band: Band {
    if @camps.get(band) is some(camp) {
      old_ground(@level, camp) == :open and not @placed.has(camp)
    }
  }
  claim @camps.herons != @camps.larks
  claim @sky.brightness == @level.brightness
  claim @level == :sandbox or (@sky.tilt == @level.tilt and @camps == starting_camps(@level))

pub fn World.new(level: Level) -> World {
  var sky = Sky { tilt: level.tilt, brightness: level.brightness }
  if has_first_ring(level) { sky.rings[:inner] = 0 }
  World { level, placed: Map(), sky, camps: starting_camps(level) }
}

pub fn allowance(level: Level, piece: Piece) -> Size {
  match piece {
    :sea => stock(level).seas
    :mountain => stock(level).mountains
    :village => stock(level).villages
  }
}

pub fn World.left(self, piece: Piece) -> Int {
  allowance(@level, piece) - @placed.values().count(it => it == piece)
}

pub fn World.rings_left(self) -> Int { stock(@level).rings - @sky.rings.size }

// A ring that came with the world isn't counted.
pub fn World.pieces_used(self) -> Int {
  @placed.size + (if has_first_ring(@level) { 0 } else { @sky.rings.size })
}

pub fn World.ground(self, tile: Tile) -> Ground {
  claim if old_ground(@level, tile) != :open { result == old_ground(@level, tile) }
  claim if @camps.has(tile) { result == :open }

  if @placed.get(tile) is some(piece) { piece.ground } else { old_ground(@level, tile) }
}

pub fn World.terrain(self) -> Terrain {
  claim every tile: Tile { result[tile] == @ground(tile) }

  List.filled_by(tile_count, tile => @ground(tile))
}

// Puts a piece on a tile. Any other piece that was there goes back to the stock.
pub fn World.place(edit self, tile: Tile, piece: Piece) {
  claim succeeds
    == (old_ground(@level, tile) == :open and not @camps.has(tile) and old @left(piece) > 0)
  claim if fails { identical(self, old self) } else { @ground(tile) == piece.ground }
  claim every other: Tile { other == tile or @ground(other) == old @ground(other) }
  claim identical(self, World { ..old self, placed: @placed })

  if old_ground(@level, tile) != :open { fail Refusal.old_ground }
  if @camps.has(tile) { fail Refusal.camp_is_there }
  if @left(piece) <= 0 { fail Refusal.none_left }
  @placed[tile] = piece
}

pub fn World.clear(edit self, tile: Tile) {
  claim succeeds == (old_ground(@level, tile) == :open)
  claim if fails { identical(self, old self) } else { @ground(tile) == :open }
  claim every other: Tile { other == tile or @ground(other) == old @ground(other) }
  claim identical(self, World { ..old self, placed: @placed })

  if old_ground(@level, tile) != :open { fail Refusal.old_ground }
  _ = @placed.swap_remove(tile)
}

// Adds a ring, or leans the one that's already in this orbit.
pub fn World.set_ring(edit self, orbit: Orbit, lean: Lean) {
  claim succeeds == (old @sky.rings.has(orbit) or old @sky.rings.size < stock(@level).rings)
  claim if fails { identical(self, old self) } else { @sky.rings.get(orbit) == lean }
  claim differs_only_in_ring(self, old self, orbit)

  if not @sky.rings.has(orbit) and @rings_left() <= 0 { fail Refusal.none_left }
  @sky.rings[orbit] = lean
}

pub fn World.remove_ring(edit self, orbit: Orbit) {
  claim not @sky.rings.has(orbit) and differs_only_in_ring(self, old self, orbit)

  _ = @sky.rings.swap_remove(orbit)
}

spec fn differs_only_in_ring(after: World, before: World, orbit: Orbit) -> Bool {
  after.level == before.level
    and after.camps == before.camps
    and after.sky.tilt == before.sky.tilt
    and identical(after.placed, before.placed)
    and every other: Orbit {
      other == orbit or after.sky.rings.get(other) == before.sky.rings.get(other)
    }
}

pub fn World.set_tilt(edit self, tilt: Tilt) {
  claim succeeds == (@level == :sandbox)
  claim if fails { identical(self, old self) } else { @sky.tilt == tilt }
  claim identical(self, World { ..old self, sky: Sky { ..old @sky, tilt: @sky.tilt } })

  if @level != :sandbox { fail Refusal.fixed_by_level }
  @sky.tilt = tilt
}

// Moves a band's camp. The Herons come into the world when theirs is first pitched.
pub fn World.pitch_camp(edit self, band: Band, tile: Tile) {
  claim succeeds
    == (@level == :sandbox and old @ground(tile) == :open and old @camps.get(band.other()) != tile)
  claim if fails { identical(self, old self) } else { @camps.get(band) == tile }
  claim @camps.get(band.other()) == old @camps.get(band.other())
  claim identical(self, World { ..old self, camps: @camps })

  if @level != :sandbox { fail Refusal.fixed_by_level }
  if @ground(tile) != :open { fail Refusal.not_open }
  if @camps.get(band.other()) == tile { fail Refusal.other_camp_is_there }
  match band {
    :larks => @camps.larks = tile
    :herons => @camps.herons = tile
  }
}

pub fn World.remove_herons(edit self) {
  claim succeeds == (@level == :sandbox)
  claim if fails { identical(self, old self) } else { @camps == ByBand { larks: old @camps.larks } }
  claim identical(self, World { ..old self, camps: @camps })

  if @level != :sandbox { fail Refusal.fixed_by_level }
  @camps.herons = none
}
