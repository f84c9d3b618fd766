// What the player is studying: one tile, and the lens through which the whole planet is seen.
import ../picture/landscape { Landscape }
import ../picture/lens { Lens }
import ../rules/globe { Tile }
import ./forecast
import ./game
import ./year

pub var lens = Lens.land

// How the planet will look once it has caught up with the last change.
pub live landscape = Landscape.of(forecast.climate, year.season, @lens)

// This is the tile that a mouse is over, if any.
pub var pointed: Tile? = none
var last_pointed: Tile? = none

// The card keeps its tile when the pointer leaves the planet, so that it can be read.
pub live tile = @last_pointed else game.world.camps.larks

pub fn choose_lens(chosen: Lens) { @lens = chosen }

pub fn point_at(target: Tile?) {
  @pointed = target
  if target is not none { @last_pointed = target }
}
