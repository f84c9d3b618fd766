// Gives away one part of a solution at a time, and only when it's asked to.
import ../rules/globe { Tile }
import ../rules/solutions { Hint, next_hint }
import ./game
import ./viewpoint

var asked: Hint? = none

// A hint stays until it has been followed, so the player can turn the globe and choose a tool.
pub live showing = if @asked == next_hint(game.world) and not game.is_solved {
  @asked
} else {
  none
}

pub live tile: Tile? = if @showing is some(:piece(at, _)) { at } else { none }

live level = game.world.level

task forget_on_leaving {
  restart on @level

  @asked = none
}

pub fn ask() {
  @asked = next_hint(game.world)
  if @tile is some(at) { viewpoint.glide_to(at) }
}
