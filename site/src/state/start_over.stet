// Start over, and the question that comes first in the player's own world.
import widgets/dialog
import ./game

// A puzzle is quickly built again, and the player's own world may not be.
pub action request() {
  skip if running

  level = game.level
  if level != :sandbox or await may_clear_own_world() { game.reset(level) }
}

fn may_clear_own_world() -> Bool {
  farewell = if game.has_two_bands { " The Herons leave." } else { "" }
  await dialog.confirm(
    "Clear your own world?",
    detail: "Its pieces, rings, tilt and camp all go back to the start.{farewell}",
    accept: "Clear it",
    decline: "Keep it",
    is_destructive: true,
  )
}
