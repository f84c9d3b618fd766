// Gives away one part of a solution at a time, and only when it's asked to.
import widgets/dialog
import ../rules/globe { Tile }
import ../rules/solutions { Hint, next_hint }
import ./forecast
import ./game
import ./saving
import ./viewpoint

var asked: Hint? = none

// A hint stays until it has been followed, so the player can turn the globe and choose a tool.
pub live showing = if @asked == next_hint(game.world) and not forecast.is_solved {
  @asked
} else {
  none
}

pub live tile: Tile? = if @showing is some(:piece(at, _)) { at } else { none }

// No hint shows until it has been paid for. Every test of the page checks this after each event.
tested claim @showing is none or game.level == :dewdrop or saving.is_helped

task forget_on_leaving {
  restart on game.level

  @asked = none
}

pub action ask() {
  skip if running

  if not saving.progress.is_hint_free(game.level) {
    // Another tab may solve the world while the question is open, and leave no hint to pay for.
    if not await is_worth_a_star() or forecast.is_solved { return }
    saving.record_hint(game.level)
  }

  @asked = next_hint(game.world)
  if @tile is some(at) { viewpoint.glide_to(at) }
}

// A yes can't be taken back, so the focus starts on the other button.
fn is_worth_a_star() -> Bool {
  await dialog.confirm(
    "Take a hint?",
    detail: if saving.progress.stars(game.level) == 3 {
      "You keep your three stars here, but a new solution will earn two at most."
    } else {
      "This world will have two stars at most."
    },
    accept: "Show the hint",
    decline: "Keep trying",
    is_destructive: true,
  )
}
