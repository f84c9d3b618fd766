// What's kept in the browser, and shared with the player's other tabs.
import storage
import widgets/toasts
import ../rules/levels { Level }
import ../rules/progress { Progress }
import ./forecast
import ./game

live slot = storage.slot("progress", Progress {}, on.outside_change: take_up_other_tabs_work())
pub live progress = @slot.value
pub live is_helped = @progress.is_helped(game.level)

// No move of any kind is left unsaved. Every test of the page checks this after each event.
tested claim @progress.world(game.level) == game.world

// This only looks once. If the save is damaged later, the slot keeps what it last read, so nothing
// starts afresh.
task tell_of_unreadable_save {
  if not @slot.is_unreadable { return }
  toasts.show(
    "Your saved worlds couldn't be read, so the game has started afresh.",
    kind: :warning,
    duration: 0s,
  )
}

pub fn record_world() {
  (ours, is_solved) = (game.world, forecast.is_solved)
  @slot.change(it => it.record(ours, is_solved))

  // `change` reads the newest save before it writes. If that's from another tab, and we hadn't
  // heard of it yet, `take_up_other_tabs_work` has just run and put their world on the screen. But
  // ours was then saved over theirs, so ours has to be shown again, or the move would seem lost.
  if game.world != ours { game.switch_to(ours) }
}

// This isn't a move, so Undo doesn't take it back.
pub fn record_hint(level: Level) { @slot.change(it => it.record_hint(level)) }

fn take_up_other_tabs_work() {
  theirs = @progress.world(game.level)
  if theirs != game.world { game.switch_to(theirs) }
}
