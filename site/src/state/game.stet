// The world that's being played, and all that follows from it.
import storage
import widgets/dialog
import widgets/toasts
import ../rules/bands { Band }
import ../rules/forecast { forecast_for }
import ../rules/globe { Tile }
import ../rules/levels { Level }
import ../rules/outlook { outlook_of }
import ../rules/progress { Progress }
import ../rules/shadow { BareSky }
import ../rules/sky { Lean, Orbit, Tilt }
import ../rules/sunlight { Sunlight }
import ../rules/world { Refusal, World }
import ./history { History }
import ./tools { Tool, explain }

live saved = storage.slot("progress", Progress {}, on.outside_change: take_up_other_tabs_work())
pub live progress = @saved.value

pub var world = @saved.value.world(@saved.value.level)
pub var tool = Tool.sea

// No move of any kind is left unsaved. Every test of the page checks this after each event.
tested claim @progress.world(@world.level) == @world

var history = History()
pub live can_undo = @history.can_undo(@world)
pub live can_redo = @history.can_redo(@world)
pub live is_untouched = @world == World(@world.level)
pub live is_helped = @progress.is_helped(@world.level)

// Sunlight is the slow part, and is only worked out again when the sky changes.
live sky = @world.sky
live sunlight = Sunlight.under(@sky)
live forecast = forecast_for(@world, @sunlight)
pub live climate = @forecast.climate
pub live routes = @forecast.routes
pub live meeting = @forecast.meeting
pub live is_solved = @forecast.is_solved()
pub live has_two_bands = @world.camps.herons is not none

// The panel's sentence, the signs and the camera go by one band at a time.
var chosen_band = Band.larks
pub live featured_band = @forecast.featured_band(@chosen_band)
pub live featured_route = @routes.of(@featured_band)
pub live outlook = outlook_of(@forecast, @featured_route)

// This doesn't follow the rings, so sliding one doesn't work out the others' shadows again.
live tilt = @sky.tilt
live brightness = @sky.brightness
pub live bare_sky = BareSky(@tilt, @brightness)

// This only looks once. If the save is damaged later, the slot keeps what it last read, so nothing
// starts afresh.
task tell_of_unreadable_save {
  if not @saved.is_unreadable { return }
  toasts.show(
    "Your saved worlds couldn't be read, so the game has started afresh.",
    kind: :warning,
    duration: 0s,
  )
}

task forget_choice_of_band {
  restart on @has_two_bands

  @chosen_band = :larks
}

pub fn open(level: Level) {
  if level == @world.level { return }
  switch_to(@progress.world(level))
  @tool = :sea
  @chosen_band = :larks
  save()
}

pub fn choose_tool(chosen: Tool) { @tool = chosen }

pub fn choose_band(chosen: Band) { @chosen_band = chosen }

pub fn use_tool(tile: Tile) {
  held = @tool
  make_move(world => held.apply(edit world, tile))
}

pub fn add_ring(orbit: Orbit) { make_move(world => world.set_ring(orbit, 0)) }

pub fn remove_ring(orbit: Orbit) { make_move(world => world.remove_ring(orbit)) }

pub fn slide_ring(orbit: Orbit, lean: Lean) {
  slide(world => world.set_ring(orbit, lean))
}

pub fn slide_tilt(tilt: Tilt) { slide(world => world.set_tilt(tilt)) }

pub fn end_slide() { @history.end_slide(@world) }

// This isn't a move, so it stays out of the history.
pub fn record_hint(level: Level) { @saved.change(it => it.record_hint(level)) }

// A puzzle is quickly built again, and the player's own world may not be.
pub action start_over() {
  skip if running

  level = @world.level
  if level != :sandbox or await may_clear_own_world() { reset(level) }
}

fn may_clear_own_world() -> Bool {
  farewell = if @has_two_bands { " The Herons leave." } else { "" }
  await dialog.confirm(
    "Clear your own world?",
    detail: "Its pieces, rings, tilt and camp all go back to the start.{farewell}",
    accept: "Clear it",
    decline: "Keep it",
    is_destructive: true,
  )
}

fn reset(level: Level) { make_move(world => world = World(level)) }

pub fn undo() {
  if @history.undo(edit @world) { save() }
}

pub fn redo() {
  if @history.redo(edit @world) { save() }
}

fn make_move(change: fn(edit World) fails Refusal) {
  changed = attempt(change) else return
  @history.record_move(@world)
  @world = changed
  save()
}

fn slide(change: fn(edit World) fails Refusal) {
  changed = attempt(change) else return
  @history.record_slide(@world)
  @world = changed
  save()
}

// The world as a change would leave it. That's none if it would be the same, or if the change is
// refused, and then the player is told why.
fn attempt(change: fn(edit World) fails Refusal) -> World? {
  var changed = copy @world
  change(edit changed) catch refusal {
    toasts.show(explain(refusal), duration: 3s)
    return none
  }

  if changed == @world { none } else { changed }
}

fn switch_to(other: World) {
  @world = other
  @history = History()
}

fn save() {
  (current, is_won) = (@world, @is_solved)
  @saved.change(it => it.record(current, is_won))

  // If that came upon another tab's save, such as a hint, it took up their world but saved ours.
  if @world != current { @world = current }
}

// Undo starts afresh, or it would erase what the other tab did.
fn take_up_other_tabs_work() {
  theirs = @progress.world(@world.level)
  if theirs != @world { switch_to(theirs) }
}
