// The world that's being played, and the moves that change it.
import widgets/toasts
import ../rules/globe { Tile }
import ../rules/levels { Level }
import ../rules/sky { Lean, Orbit, Tilt }
import ../rules/world { Refusal, World }
import ./history { History }
import ./saving
import ./tools { Tool, explain }

pub var world = saving.progress.world(saving.progress.level)
pub live level = @world.level
pub live is_untouched = @world == World(@level)
pub live has_two_bands = @world.camps.herons is not none

pub var tool = Tool.sea

var history = History()
pub live can_undo = @history.can_undo(@world)
pub live can_redo = @history.can_redo(@world)

pub fn open(level: Level) {
  if level == @level { return }
  switch_to(saving.progress.world(level))
  @tool = :sea
  saving.record_world()
}

// This isn't a move. Undo starts afresh, or it would lead to another level, or erase what another
// tab did.
pub fn switch_to(other: World) {
  @world = other
  @history = History()
}

pub fn choose_tool(chosen: Tool) { @tool = chosen }

pub fn use_tool(tile: Tile) {
  held = @tool
  make_move(world => held.apply(edit world, tile))
}

pub fn add_ring(orbit: Orbit) { make_move(world => world.set_ring(orbit, 0)) }

pub fn remove_ring(orbit: Orbit) { make_move(world => world.remove_ring(orbit)) }

pub fn slide_ring(orbit: Orbit, lean: Lean) { slide(world => world.set_ring(orbit, lean)) }

pub fn slide_tilt(tilt: Tilt) { slide(world => world.set_tilt(tilt)) }

pub fn end_slide() { @history.end_slide(@world) }

pub fn reset(level: Level) { make_move(world => world = World(level)) }

pub fn undo() {
  if @history.undo(edit @world) { saving.record_world() }
}

pub fn redo() {
  if @history.redo(edit @world) { saving.record_world() }
}

fn make_move(change: fn(edit World) fails Refusal) {
  changed = attempt(change) else return
  @history.record_move(@world)
  @world = changed
  saving.record_world()
}

fn slide(change: fn(edit World) fails Refusal) {
  changed = attempt(change) else return
  @history.record_slide(@world)
  @world = changed
  saving.record_world()
}

// The world as a change would leave it. That's none if it would be the same, or if the change is
// refused, and then the player is told why.
fn attempt(change: fn(edit World) fails Refusal) -> World? {
  var changed = copy @world
  change(edit changed) catch refusal {
    toasts.show(explain(refusal), duration: 3s)
    return none
  }

  if changed == @world { none } else { changed }
}
