// Undo and Redo. A move is one step, and so is a whole drag of a slider.
import extra/undo
import ../rules/world { World }

// A slide only becomes a step when it ends, since it may end where it began.
pub type History { steps: undo.History<World>, before_slide: World? = none }

pub fn History.new() -> History { History { steps: undo.History<World>.new() } }

// Each of the rest is given the world as it stands, before any change.
pub fn History.can_undo(self, world: World) -> Bool { @has_slid(world) or @steps.can_undo() }

pub fn History.can_redo(self, world: World) -> Bool { not @has_slid(world) and @steps.can_redo() }

pub fn History.record_move(edit self, world: World) {
  @end_slide(world)
  @steps.record(world)
}

pub fn History.record_slide(edit self, world: World) {
  if @before_slide is none { @before_slide = world }
}

pub fn History.end_slide(edit self, world: World) {
  if @before_slide.take() is some(before) and before != world { @steps.record(before) }
}

// These return false if there's no step to take.
pub fn History.undo(edit self, edit world: World) -> Bool {
  @end_slide(world)
  @steps.undo(edit world)
}

pub fn History.redo(edit self, edit world: World) -> Bool {
  @end_slide(world)
  @steps.redo(edit world)
}

fn History.has_slid(self, world: World) -> Bool {
  @before_slide is some(before) and before != world
}
