import ../rules/helpers { world_with }
import ../rules/sky { Tilt }

fn slide(edit history: History, edit world: World, tilts: [Tilt]) {
  for tilt in tilts {
    history.record_slide(world)
    world.set_tilt(tilt)
  }
}

test "a move in the middle of a slide ends it, and each is one step" {
  var history = History(), world = World(:sandbox)
  slide(edit history, edit world, [30, 40])
  history.record_move(world)
  world.place(27, :sea)
  expect history.undo(edit world) and world == world_with(:sandbox, tilt: 40)
  expect history.undo(edit world) and world == World(:sandbox)
  expect not history.can_undo(world) and not history.undo(edit world)
}

test "a slide can be undone before it ends, and hides Redo only while it's away from its start" {
  var history = History(), world = World(:sandbox)
  slide(edit history, edit world, [40])
  expect history.undo(edit world) and world == World(:sandbox)
  slide(edit history, edit world, [30])
  expect history.can_undo(world) and not history.can_redo(world)
  slide(edit history, edit world, [24])
  expect not history.can_undo(world) and history.can_redo(world)
  expect history.redo(edit world) and world.sky.tilt == 40
}
