// The pieces to place, and the buttons that take changes back.
import icons { Drawing, Icon }
import ../state/game
import ../state/start_over
import ../state/tools { Tool }
import ./icon_button { IconButton }

table icon_of(tool: Tool) -> Drawing {
  :sea         => icons.waves
  :mountain    => icons.mountain_snow
  :village     => icons.house
  :camp        => icons.tent
  :second_camp => icons.tent_tree
  :look        => icons.search
}

pub view Toolbar() {
  <div class="toolbar">
    <div class="tools" role="group" aria-label="Tools">
      for tool in Tool.all if tool.is_offered(game.level) { <ToolButton tool={tool}/> }
    </div>
    <div class="history">
      <IconButton
        label="Undo"
        icon={icons.undo_2}
        disabled={not game.can_undo}
        on.click={game.undo()}
      />
      <IconButton
        label="Redo"
        icon={icons.redo_2}
        disabled={not game.can_redo}
        on.click={game.redo()}
      />
      <IconButton
        label="Start over"
        icon={icons.rotate_ccw}
        disabled={game.is_untouched}
        on.click={start_over.request()}
      />
    </div>
    <p class="purpose muted">{game.tool.purpose}</p>
  </div>
}

view ToolButton(tool: Tool) {
  <button
    class="plain tool tool-{tool.name}"
    aria-pressed={game.tool == tool}
    on.click={game.choose_tool(tool)}
  >
    <Icon name={icon_of(tool)}/>
    <span>{tool.label}</span>
    if tool.piece is some(piece) and game.level != :sandbox {
      <span class="left">"{game.world.left(piece)}"<span class="sr-only">" left"</span></span>
    }
  </button>
}
