// The keyboard's shortcuts, and the dialogs that they can open.
import widgets/shortcuts { Command }
import ../picture/lens { Lens }
import ../rules/calendar
import ./game
import ./survey
import ./tools { Tool }
import ./walk
import ./year

pub type Dialog = worlds | guide

pub type Action = tool(Tool) | undo | redo | flow | season(Int) | lens | open(Dialog)

pub var dialog: Dialog? = none
var listener = shortcuts.Listener()

live tool_commands = Tool.all
  .filter(tool => tool.is_offered(game.level))
  .map(tool => Command { id: Action.tool(tool), label: tool.label, keys: "{tool.digit}" })

pub live commands = @tool_commands + [
  Command { id: Action.undo, label: "Undo", keys: "mod+z" },
  Command { id: Action.redo, label: "Redo", keys: "mod+shift+z" },
  Command { id: Action.flow, label: "Play or pause", keys: "p" },
  Command { id: Action.season(-1), label: "Last season", keys: "," },
  Command { id: Action.season(1), label: "Next season", keys: "." },
  Command { id: Action.lens, label: "Change the lens", keys: "l" },
  Command { id: Action.open(:worlds), label: "Worlds", keys: "w" },
  Command { id: Action.open(:guide), label: "How to play", keys: "?" },
]

pub fn show(wanted: Dialog?) { @dialog = wanted }

pub fn press(event: KeyEvent) {
  chosen = @listener.press(event, @commands) else return
  match chosen {
    :tool(tool) => game.choose_tool(tool)
    :undo => game.undo()
    :redo => game.redo()
    :flow => year.toggle_flow()
    :season(step) => walk.show_season(calendar.after(year.season, step))
    :lens => survey.choose_lens(Lens.all[(Int(survey.lens) + 1) % Lens.all.size])
    :open(wanted) => show(wanted)
  }
}
