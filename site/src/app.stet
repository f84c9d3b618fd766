// The page's layout. The rules are in rules/, what the page knows is in state/, and the drawing is
// in picture/.
import icons { Icon }
import widgets/dialog
import widgets/toasts
import widgets/tooltips
import ./state/commands
import ./state/game
import ./state/presses
import ./state/saving
import ./state/start_over
import ./state/walk
import ./views/atlas { Atlas }
import ./views/guide { Guide }
import ./views/homecoming { Homecoming }
import ./views/icon_button { IconButton }
import ./views/overview { Overview }
import ./views/quest { Quest }
import ./views/sky_panel { SkyPanel }
import ./views/stage { Stage }
import ./views/tile_card { TileCard }
import ./views/toolbar { Toolbar }
import ./views/year_bar { YearBar }

// The player's own world is never cleared unless they say yes.
claim before game.reset(level) { level != :sandbox or dialog.confirm returned true }

// Nor is a world marked as helped.
claim before saving.record_hint(_) { dialog.confirm returned true }

view Page() {
  <main class="dark" on.mount={presses.watch()} on.keydown={commands.press(event)}>
    <Masthead/>
    <Stage/>
    if game.level == :dewdrop and game.is_untouched {
      <p class="first-steps">"Drag the world to turn it. Tap a dry tile to dig a sea."</p>
    }
    <div class="dock panel"><Toolbar/><YearBar/></div>
    <div class="rail left-rail"><Quest/><Overview/></div>
    <div class="rail right-rail"><SkyPanel/><TileCard/></div>
    match commands.dialog {
      some(:worlds) => <Atlas on.close={commands.show(none)}/>
      some(:guide) => <Guide on.close={commands.show(none)}/>
      none => if walk.is_homecoming and not start_over.request.running { <Homecoming/> }
    }
    <dialog.ConfirmDialog/>
    <toasts.ToastList/>
    <tooltips.Tooltips/>
  </main>
}

view Masthead() {
  <header class="masthead">
    <h1>"A Small Ringed World"</h1>
    <button class="small" on.click={commands.show(:worlds)}>
      <Icon name={icons.orbit}/>"Worlds"
    </button>
    <IconButton label="How to play" icon={icons.circle_help} on.click={commands.show(:guide)}/>
  </header>
}
