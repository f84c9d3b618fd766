import icons
import widgets/toasts
import widgets/tooltips
import ./state/walk
import ./views/atlas { Atlas }
import ./views/homecoming { Homecoming }
import ./views/icon_button { IconButton }
import ./views/overview { Overview }
import ./views/quest { Quest }
import ./views/sky_panel { SkyPanel }
import ./views/stage { Stage }
import ./views/tile_card { TileCard }
import ./views/toolbar { Toolbar }
import ./views/year_bar { YearBar }

view Page() {
  var is_choosing = false

  <main class="dark">
    <header class="masthead">
      <h1>"A Small Ringed World"</h1>
      <IconButton label="Worlds" icon={icons.orbit} on.click={@is_choosing = true}/>
    </header>
    <Stage/>
    <div class="dock panel">
      <Toolbar/>
      <YearBar/>
    </div>
    <div class="rail left-rail"><Quest/><Overview/></div>
    <div class="rail right-rail"><TileCard/><SkyPanel/></div>
    if @is_choosing { <Atlas on.close={@is_choosing = false}/> }
    if walk.is_homecoming { <Homecoming/> }
    <toasts.ToastList/>
    <tooltips.Tooltips/>
  </main>
}
