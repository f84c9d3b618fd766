import widgets/toasts
import widgets/tooltips
import ./state/walk
import ./views/homecoming { Homecoming }
import ./views/quest { Quest }
import ./views/stage { Stage }
import ./views/toolbar { Toolbar }
import ./views/year_bar { YearBar }

view Page() {
  <main class="dark">
    <header class="masthead"><h1>"A Small Ringed World"</h1></header>
    <Stage/>
    <div class="dock panel">
      <Toolbar/>
      <YearBar/>
    </div>
    <div class="rail start"><Quest/></div>
    if walk.is_homecoming { <Homecoming/> }
    <toasts.ToastList/>
    <tooltips.Tooltips/>
  </main>
}
