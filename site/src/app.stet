import widgets/toasts
import widgets/tooltips
import ./views/stage { Stage }
import ./views/toolbar { Toolbar }
import ./views/year_bar { YearBar }

view Page() {
  <main class="dark">
    <Stage/>
    <div class="dock panel">
      <Toolbar/>
      <YearBar/>
    </div>
    <toasts.ToastList/>
    <tooltips.Tooltips/>
  </main>
}
