import ./views/stage { Stage }
import ./views/year_bar { YearBar }

view Page() {
  <main class="dark">
    <Stage/>
    <div class="dock panel">
      <YearBar/>
    </div>
  </main>
}
