// Greets the nomads when they've been all the way round.
import widgets/dialog
import ../rules/calendar
import ../rules/levels { Level }
import ../rules/progress { stars_for }
import ../state/featured
import ../state/forecast
import ../state/game
import ../state/saving
import ../state/walk
import ./stars { Stars }
import ./wording

pub view Homecoming() {
  level = game.level
  used = game.world.pieces_used()

  <dialog.Dialog aria-label="Home again" on.close={walk.dismiss_homecoming()}>
    <h2>"Home again"</h2>
    <p>
      if forecast.meeting is some(fair) {
        steps = forecast.routes.bands()
          .map(band => "the {band.label} in {forecast.routes.of(band).trail.moves} steps")
        "Both bands went round the world, {steps.join(" and ")}. "
        "They met at the fair in {calendar.name(fair.season)}."
      } else {
        "The nomads went round the world in {featured.route.trail.moves} steps, and it was spring all the way."
      }
    </p>
    if level.par is some(par) {
      <p class="result">
        <Stars count={stars_for(level, used, saving.is_helped)}/>
        <span>
          "You used {used.with_noun("piece", "pieces")}. {wording.par_line(par, saving.is_helped)}"
        </span>
      </p>
    }
    <footer>
      <button on.click={walk.dismiss_homecoming()}>"Keep watching"</button>
      if Level.all.get(Int(level) + 1) is some(next) {
        <button class="primary" autofocus on.click={game.open(next)}>"Next: {next.title}"</button>
      }
    </footer>
  </dialog.Dialog>
}
