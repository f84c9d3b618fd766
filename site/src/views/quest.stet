// The level's aim, how near the player is to it, and what to try next.
import icons { Icon }
import ../state/game
import ../state/viewpoint
import ../state/walk
import ./stars { Stars }
import ./wording

pub view Quest() {
  <section class="panel quest" aria-label="The nomads' circuit">
    <header>
      <h2>{game.world.level.title}</h2>
      if game.world.level.par is not none { <Stars count={game.progress.stars(game.world.level)}/> }
    </header>
    <p class="muted story">{wording.story_of(game.world.level)}</p>
    <label class="progress">
      <span><strong>"{game.percent}%"</strong>" of the way round"</span>
      <progress max="100" value={game.percent}></progress>
    </label>
    <div class="outlook" class.whole={game.route.is_circuit} role="status">
      <p class="verdict">{wording.verdict(game.outlook)}</p>
      <p class="muted advice">{wording.advice(game.outlook, game.world.level)}</p>
    </div>
    if game.world.level.par is some(par) {
      <p class="muted tally">
        "{game.world.pieces_used().with_noun("piece", "pieces")} used. Par is {par}."
      </p>
    }
    <div class="actions">
      if not game.route.is_circuit {
        <button on.click={show_the_break()}><Icon name={icons.locate_fixed}/>"Show me"</button>
      }
      if walk.is_out {
        <button on.click={walk.call_off()}><Icon name={icons.tent}/>"Back to camp"</button>
      } else {
        <button class.primary={game.route.is_circuit} on.click={walk.set_out()}>
          <Icon name={icons.footprints}/>"Set out"
        </button>
      }
    </div>
  </section>
}

fn show_the_break() {
  barrier = game.outlook.barriers().first() else return viewpoint.glide_to(game.route.trail.end())
  viewpoint.glide_to(barrier.tile)
  walk.show_season(barrier.season)
}
