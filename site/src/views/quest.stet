// The level's aim, how near the player is to it, and what to try next.
import icons { Icon }
import ../state/game
import ../state/hints
import ../state/viewpoint
import ../state/walk
import ./stars { Stars }
import ./wording

pub view Quest() {
  <section class="panel quest" aria-label="The nomads' circuit">
    <header>
      <h2>{game.world.level.title}</h2>
      if game.world.level.par is not none { <Stars count={game.progress.stars(game.world.level)}/> }
    </header>
    <p class="muted story">{wording.story_of(game.world.level)}</p>
    <p class="aim">"Give the nomads a way east round the world, and home again in a year."</p>
    <label class="progress">
      <span><strong>"{game.percent}%"</strong>" of the way round"</span>
      <progress max="100" value={game.percent}></progress>
    </label>
    <div class="outlook" class.whole={game.route.is_circuit} role="status">
      <p class="verdict">{wording.verdict(game.outlook)}</p>
      if hints.showing is some(hint) {
        <p class="hint">{wording.hint(hint, game.world)}</p>
      } else {
        <p class="muted advice">{wording.advice(game.outlook, game.world.level)}</p>
      }
    </div>
    if game.world.level.par is some(par) { <Tally par={par}/> }
    <Actions/>
  </section>
}

view Tally(par: Int) {
  <div class="tally">
    <p class="muted">
      "{game.world.pieces_used().with_noun("piece", "pieces")} used. Par is {par}."
    </p>
    if not game.route.is_circuit {
      <button class="link" on.click={hints.ask()}>"Hint"</button>
    }
  </div>
}

view Actions() {
  <div class="actions">
    if not game.route.is_circuit {
      <button on.click={show_the_break()}><Icon name={icons.locate_fixed}/>"Show me"</button>
    }
    <button
      class.primary={game.route.is_circuit and not walk.is_out}
      on.click={if walk.is_out { walk.call_off() } else { walk.set_out() }}
    >
      <Icon name={if walk.is_out { icons.tent } else { icons.footprints }}/>
      if walk.is_out { "Back to camp" } else { "Set out" }
    </button>
  </div>
}

fn show_the_break() {
  barrier = game.outlook.barriers().first() else return viewpoint.glide_to(game.route.trail.end())
  viewpoint.glide_to(barrier.tile)
  walk.show_season(barrier.season)
}
