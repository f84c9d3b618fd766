// The level's aim, how near the player is to it, and what to try next.
import icons { Icon }
import ../state/game
import ../state/viewpoint
import ../state/walk
import ./wording

pub view Quest() {
  <section class="panel quest" aria-label="The nomads' circuit">
    <h2>{game.world.level.title}</h2>
    <p class="muted story">{wording.story_of(game.world.level)}</p>
    <label class="progress">
      <span><strong>"{game.percent}%"</strong>" of the way round"</span>
      <progress max="100" value={game.percent}></progress>
    </label>
    <div class="outlook" class.whole={game.route.is_circuit} role="status">
      <p class="verdict">{wording.verdict(game.outlook)}</p>
      <p class="muted advice">{wording.advice(game.outlook, game.world.level)}</p>
    </div>
    <div class="actions">
      if not game.route.is_circuit {
        <button on.click={show_the_break()}><Icon name={icons.locate_fixed}/>"Show me"</button>
      }
      if walk.is_out {
        <button on.click={walk.call_off()}><Icon name={icons.tent}/>"Back to camp"</button>
      } else {
        <button class.primary={game.route.is_circuit} on.click={walk.set_out()}>
          <Icon name={icons.footprints}/>"Set out"
        </button>
      }
    </div>
  </section>
}

fn show_the_break() {
  barrier = game.outlook.barriers().first() else return viewpoint.glide_to(game.route.trail.end())
  viewpoint.glide_to(barrier.tile)
  walk.show_season(barrier.season)
}
