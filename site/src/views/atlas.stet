// The list of worlds to choose from.
import widgets/dialog
import ../rules/levels { Level }
import ../state/game
import ../state/saving
import ./stars { Stars }
import ./wording

pub view Atlas(on.close) {
  <dialog.Dialog aria-label="Worlds" on.close={on.close()}>
    <h2>"Worlds"</h2>
    <ul>
      for level in Level.all {
        <li>
          <button
            class="plain"
            aria-label={level.title}
            aria-current={level == game.level}
            autofocus={level == game.level}
            on.click={
              game.open(level)
              on.close()
            }
          >
            <span class="orb orb-{level.name}"></span>
            <span class="about">
              <strong>{level.title}</strong>
              <small>{wording.story_of(level)}</small>
            </span>
            if level.par is not none { <Stars count={saving.progress.stars(level)}/> }
          </button>
        </li>
      }
    </ul>
    <footer><button on.click={on.close()}>"Close"</button></footer>
  </dialog.Dialog>
}
