// Greets the nomads when they've been all the way round.
import widgets/dialog
import ../state/game
import ../state/walk

pub view Homecoming() {
  <dialog.Dialog aria-label="Home again" on.close={walk.dismiss_homecoming()}>
    <h2>"Home again"</h2>
    <p>
      "The nomads went round the world in {game.route.trail.moves} steps, and it was spring all the way."
    </p>
    <footer>
      <button on.click={walk.dismiss_homecoming()}>"Keep watching"</button>
    </footer>
  </dialog.Dialog>
}
