// How to play.
import widgets/dialog
import widgets/shortcuts
import ../rules/calendar { season_count }
import ../rules/climate { coldest_mild, warmest_mild }
import ../state/commands
import ../state/tools { Tool }

pub view Guide(on.close) {
  <dialog.Dialog aria-label="How to play" on.close={on.close()}>
    <h2 tabindex="-1" autofocus>"How to play"</h2>
    <p>
      "The nomads follow spring. Give them a way east round the world that brings them back to "
      "their camp in a year. Drag the planet to turn it, and tap a tile to place a piece. Your own "
      "pieces have a stitched edge, and another tap with the same tool takes one back."
    </p>
    <h3>"The nomads"</h3>
    <p>
      "A year has {season_count} seasons. As each one comes, they stay put or take one step, and "
      "only to land that will be mild, from {coldest_mild}° to {warmest_mild}°, with grazing or a "
      "village. Such tiles are in flower. The dotted line is their best trail, and its numbers "
      "are the seasons."
    </p>
    <h3>"The land"</h3>
    <p>
      "What grows on a tile depends on its year's sunlight and its distance to water. "
      "{Tool.sea.hint} {Tool.mountain.hint} {Tool.village.hint}"
    </p>
    <h3>"The rings"</h3>
    <p>
      "The planet spins under a ring's shadow, so the whole belt is cooled, and forest or ice can "
      "form there. Lean a ring to move its shade between winter and summer. The sentence under its "
      "slider says which it shades."
    </p>
    <details>
      <summary>"Keys"</summary>
      <p>
        "With the focus on the planet, the arrows choose a tile, Enter uses the tool, and + and − "
        "zoom."
      </p>
      <shortcuts.Sheet commands={commands.commands}/>
    </details>
    <footer><button class="primary" on.click={on.close()}>"Close"</button></footer>
  </dialog.Dialog>
}
