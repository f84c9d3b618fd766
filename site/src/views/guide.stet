// How to play.
import widgets/dialog
import widgets/shortcuts
import ../rules/calendar { season_count }
import ../rules/climate { coldest_mild, warmest_mild }
import ../rules/progress { near_par }
import ../state/commands
import ../state/tools { Tool }

pub view Guide(on.close) {
  <dialog.Dialog aria-label="How to play" on.close={on.close()}>
    <h2 tabindex="-1" autofocus>"How to play"</h2>
    <p>
      "The nomads follow spring. Give them a way east round the world that brings them back to "
      "their camp in a year. Drag the planet to turn it, and tap a tile to place a piece. Your own "
      "pieces have a stitched edge, and another tap with the same tool takes one back."
    </p>
    <h3>"The nomads"</h3>
    <p>
      "A year has {season_count} seasons. As each one comes, they stay put or take one step, and "
      "only to land that will be mild, from {coldest_mild}° to {warmest_mild}°, with grazing or a "
      "village. Such tiles are in flower. The dotted line is their best trail, and its numbers "
      "are the seasons."
    </p>
    <h3>"The land"</h3>
    <p>
      "What grows on a tile depends on its year's sunlight and its distance to water. "
      "{Tool.sea.purpose} {Tool.mountain.purpose} {Tool.village.purpose}"
    </p>
    <h3>"The rings"</h3>
    <p>
      "The planet spins under a ring's shadow, so the whole belt is cooled, and forest or ice can "
      "form there. Lean a ring to move its shade between winter and summer. The sentence under its "
      "slider says which it shades."
    </p>
    <h3>"Two bands"</h3>
    <p>
      "Some worlds have two bands, and each needs a circuit from its own camp. The Larks' trail is "
      "dashed, with round stops, and the Herons' is solid, with square ones. They may share any "
      "tile, and no piece goes on either camp. While a circuit is broken, the panel, the signs and "
      "Show me are for that band. If both are, it's the Larks until you choose the Herons."
    </p>
    <h3>"The fair"</h3>
    <p>
      "A world with two bands is only solved, and only earns stars, with a fair: both spend the "
      "same season on the same village, each in the course of a circuit. They'll leave their own "
      "trails to get there. Once both circuits are unbroken, a pin marks where a village would make "
      "a fair. If they never meet, two pins mark where they come nearest. Set out walks both bands, "
      "and each stops where its trail breaks."
    </p>
    <p>
      "In your own world, Second camp pitches or moves the Herons' camp on open land. Tap that camp "
      "with it, or start over, and they leave."
    </p>
    <h3>"Stars and hints"</h3>
    <p>
      "Solve a world with par's number of pieces to earn three stars. Up to {near_par} more pieces "
      "earn two, and any more earn one. Rings count as pieces, except on Dewdrop. A world keeps the "
      "most stars that it has earned."
    </p>
    <p>
      "A hint costs the third star. Once you've taken one on a world, a solution there earns two "
      "stars at most, even after Undo or Start over. Dewdrop's hints are free, and so are the "
      "panel's advice, the signs, the pins and Show me."
    </p>
    <details>
      <summary>"Keys"</summary>
      <p>
        "With the focus on the planet, the arrows choose a tile, Enter uses the tool, and + and − "
        "zoom."
      </p>
      <shortcuts.Sheet commands={commands.commands}/>
    </details>
    <footer><button class="primary" on.click={on.close()}>"Close"</button></footer>
  </dialog.Dialog>
}
