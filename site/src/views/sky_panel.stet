// The rings, and in the sandbox the planet's tilt.
import icons { Icon }
import ../rules/levels { stock }
import ../rules/sky { Lean, Orbit }
import ../state/forecast
import ../state/game
import ./icon_button { IconButton }
import ./slider { Slider }
import ./wording

pub view SkyPanel() {
  world = game.world
  free_orbits = Orbit.all.filter(orbit => not world.sky.rings.has(orbit))

  <section class="panel" aria-label="Sky">
    <header>
      <h3>"Sky"</h3>
      <p class="muted">"Tilt {world.sky.tilt}° · Sun {world.sky.brightness}%"</p>
    </header>
    if world.level == :sandbox {
      <label class="slider">
        <span>"Tilt"</span>
        <Slider
          min="0"
          max="60"
          at={world.sky.tilt}
          on.slide={game.slide_tilt(value)}
          on.settle={game.end_slide()}
        />
      </label>
    }
    for orbit in Orbit.all {
      if world.sky.rings.get(orbit) is some(lean) { <Ring orbit={orbit} lean={lean}/> }
    }
    if stock(world.level).rings == 0 {
      <p class="muted">"There's no dust here to make a ring of."</p>
    } else if world.rings_left() > 0 {
      <div class="add">
        <span class="muted">"Add a ring"</span>
        for orbit in free_orbits {
          <button
            class="small ring-{orbit.name}"
            aria-label="Add the {orbit.name} ring"
            on.click={game.add_ring(orbit)}
          >
            {orbit.label}
          </button>
        }
      </div>
    }
  </section>
}

view Ring(orbit: Orbit, lean: Lean) {
  live shadow = forecast.bare_sky.shadow_of(orbit, lean)

  <div class="ring ring-{orbit.name}">
    <div class="slider">
      <span>"{orbit.label} ring"</span>
      <Slider
        aria-label="Lean of the {orbit.name} ring"
        min="-90"
        max="90"
        step="5"
        at={lean}
        on.slide={game.slide_ring(orbit, value)}
        on.settle={game.end_slide()}
      />
      <output>{wording.degrees(lean)}</output>
      <IconButton
        label="Remove the {orbit.name} ring"
        icon={icons.x}
        on.click={game.remove_ring(orbit)}
      />
    </div>
    <small>{wording.effect_of(@shadow)}</small>
  </div>
}
