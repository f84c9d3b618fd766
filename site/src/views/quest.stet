// The level's aim, how near the player is to it, and what to try next.
import icons { Icon }
import ../rules/bands { Band }
import ../rules/meeting { Meeting }
import ../rules/outlook { percent_done }
import ../rules/scouts { Route }
import ../state/game
import ../state/hints
import ../state/viewpoint
import ../state/walk
import ./stars { Stars }
import ./wording

pub view Quest() {
  <section class="panel quest" aria-label="The nomads' circuit">
    <header>
      <h2>{game.world.level.title}</h2>
      if game.world.level.par is not none { <Stars count={game.progress.stars(game.world.level)}/> }
    </header>
    <p class="muted story">{wording.story_of(game.world.level)}</p>
    if game.has_two_bands {
      <p class="aim">"Give each band a circuit, and a fair where they meet."</p>
      <div class="bands" role="group" aria-label="Bands">
        for band in game.routes.bands() { <BandButton band={band} route={game.routes.of(band)}/> }
      </div>
    } else {
      percent = percent_done(game.routes.larks, game.world.camps.larks)
      <p class="aim">"Give the nomads a way east round the world, and home again in a year."</p>
      <label class="progress">
        <span><strong>"{percent}%"</strong>" of the way round"</span>
        <progress max="100" value={percent}></progress>
      </label>
    }
    <Verdict/>
    if game.world.level.par is some(par) { <Tally par={par}/> }
    <Actions/>
  </section>
}

// A band whose circuit is whole can't be chosen while the other's needs mending.
view BandButton(band: Band, route: Route) {
  percent = percent_done(route, route.trail.camp())

  <button
    class="plain band progress band-{band.name}"
    aria-pressed={game.featured_band == band}
    disabled={route.is_circuit and not game.featured_route.is_circuit}
    on.click={game.choose_band(band)}
  >
    <span>"{band.label} "<strong>"{percent}%"</strong></span>
    <span aria-hidden="true">
      <i class="sample"></i><progress max="100" value={percent}></progress>
    </span>
  </button>
}

view Verdict() {
  <div class="outlook" class.whole={game.is_solved} role="status">
    if game.meeting is some(meeting) {
      <p class="verdict">{wording.meeting_verdict(meeting)}</p>
    } else {
      if game.has_two_bands {
        <p class="whose">"The {game.featured_band.label}' circuit is broken."</p>
      }
      <p class="verdict">{wording.verdict(game.outlook)}</p>
    }
    if hints.showing is some(hint) {
      <p class="hint">{wording.hint(hint, game.world)}</p>
    } else if game.meeting is some(meeting) {
      <p class="muted advice">{wording.meeting_advice(meeting, game.world)}</p>
    } else {
      <p class="muted advice">{wording.advice(game.outlook, game.world.level)}</p>
    }
  </div>
}

view Tally(par: Int) {
  used = game.world.pieces_used()

  <div class="tally">
    <p class="muted">
      "{used.with_noun("piece", "pieces")} used. {wording.par_line(par, game.is_helped)}"
    </p>
    if not game.is_solved {
      <button class="link" on.click={hints.ask()}>"Hint"</button>
    }
  </div>
}

view Actions() {
  <div class="actions">
    if not game.featured_route.is_circuit or game.meeting is not none {
      <button
        on.click={
          if game.meeting is some(meeting) { show_meeting(meeting) } else { show_the_break() }
        }
      >
        <Icon name={icons.locate_fixed}/>"Show me"
      </button>
    }
    <button
      class.primary={game.is_solved and not walk.is_out}
      on.click={if walk.is_out { walk.call_off() } else { walk.set_out() }}
    >
      <Icon name={if walk.is_out { icons.tent } else { icons.footprints }}/>
      if walk.is_out { "Back to camp" } else { "Set out" }
    </button>
  </div>
}

fn show_the_break() {
  sign =
    game.outlook.signs().first() else return viewpoint.glide_to(game.featured_route.trail.end())
  viewpoint.glide_to(sign.tile)
  walk.show_season(sign.season)
}

fn show_meeting(meeting: Meeting) {
  viewpoint.glide_to_both(
    meeting.tile_of(game.featured_band),
    meeting.tile_of(game.featured_band.other()),
  )
  walk.show_season(meeting.season)
}
