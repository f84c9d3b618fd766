// The level's aim, how near the player is to it, and what to try next.
import icons { Icon }
import ../rules/bands { Band }
import ../rules/meeting { Meeting }
import ../rules/outlook { percent_done }
import ../rules/scouts { Route }
import ../state/featured
import ../state/forecast
import ../state/game
import ../state/hints
import ../state/saving
import ../state/viewpoint
import ../state/walk
import ./stars { Stars }
import ./wording

pub view Quest() {
  <section class="panel quest" aria-label="The nomads' circuit">
    <header>
      <h2>{game.level.title}</h2>
      if game.level.par is not none { <Stars count={saving.progress.stars(game.level)}/> }
    </header>
    <p class="muted story">{wording.story_of(game.level)}</p>
    if game.has_two_bands {
      <p class="aim">"Give each band a circuit, and a fair where they meet."</p>
      <div class="bands" role="group" aria-label="Bands">
        for band in forecast.routes.bands() {
          <BandButton band={band} route={forecast.routes.of(band)}/>
        }
      </div>
    } else {
      percent = percent_done(forecast.routes.larks, game.world.camps.larks)
      <p class="aim">"Give the nomads a way east round the world, and home again in a year."</p>
      <label class="progress">
        <span><strong>"{percent}%"</strong>" of the way round"</span>
        <progress max="100" value={percent}></progress>
      </label>
    }
    <Verdict/>
    if game.level.par is some(par) { <Tally par={par}/> }
    <Actions/>
  </section>
}

// A band whose circuit is whole can't be chosen while the other's needs mending.
view BandButton(band: Band, route: Route) {
  percent = percent_done(route, route.trail.camp())

  <button
    class="plain band progress band-{band.name}"
    aria-pressed={featured.band == band}
    disabled={route.is_circuit and not featured.route.is_circuit}
    on.click={featured.choose(band)}
  >
    <span>"{band.label} "<strong>"{percent}%"</strong></span>
    <span aria-hidden="true">
      <i class="sample"></i><progress max="100" value={percent}></progress>
    </span>
  </button>
}

view Verdict() {
  <div class="outlook" class.whole={forecast.is_solved} role="status">
    if forecast.meeting is some(meeting) {
      <p class="verdict">{wording.meeting_verdict(meeting)}</p>
    } else {
      if game.has_two_bands {
        <p class="whose">"The {featured.band.label}' circuit is broken."</p>
      }
      <p class="verdict">{wording.verdict(featured.outlook)}</p>
    }
    if hints.showing is some(hint) {
      <p class="hint">{wording.hint(hint, game.world)}</p>
    } else if forecast.meeting is some(meeting) {
      <p class="muted advice">{wording.meeting_advice(meeting, game.world)}</p>
    } else {
      <p class="muted advice">{wording.advice(featured.outlook, game.level)}</p>
    }
  </div>
}

view Tally(par: Int) {
  used = game.world.pieces_used()

  <div class="tally">
    <p class="muted">
      "{used.with_noun("piece", "pieces")} used. {wording.par_line(par, saving.is_helped)}"
    </p>
    if not forecast.is_solved {
      <button class="link" on.click={hints.ask()}>"Hint"</button>
    }
  </div>
}

view Actions() {
  <div class="actions">
    if not featured.route.is_circuit or forecast.meeting is not none {
      <button
        on.click={
          if forecast.meeting is some(meeting) { show_meeting(meeting) } else { show_the_break() }
        }
      >
        <Icon name={icons.locate_fixed}/>"Show me"
      </button>
    }
    <button
      class.primary={forecast.is_solved and not walk.is_out}
      on.click={if walk.is_out { walk.call_off() } else { walk.set_out() }}
    >
      <Icon name={if walk.is_out { icons.tent } else { icons.footprints }}/>
      if walk.is_out { "Back to camp" } else { "Set out" }
    </button>
  </div>
}

fn show_the_break() {
  sign = featured.outlook.signs().first() else return viewpoint.glide_to(featured.route.trail.end())
  viewpoint.glide_to(sign.tile)
  walk.show_season(sign.season)
}

fn show_meeting(meeting: Meeting) {
  viewpoint.glide_to_both(meeting.tile_of(featured.band), meeting.tile_of(featured.band.other()))
  walk.show_season(meeting.season)
}
