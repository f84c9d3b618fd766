// The nomads' year on the road. Each band sets out from its camp at the new year, and keeps to its
// route.
import ../picture/fair
import ../picture/nomads
import ../rules/calendar { Season, season_count }
import ../rules/sphere { Point }
import ./featured
import ./forecast
import ./game
import ./viewpoint
import ./year

// The seasons pass this much faster while the nomads are out.
const haste = 2.2

type Phase = camped | first_year | later_years | stranded

var phase = Phase.camped
pub live is_out = @phase != :camped

// This is true from the end of the first year until the player has seen that.
pub var is_homecoming = false

live fair_season = forecast.meeting?.fair_season()
live is_at_fair = @fair_season == year.season

// The camera keeps with the band that the panel speaks of, except while only the other walks on.
live followed = if @phase == :stranded or year.season < featured.route.trail.length() {
  featured.route.trail
} else {
  @longest
}

live longest =
  forecast.routes.list().map(it => it.trail).max_by(it => it.length()) else panic("no band")

// A walk belongs to one route. If the world changed under it, the nomads would have to jump.
task call_off_on_change {
  restart on game.world

  call_off()
}

pub fn set_out() {
  @phase = :first_year
  year.begin()
  viewpoint.start_following()
}

pub fn call_off() {
  @phase = :camped
  @is_homecoming = false
}

pub fn followed_position() -> Point {
  nomads.position(@followed.stops, fair.time_afoot(@fair_season, year.time))
}

pub fn dismiss_homecoming() { @is_homecoming = false }

// Going to another season ends the walk, for the same reason as a change does.
pub fn show_season(season: Season) {
  call_off()
  year.hold_at(season)
}

pub fn advance(seconds: F64) {
  if @phase == :stranded and year.is_flowing { call_off() }
  if not @is_out { return year.advance(seconds) }
  if not year.is_flowing { return }
  (before, was_at_fair) = (year.time, @is_at_fair)
  year.advance(seconds * (if was_at_fair { haste / fair.lingering } else { haste }))

  // A slow frame would otherwise skip the first half of the fair.
  if @is_at_fair and not was_at_fair { year.restart_season() }
  reached = if year.time < before { F64(season_count) } else { year.time }
  length = @longest.length()
  if reached < F64(length) { return }

  // If either circuit is broken, this one is.
  if not featured.route.is_circuit {
    @phase = :stranded
    year.stop_at(min(F64(length), F64(season_count) - 0.001))
  } else if @phase == :first_year {
    @phase = :later_years
    @is_homecoming = forecast.is_solved
  }
}
