// The passing of the seasons.
import ../rules/calendar { Season, season_count }

const seconds_in_a_season = 2.0

// This is in seasons from the new year.
pub var time = 0.0
pub live season = calendar.season_at(@time)

const calm_query = "(prefers-reduced-motion: reduce)"
pub var is_calm = Window.matches_media(calm_query)
pub var is_flowing = not Window.matches_media(calm_query)

// The share of the way that something should move toward its goal in this time. For someone who
// asks for less motion, it's there at once.
pub fn easing(rate: F64, seconds: F64) -> F64 {
  if @is_calm { 1.0 } else { 1.0 - (-rate * seconds).exp() }
}

pub fn toggle_flow() { @is_flowing = not @is_flowing }

pub fn begin() {
  @time = 0.0
  @is_flowing = true
}

pub fn stop_at(moment: F64) {
  @time = moment
  @is_flowing = false
}

pub fn restart_season() { @time = F64(@season) }

pub fn hold_at(wanted: Season) { stop_at(F64(wanted) + 0.5) }

pub fn advance(seconds: F64) {
  if @is_flowing {
    @time = (@time + seconds / seconds_in_a_season).floor_mod(F64(season_count))
  }
}
