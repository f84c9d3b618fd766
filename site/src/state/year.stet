// The passing of the seasons.
import ../rules/calendar { Season, season_count }

const seconds_in_a_season = 2.0

// This is in seasons from the new year.
pub var time = 0.0
pub live season = calendar.season_at(@time)

const calm_query = "(prefers-reduced-motion: reduce)"
pub var is_calm = Window.matches_media(calm_query)
pub var is_flowing = not Window.matches_media(calm_query)

pub fn toggle_flow() { @is_flowing = not @is_flowing }

// Stops the year in the middle of a season.
pub fn hold_at(wanted: Season) {
  @time = F64(wanted) + 0.5
  @is_flowing = false
}

pub fn advance(seconds: F64) {
  if @is_flowing {
    @time = (@time + seconds / seconds_in_a_season).floor_mod(F64(season_count))
  }
}
