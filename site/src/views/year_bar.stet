// The season that's showing, and a slider to go to any other.
import icons
import ../rules/calendar { season_count, seasons }
import ../state/featured
import ../state/walk
import ../state/year
import ./icon_button { IconButton }
import ./slider { Slider }

pub view YearBar() {
  <div class="year">
    <IconButton
      label={if year.is_flowing { "Pause the seasons" } else { "Play the seasons" }}
      icon={if year.is_flowing { icons.pause } else { icons.play }}
      on.click={year.toggle_flow()}
    />
    <p class="season">
      <strong>{calendar.name(year.season)}</strong>
      <small>"Season {year.season + 1} of {season_count}"</small>
    </p>
    <div class="timeline">
      <div class="cells" aria-hidden="true">
        for season in seasons {
          <span
            class.now={season == year.season}
            class.walked={season < featured.route.trail.length()}
          ></span>
        }
      </div>
      <Slider
        aria-label="Season"
        aria-valuetext={calendar.name(year.season)}
        min="0"
        max={season_count - 1}
        at={year.season}
        on.slide={walk.show_season(value)}
      />
    </div>
  </div>
}
