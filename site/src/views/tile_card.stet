// The climate of the tile that was last pointed at, and the choice of lens.
import ../picture/lens { Lens }
import ../rules/calendar { seasons }
import ../rules/climate { Place, coldest_mild, feel_of, warmest_mild }
import ../rules/globe
import ../rules/trail { obstacle }
import ../rules/vegetation { Zone, zone_of }
import ../state/forecast
import ../state/survey
import ../state/year
import ./wording

pub view TileCard() {
  place = forecast.climate.at(survey.tile)

  <section class="panel tile" aria-label="Tile">
    <LensPicker/>
    <header aria-live="polite">
      <h3>{wording.name_of(place)}</h3>
      <p class="muted">{wording.latitude(globe.latitude(survey.tile))}</p>
    </header>
    <dl>
      <dt>"Sunlight"</dt>
      <dd>"{place.yearly_hours.with_commas()} hours a year, {zone_of(place.yearly_hours).name}"</dd>
      <dt>"Water"</dt>
      <dd>{wording.water(place.water)}</dd>
      <dt>{calendar.name(year.season)}</dt>
      <dd>
        "{wording.degrees(place.temperatures[year.season])}, {wording.welcome(obstacle(place, year.season))}"
      </dd>
    </dl>
    <WarmthChart place={place}/>
  </section>
}

view LensPicker() {
  <div class="segmented" role="group" aria-label="Lens">
    for lens in Lens.all {
      <button aria-pressed={survey.lens == lens} on.click={survey.choose_lens(lens)}>
        {lens.label}
      </button>
    }
  </div>
  match survey.lens {
    :land => {}
    :warmth => <p class="key">
      <span class="cold">"Cold"</span>
      <span class="mild">"{coldest_mild}° to {warmest_mild}°"</span>
      <span class="hot">"Hot"</span>
    </p>
    :sunlight => <p class="key">
      for zone in Zone.all { <span class="zone-{zone.name}">{zone.label}</span> }
    </p>
  }
}

// The chart is 240 by 64, and has room for temperatures from -15 to 45.
fn chart_y(temperature: Int) -> Int { 47 - temperature.clamp(-15, 45) }

// A dot for each season, against the range of mild temperatures.
view WarmthChart(place: Place) {
  mild_count = place.temperatures.count(it => feel_of(it) == :mild)

  <figure>
    <svg viewBox="0 0 240 66" aria-hidden="true">
      <rect
        class="mild-range"
        width="240"
        y={chart_y(warmest_mild)}
        height={warmest_mild - coldest_mild}
      />
      <rect class="now" x={year.season * 10} width="10" height="66" rx="3"/>
      for season in seasons {
        temperature = place.temperatures[season]
        <circle
          class={feel_of(temperature).name}
          cx={season * 10 + 5}
          cy={chart_y(temperature)}
          r="3"
        />
      }
    </svg>
    <figcaption class="muted">
      "Mild for {mild_count} of the year's {seasons.size} seasons"
    </figcaption>
  </figure>
}
