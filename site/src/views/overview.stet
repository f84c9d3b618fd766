// The whole trail at once, from above the pole. A click turns the globe to that place.
import ../picture/livery { livery_of }
import ../picture/polar { flatten, points_of }
import ../rules/bands { Band }
import ../rules/globe { Tile }
import ../rules/sphere
import ../rules/trail { Trail }
import ../state/forecast
import ../state/game
import ../state/survey
import ../state/viewpoint

// Two bands use the whole ball, so they're shown from both poles.
pub view Overview() {
  live camp = game.world.camps.larks

  <div class="overview" class.pair={game.has_two_bands}>
    <Disc camp={@camp}/>
    if game.has_two_bands { <Disc camp={polar.mirror_of(@camp)}/> }
  </div>
}

view Disc(camp: Tile) {
  live shown = polar.tiles_shown(camp)
  live side = if globe.latitude(camp) >= 0.0 { "north" } else { "south" }
  live label = if game.has_two_bands {
    "Both trails, from the {@side}"
  } else {
    "The trail, from above the pole"
  }

  <figure>
    <svg viewBox="-100 -100 200 200" role="img" aria-label={@label}>
      for tile in @shown { <Patch tile={tile} camp={camp}/> }
      for band in forecast.routes.bands().reversed() {
        <Track band={band} trail={forecast.routes.of(band).trail} camp={camp}/>
      }
      if forecast.meeting is some(meeting) {
        for i, tile in [meeting.larks, meeting.herons] key i {
          at = flatten(globe.center(tile), camp)
          <circle class="meeting" cx={at.x} cy={at.y} r="9"/>
        }
      }
      <Gaze camp={camp}/>
    </svg>
    <figcaption class="muted">
      if game.has_two_bands { "From the {@side}" } else { "From above the pole" }
    </figcaption>
  </figure>
}

view Track(band: Band, trail: Trail, camp: Tile) {
  live stretches = polar.stretches_shown(trail.stops, camp)
  live home = flatten(globe.center(trail.camp()), camp)

  <g class={band.name}>
    for i, stretch in @stretches key i {
      points = points_of(stretch.map(globe.center), camp)
      <polyline class="casing" points={points}/>
      <polyline class="trail" points={points}/>
    }
    match livery_of(band).stop {
      :round => <circle class="camp" cx={@home.x} cy={@home.y} r="5"/>
      :square => <rect class="camp" x={@home.x - 6.0} y={@home.y - 6.0} width="12" height="12"/>
    }
  </g>
}

view Patch(tile: Tile, camp: Tile) {
  live outline = points_of(globe.corners(tile), camp)
  live color = survey.landscape.at(tile).color

  <polygon
    role="presentation"
    points={@outline}
    fill="rgb({@color.red.round()} {@color.green.round()} {@color.blue.round()})"
    on.click={viewpoint.glide_to(tile)}
  />
}

// Marks the place that the globe is turned to.
view Gaze(camp: Tile) {
  at = flatten(sphere.point_at(viewpoint.camera.latitude, viewpoint.camera.longitude), camp)

  <circle class="gaze" cx={at.x} cy={at.y} r="11"/>
}
