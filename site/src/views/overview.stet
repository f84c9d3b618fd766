// The whole trail at once, from above the pole. A click turns the globe to that place.
import ../picture/polar { flatten, points_of }
import ../rules/globe { Tile }
import ../rules/sphere
import ../state/game
import ../state/survey
import ../state/viewpoint

pub view Overview() {
  live camp = game.world.camp
  live shown = polar.tiles_shown(@camp)
  live trail = points_of(game.route.trail.stops.map(globe.center), @camp)
  live home = flatten(globe.center(@camp), @camp)

  <figure class="overview">
    <svg viewBox="-100 -100 200 200" role="img" aria-label="The trail, from above the pole">
      for tile in @shown { <Patch tile={tile} camp={@camp}/> }
      <polyline class="casing" points={@trail}/>
      <polyline class="trail" points={@trail}/>
      <circle class="camp" cx={@home.x} cy={@home.y} r="5"/>
      <Gaze camp={@camp}/>
    </svg>
    <figcaption class="muted">"From above the pole"</figcaption>
  </figure>
}

view Patch(tile: Tile, camp: Tile) {
  live outline = points_of(globe.corners(tile), camp)
  live color = survey.landscape.at(tile).color

  <polygon
    role="presentation"
    points={@outline}
    fill="rgb({@color.red.round()} {@color.green.round()} {@color.blue.round()})"
    on.click={viewpoint.glide_to(tile)}
  />
}

// Marks the place that the globe is turned to.
view Gaze(camp: Tile) {
  at = flatten(sphere.point_at(viewpoint.camera.latitude, viewpoint.camera.longitude), camp)

  <circle class="gaze" cx={at.x} cy={at.y} r="11"/>
}
