// Puts the whole picture together.
import browser
import vectors { vec2 }
import ../rules/bands { Band, ByBand }
import ../rules/calendar { season_at }
import ../rules/globe { Tile }
import ../rules/meeting { Meeting }
import ../rules/outlook { Sign }
import ../rules/scouts { Route }
import ../rules/sky { Sky }
import ../rules/sphere
import ./camera { Camera, Frame, Projection }
import ./fair
import ./heavens
import ./landscape { Landscape }
import ./lens { Lens }
import ./livery { livery_of }
import ./nomads
import ./planet
import ./shading { Veil }
import ./shapes { Pen }
import ./waymarks

// The viewer keeps this many degrees east of the sun, and so always sees the afternoon. Turning the
// globe spins it on its axis, under a sun and rings that stay where they are.
const degrees_past_noon = 26.0

// `time` is in seasons from the new year, and `seconds` is the clock for things that shimmer.
pub data Scene {
  frame: Frame,
  camera: Camera,
  sky: Sky,
  time: F64,
  seconds: F64,
  routes: ByBand<Route>,
  meeting: Meeting?,
  signs: List<Sign>,
  is_band_out: Bool,
  lens: Lens,
  placed: List<Tile>,
  cursor: Tile?,
  starred: Tile?,
}

pub fn Scene.draw(self, pen: Pen, veil: Veil, landscape: Landscape) {
  light = @sky.light_at(@time)
  ground = @camera.projection(@frame)
  in_space = Camera { ..@camera, longitude: sphere.longitude(light.sun) + degrees_past_noon }
  space = in_space.projection(@frame)
  shapes.start_afresh(pen, @frame.width, @frame.height)
  planet.draw(pen, ground, landscape, @seconds)

  // A map's colors have to match its key, so it has no night.
  if @lens == :land { veil.draw(pen, space, light) }

  // These go behind the planet, each further back than the last.
  pen.global_composite_operation = :destination_over
  heavens.draw_air(pen, space)
  heavens.draw_rings(pen, space, @sky, light.sun, :far)
  heavens.draw_stars(pen, space, @frame.width.hypot(@frame.height) * 0.62)
  pen.global_composite_operation = :source_over
  heavens.draw_rings(pen, space, @sky, light.sun, :near)
  if @lens == :warmth { draw_temperatures(pen, ground, landscape) }
  for tile in @placed {
    waymarks.draw_stitching(pen, ground, tile, landscape.at(tile).height)
  }

  if @cursor is some(tile) { waymarks.draw_cursor(pen, ground, tile) }
  @draw_routes(pen, ground)
}

fn draw_temperatures(pen: Pen, ground: Projection, landscape: Landscape) {
  for tile in globe.tiles {
    look = landscape.at(tile)
    if look.ground is :open | :village {
      waymarks.draw_temperature(pen, ground, tile, look.temperature)
    }
  }
}

fn Scene.draw_routes(self, pen: Pen, ground: Projection) {
  if @meeting is some(meeting) and meeting.prospect == :fair {
    fair.draw_maypole(pen, ground, meeting.larks)
  }

  // The Larks' dashes go on top, so that the Herons' line shows between them where the two cross.
  for band in reverse @routes.bands() {
    stops = @routes.of(band).trail.stops
    waymarks.draw_trail(pen, @lane_of(band, ground), band, stops, season_at(@time), @seconds)
  }

  for band in @routes.bands() {
    nomads.draw_camp(pen, ground, band, @routes.of(band).trail.camp(), @seconds)
  }

  for sign in @signs { waymarks.draw_sign(pen, ground, sign) }
  if @meeting is some(meeting) and meeting.prospect != :fair {
    waymarks.draw_pins(pen, ground, meeting)
  }

  if @starred is some(tile) { waymarks.draw_star(pen, ground, tile) }
  if @is_band_out { @draw_walk(pen, ground) }
}

fn Scene.draw_walk(self, pen: Pen, ground: Projection) {
  season = @meeting?.fair_season()
  (time, revelry) = (fair.time_afoot(season, @time), fair.revelry(season, @time))
  if @meeting is some(meeting) {
    fair.draw_revels(pen, ground, meeting.larks, revelry, @seconds)
  }

  for band in @routes.bands() {
    lane = @lane_of(band, ground, apart: 1.0 - revelry)
    nomads.draw_band(pen, lane, band, @routes.of(band).trail.stops, time, revelry, @seconds)
  }
}

// Two bands may share a tile, so one is drawn a little above its middle, and the other below.
// They're drawn together as `apart` falls to 0.
fn Scene.lane_of(self, band: Band, ground: Projection, apart: F64 = 1.0) -> Projection {
  if @routes.herons is none { return ground }
  offset = max(ground.radius * 0.042, 8.0) * livery_of(band).lane * apart
  Projection { ..ground, middle: ground.middle + vec2(0.0, offset) }
}
