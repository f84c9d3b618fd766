// All that the rules say of the world that's being played.
import ../rules/forecast { forecast_for }
import ../rules/shadow { BareSky }
import ../rules/sunlight { Sunlight }
import ./game

// Sunlight is the slow part, and is only worked out again when the sky changes.
live sky = game.world.sky
live sunlight = Sunlight.under(@sky)

pub live current = forecast_for(game.world, @sunlight)
pub live climate = @current.climate
pub live routes = @current.routes
pub live meeting = @current.meeting
pub live is_solved = @current.is_solved()

// This doesn't follow the rings, so sliding one doesn't work out the others' shadows again.
live tilt = @sky.tilt
live brightness = @sky.brightness
pub live bare_sky = BareSky(@tilt, @brightness)
