// The band that the panel's sentence, the signs and the camera go by.
import ../rules/bands { Band }
import ../rules/outlook { outlook_of }
import ./forecast
import ./game

var chosen = Band.larks

pub live band = forecast.current.featured_band(@chosen)
pub live route = forecast.routes.of(@band)
pub live outlook = outlook_of(forecast.current, @route)

// This runs before the tasks of any file that imports this one, so the camera never opens a world
// on the last one's choice.
task forget_choice {
  restart on game.level, game.has_two_bands

  @chosen = :larks
}

pub fn choose(wanted: Band) { @chosen = wanted }
