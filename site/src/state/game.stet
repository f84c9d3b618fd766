// The world that's being played, and all that follows from it.
import ../rules/climate { Climate }
import ../rules/sunlight { Sunlight }
import ../rules/world { World }

pub var world = World(:dewdrop)

// Sunlight is the slow part, and is only worked out again when the sky changes.
live sky = @world.sky
pub live sunlight = Sunlight.under(@sky)
pub live climate = Climate.of(@world.terrain(), @sunlight)
