// The worlds that can be played: their skies, their old terrain and what the player has to spend.
import json { Json }
import ./bands { ByBand }
import ./globe { Tile, tile_count }
import ./sky { Brightness, Tilt }
import ./sphere
import ./terrain { Ground, Terrain }

// Par is the fewest pieces that are known to solve a world, counting added rings.
pub table Level | title: Str       | tilt: Tilt | brightness: Brightness | par: Int? {
  dewdrop       | "Dewdrop"        | 16         | 97                     | 2
  kiln          | "Kiln"           | 16         | 103                    | 2
  candle        | "Candle"         | 30         | 74                     | 2
  halo          | "Halo"           | 22         | 110                    | 2
  crown         | "Crown"          | 30         | 120                    | 4
  topple        | "Topple"         | 44         | 100                    | 3
  tryst         | "Tryst"          | 12         | 92                     | 3
  sash          | "Sash"           | 22         | 96                     | 4
  reel          | "Reel"           | 38         | 96                     | 5
  sandbox       | "Your own world" | 24         | 100                    | none
}

pub Level is Json

pub data Stock { seas: Size, mountains: Size = 0, villages: Size = 0, rings: Size = 0 }

pub table stock(level: Level) -> Stock {
  :dewdrop => Stock { seas: 10, rings: 1 }
  :kiln    => Stock { seas: 8, mountains: 6 }
  :candle  => Stock { seas: 8, villages: 6 }
  :halo    => Stock { seas: 8, rings: 1 }
  :crown   => Stock { seas: 8, mountains: 3, villages: 3, rings: 3 }
  :topple  => Stock { seas: 8, mountains: 4, villages: 4, rings: 1 }
  :tryst   => Stock { seas: 8, villages: 2 }
  :sash    => Stock { seas: 8, villages: 3, rings: 1 }
  :reel    => Stock { seas: 8, mountains: 3, villages: 3, rings: 1 }
  :sandbox => Stock { seas: tile_count, mountains: tile_count, villages: tile_count, rings: 3 }
}

// Places are a latitude and a longitude, and a sea's radius is in degrees.
type Feature = sea(at: (Int, Int), radius: Int) | ridge(from: (Int, Int), to: (Int, Int))

fn features(level: Level) -> List<Feature> {
  match level {
    :dewdrop => [
      :sea((12, -8), 15), :sea((22, 28), 12), :sea((-28, 10), 26), :sea((-52, 150), 28),
      :sea((-38, -100), 24), :ridge((0, 62), (-8, 100)), :ridge((62, -60), (55, -20)),
    ]
    :kiln => [
      :sea((12, -10), 14), :sea((72, 105), 24), :sea((-35, 60), 28),
      :sea((-25, -130), 26), :ridge((-10, -40), (-40, -30)), :ridge((50, -70), (65, -60)),
    ]
    :candle => [
      :sea((-8, 0), 20), :sea((-35, -50), 22), :sea((-50, -120), 20), :sea((-45, 100), 30),
      :sea((75, -150), 18), :ridge((0, 60), (-20, 75)), :ridge((55, -90), (40, -80)),
    ]
    :halo => [
      :sea((74, 110), 22), :sea((20, 8), 14), :sea((-35, -60), 28), :sea((-35, 130), 26),
      :ridge((0, 70), (-25, 60)),
    ]
    :crown => [
      :sea((10, -10), 12), :sea((80, 0), 32), :sea((-50, 140), 28), :sea((-40, -70), 20),
      :ridge((20, 100), (0, 110)), :ridge((50, -110), (35, -120)),
    ]
    :topple => [
      :sea((90, 0), 26), :sea((-90, 0), 34), :sea((22, -15), 14), :sea((-25, 170), 18),
      :sea((-30, -100), 14), :ridge((15, 100), (-15, 110)),
    ]
    :tryst => [
      :sea((-4, -55), 18), :sea((2, -15), 14), :sea((-6, 25), 20), :sea((0, 80), 20),
      :sea((6, 120), 18), :sea((-6, 175), 18), :sea((55, -65), 22), :sea((-80, 20), 14),
      :ridge((5, 130), (-10, 130)), :ridge((5, 5), (0, 35)),
    ]
    :sash => [
      :sea((10, 165), 20), :sea((40, 165), 18), :sea((5, -15), 10), :sea((-55, 20), 18),
      :sea((-45, -60), 18), :sea((0, 100), 16), :sea((40, -120), 22), :sea((0, -40), 20),
      :ridge((35, -100), (40, -100)), :ridge((-15, -60), (-5, -30)),
    ]
    :reel => [
      :sea((-40, 60), 14), :sea((-60, -160), 16), :sea((-60, -90), 20), :sea((-45, -120), 20),
      :sea((10, -30), 22), :sea((15, -45), 18), :sea((-30, 155), 16),
      :ridge((-35, -100), (-20, -80)), :ridge((40, -20), (50, 0)),
    ]
    :sandbox => []
  }
}

table camp_sites(level: Level) -> ByBand<(Int, Int)> {
  :dewdrop => ByBand { larks: (32, 0) }
  :kiln    => ByBand { larks: (30, 0) }
  :candle  => ByBand { larks: (18, 0) }
  :halo    => ByBand { larks: (38, 0) }
  :crown   => ByBand { larks: (38, 0) }
  :topple  => ByBand { larks: (10, 5) }
  :tryst   => ByBand { larks: (25, 0), herons: (-25, -20) }
  :sash    => ByBand { larks: (30, 0), herons: (-35, -30) }
  :reel    => ByBand { larks: (25, 0), herons: (-20, 50) }
  :sandbox => ByBand { larks: (32, 0) }
}

const old_terrains: List<Terrain> = Level.all.map(lay_out)

const camp_tiles: List<ByBand<Tile>> = Level.all.map(level => {
  camp_sites(level).map(site => globe.nearest_tile(point(site)))
})

// The seas and mountains that were there before the player, and can't be moved.
pub fn old_ground(level: Level, tile: Tile) -> Ground {
  if starting_camps(level).has(tile) { :open } else { old_terrains[Int(level)][tile] }
}

// The first world comes with a ring, so that its shadow is there to be seen from the start.
pub fn has_first_ring(level: Level) -> Bool { level == :dewdrop }

pub fn starting_camps(level: Level) -> ByBand<Tile> { camp_tiles[Int(level)] }

fn lay_out(level: Level) -> Terrain {
  var land = List.filled(tile_count, Ground.open)
  for feature in features(level) {
    match feature {
      :sea(at, radius) => for tile in globe.tiles {
        if sphere.degrees_between(globe.center(tile), point(at)) < F64(radius) { land[tile] = :sea }
      }
      :ridge(from, to) => for tenth in 0..=10 {
        along = sphere.between(point(from), point(to), F64(tenth) / 10.0)
        land[globe.nearest_tile(along)] = :mountain
      }
    }
  }

  land
}

fn point(place: (Int, Int)) -> sphere.Point { sphere.point_at(F64(place.0), F64(place.1)) }
