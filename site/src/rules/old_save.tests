// A save as a player's browser may hold it. Its text and the figures below were taken from an
// earlier version of the game, so don't work them out again.
import json
import ./helpers { climate_in, route_in }
import ./globe
import ./levels { Level }
import ./progress { Progress }
import ./world { World }

const lines: List<Text> = [
  `{"level":"sandbox","designs":[`,
  `["dewdrop",{"placed":[[38,"sea"],[64,"sea"],[83,"sea"],[108,"sea"]],`,
  `"rings":[["inner",0]],"tilt":16,"camp":52}],`,
  `["kiln",{"placed":[[27,"sea"],[44,"mountain"]],"rings":[],"tilt":16,"camp":52}],`,
  `["candle",{"placed":[[26,"sea"],[119,"sea"]],"rings":[],"tilt":30,"camp":67}],`,
  `["halo",{"placed":[[61,"sea"]],"rings":[["inner",45]],"tilt":22,"camp":31}],`,
  `["crown",{"placed":[[43,"sea"],[93,"sea"]],`,
  `"rings":[["inner",-10],["outer",45]],"tilt":30,"camp":31}],`,
  `["topple",{"placed":[[38,"mountain"],[32,"mountain"]],`,
  `"rings":[["inner",75]],"tilt":44,"camp":67}],`,
  `["sandbox",{"placed":[[27,"sea"],[5,"sea"],[49,"sea"],[61,"mountain"],[26,"village"]],`,
  `"rings":[["middle",-35]],"tilt":30,"camp":28}]`,
  `],"fewest":`,
  `[["dewdrop",2],["kiln",2],["candle",2],["halo",2],["crown",4],["topple",3]]}`,
]

// A world's stars, its hours of sun and its degrees over all tiles and seasons, and how many tiles
// have grazing.
table figures(level: Level) -> (Int, Int, Int, Int)? {
  :dewdrop => (3, 392844, 59671, 150)
  :kiln    => (3, 432540, 80895, 106)
  :candle  => (3, 310932, 15821, 127)
  :halo    => (3, 439080, 85919, 111)
  :crown   => (3, 457860, 95105, 125)
  :topple  => (3, 394788, 61573, 140)
  :sandbox => (0, 412584, 74151, 50)
  else     => none
}

table trail_of(level: Level) -> Str? {
  :dewdrop => "52 46 28 37 44 41 35 32 29 17 24 39 39 39 39 60 81 99 87 93 96 102 91 85 82"
  :kiln    => "52 46 28 37 26 41 35 32 29 17 24 18 21 30 30 45 48 36 43 40 55 52 52 52 52"
  :candle  => "67 70 76 58 44 41 35 32 29 38 42 63 84 105 126 132 141 120 123 102 91 85 82 73 67"
  :halo    => "31 28 37 26 20 35 32 29 17 9 6 12 15 25 40 34 34 34 34 34 34 34 31 31 31"
  :crown   => "31 28 37 26 20 23 14 17 17 9 9 18 18 33 33 51 45 48 57 64 61 55 52 31 31"
  :topple  => "67 70 49 37 26 20 23 14 17 24 24 18 21 12 27 36 43 61 82 100 88 67 67 67 67"
  :sandbox => "28 28 28 13 4 2 0 0 0 0 0 1 4 16 28"
  else     => none
}

test "an old save opens with the same stars, climates and trails" {
  level = each(Level.dewdrop, :kiln, :candle, :halo, :crown, :topple, :sandbox)
  progress = json.decode<Progress>(lines.join(""))
  world = progress.world(level)
  expect world.camps.herons is none
  climate = climate_in(world)
  hours = globe.tiles.sum(tile => climate.at(tile).yearly_hours)
  degrees = globe.tiles.sum(tile => climate.at(tile).temperatures.sum())
  grazing = globe.tiles.count(tile => climate.at(tile).vegetation.feeds_herds)
  expect (progress.stars(level), hours, degrees, grazing) == figures(level)
  expect route_in(world).trail.stops.map(tile => "{tile}").join(" ") == trail_of(level)
}

test "the worlds with two bands came later, so they open untouched and with no stars" {
  level = each(Level.tryst, :sash, :reel)
  progress = json.decode<Progress>(lines.join(""))
  expect progress.world(level) == World(level) and progress.stars(level) == 0
}

test "no world in an old save is helped" {
  progress = json.decode<Progress>(lines.join(""))
  expect not Level.all.any(level => progress.is_helped(level))
}
