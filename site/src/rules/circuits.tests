import ./calendar { seasons }
import ./helpers { climate_in, gentle_climate, nearly_a_fair, route_in, solved, tile_at }
import ./levels { Level }
import ./world { World }

fn circuits_in(world: World) -> Circuits { Circuits(climate_in(world), world.camps.larks) }

fn tiles_in(circuits: Circuits, season: Season) -> List<Tile> {
  globe.tiles.filter(tile => circuits.reach(season, tile))
}

test "a band with no circuit reaches nothing, not even the tiles of its broken trail" {
  circuits = circuits_in(World(:dewdrop))
  expect seasons.all(season => tiles_in(circuits, season).is_empty())
}

test "a band reaches each stop of its own circuit, and only the camp in the last season" {
  world = solved(each(Level.all.filter(it => it != :sandbox)))
  (circuits, stops) = (circuits_in(world), route_in(world).trail.stops)
  expect seasons.all(season => circuits.reach(season, stops[season + 1]))
  expect tiles_in(circuits, 23) == [world.camps.larks]
}

test "a mild tile isn't reached so late that the band couldn't get round from it" {
  camp = tile_at(30.0, 0.0)
  circuits = Circuits(gentle_climate([]), camp)
  expect circuits.reach(0, camp) and not circuits.reach(12, camp)
}

test "there's a whole circuit through each place that's reached" {
  circuits = circuits_in(nearly_a_fair())
  for season in seasons {
    for tile in tiles_in(circuits, season) {
      found = circuits.through(season, tile)
      expect found.stops[season + 1] == tile and found.east >= 360
      expect (found.stops[0], found.length(), found.end()) == (52, 24, 52)
      for step in seasons {
        (from, to) = (found.stops[step], found.stops[step + 1])
        expect from == to or neighbors(from).has(to)
        expect obstacle(circuits.climate.at(to), step) is none
      }
    }
  }
}
