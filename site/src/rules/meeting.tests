import ./calendar { seasons }
import ./helpers { climate_in, crossing_paths, kept_apart, nearly_a_fair }
import ./world { World }

fn meeting_in(world: World) -> Meeting {
  climate = climate_in(world)
  best_meeting(Circuits(climate, world.camps.larks), Circuits(climate, world.camps.of(:herons)))
}

fn summary(world: World) -> Text {
  found = meeting_in(world)
  "{found.prospect.name} in {calendar.name(found.season)}, on {found.larks} and {found.herons}"
}

test "a village that only one band can reach changes nothing, and one where both can is a fair" {
  expect summary(nearly_a_fair()) == "needs_village in Deep Snow, on 130 and 130"
  expect summary(nearly_a_fair(villages: [106])) == "needs_village in Deep Snow, on 130 and 130"
  expect summary(nearly_a_fair(villages: [130])) == "fair in Deep Snow, on 130 and 130"
}

test "a fair needs one season for both, and goes to the earliest, and then the lowest tile" {
  var world = crossing_paths()
  for camp in [52, 133] {
    circuits = Circuits(climate_in(world), camp)
    expect seasons.any(season => circuits.reach(season, 115))
  }

  expect summary(world) == "needs_village in Blossom, on 94 and 94"
  world.place(100, :village)
  expect summary(world) == "fair in First Frost, on 100 and 100"
  world.place(7, :village)
  expect summary(world) == "fair in High Sun, on 7 and 7"
  world.place(4, :village)
  expect summary(world) == "fair in High Sun, on 4 and 4"
}

test "bands that never meet are placed where they come nearest" {
  expect summary(kept_apart()) == "apart in Blossom, on 46 and 145"
  expect meeting_in(kept_apart()).steps() == 4
}
