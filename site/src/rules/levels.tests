import ./climate { Climate }
import ./scouts
import ./solutions { solved }
import ./sunlight { Sunlight }
import ./trail
import ./world { World }

fn climate_of(world: World) -> Climate { Climate.of(world.terrain(), Sunlight.under(world.sky)) }

fn has_circuit(world: World) -> Bool { scouts.find_route(climate_of(world), world.camp).is_circuit }

test "every level starts broken, and can be mended at par" {
  for level in Level.all {
    expect not has_circuit(World(level))
    par = level.par else continue
    expect has_circuit(solved(level)) and solved(level).pieces_used() == par
  }
}

test "every level's camp starts out fit to come home to" {
  for level in Level.all.filter(it => it != :sandbox) {
    expect trail.obstacle(climate_of(World(level)).at(first_camp(level)), 23) is none
  }
}

test "no camp site is under an old sea or mountain" {
  for level in Level.all { expect old_terrains[Int(level)][first_camp(level)] == :open }
}
