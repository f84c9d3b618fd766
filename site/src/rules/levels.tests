import ./helpers { climate_in, route_in, solved }
import ./trail
import ./world { World }

test "every level starts broken, and can be mended at par" {
  for level in Level.all {
    expect not route_in(World(level)).is_circuit
    par = level.par else continue
    expect route_in(solved(level)).is_circuit and solved(level).pieces_used() == par
  }
}

test "every level's camp starts out fit to come home to" {
  for level in Level.all.filter(it => it != :sandbox) {
    expect trail.obstacle(climate_in(World(level)).at(first_camp(level)), 23) is none
  }
}

test "no camp site is under an old sea or mountain" {
  for level in Level.all { expect old_terrains[Int(level)][first_camp(level)] == :open }
}
