// What grows on a tile follows from two things alone: its year's sunlight, and its distance to
// water.
import ./terrain { WaterDistance }

pub table Vegetation | label: Str   | feeds_herds: Bool {
  ice                | "Ice"        | false
  barrens            | "Barrens"    | false
  tundra             | "Tundra"     | true
  pinewood           | "Pinewood"   | true
  forest             | "Forest"     | true
  meadow             | "Meadow"     | true
  steppe             | "Steppe"     | true
  palms              | "Palm grove" | true
  desert             | "Desert"     | false
}

// Each zone begins at so many hours of sun in a year.
pub table Zone | label: Str | from_hours: Int {
  frozen       | "Frozen"   | 0
  cold         | "Cold"     | 1300
  cool         | "Cool"     | 1650
  warm         | "Warm"     | 2150
  hot          | "Hot"      | 2500
}

pub fn zone_of(hours: Int) -> Zone {
  Zone.all.last_where(zone => zone.from_hours <= hours) else :frozen
}

// The more sun a tile gets, the nearer its water has to be.
pub table growing_in(zone: Zone, water: WaterDistance) -> Vegetation {
  :frozen | _     => :ice
  :cold   | 0..=1 => :pinewood
  :cold   | 2     => :tundra
  :cold   | _     => :barrens
  :cool   | 0..=2 => :forest
  :warm   | 0..=1 => :meadow
  :warm   | 2     => :steppe
  :hot    | 0..=1 => :palms
  _       | _     => :desert
}

pub fn vegetation_for(hours: Int, water: WaterDistance) -> Vegetation {
  claim (result == :ice) == (hours < 1300)
  claim result == vegetation_by_rule(hours, water)
  claim result.feeds_herds == (hours >= 1300 and water <= (if hours >= 2500 { 1 } else { 2 }))

  growing_in(zone_of(hours), water)
}

// The table in README.md, written out again so that a slip in the tables above can't change both.
spec fn vegetation_by_rule(hours: Int, water: WaterDistance) -> Vegetation {
  if hours < 1300 { return :ice }
  if hours < 1650 {
    return if water <= 1 { :pinewood } else if water == 2 { :tundra } else { :barrens }
  }

  if water > 2 { return :desert }
  if hours < 2150 { return :forest }
  if hours < 2500 {
    return if water <= 1 { :meadow } else { :steppe }
  }

  if water <= 1 { :palms } else { :desert }
}

// Digging a sea never starves the land round it.
pub proof fn nearer_water_never_starves(hours: Int, near: WaterDistance, far: WaterDistance) {
  claim if near <= far and vegetation_for(hours, far).feeds_herds {
    vegetation_for(hours, near).feeds_herds
  }
}

test "each zone starts at its own number of hours" {
  beside_water = [1299, 1300, 1649, 1650, 2149, 2150, 2499, 2500].map(it => vegetation_for(it, 1))
  expect beside_water == [:ice, :pinewood, :pinewood, :forest, :forest, :meadow, :meadow, :palms]
}

test "the land dries out with each step from the water" {
  steps: List<WaterDistance> = [1, 2, 3]
  expect steps.map(it => vegetation_for(1400, it)) == [:pinewood, :tundra, :barrens]
  expect steps.map(it => vegetation_for(2000, it)) == [:forest, :forest, :desert]
  expect steps.map(it => vegetation_for(2300, it)) == [:meadow, :steppe, :desert]
  expect steps.map(it => vegetation_for(2700, it)) == [:palms, :desert, :desert]
}
