// The year has 24 short seasons, and the nomads take one step in each. It starts at the equinox of
// the northern spring.
pub const season_count = 24

pub type Season = Int where 0 <= it < season_count

pub const seasons: List<Season> = List.filled_by(season_count, season => season)

const names: List<Text> = [
  "New Grass", "Blossom", "Soft Rain", "Lambing", "Long Evenings", "Hay",
  "High Sun", "Cicadas", "Great Heat", "Thunder", "Berries", "White Dew",
  "Harvest", "Geese", "Falling Leaves", "First Frost", "Woodsmoke", "Long Nights",
  "Low Sun", "Deep Snow", "Great Cold", "Icicles", "Thaw", "Waking",
]

pub fn name(season: Season) -> Str { names[season] }

// Time is counted in seasons from the new year.
pub fn season_at(time: F64) -> Season { time.floor().to_int_clamped(0, season_count - 1) }

// The season that comes so many after this one, or before it if `count` is negative.
pub fn after(season: Season, count: Int) -> Season {
  (season + count.floor_mod(season_count)) % season_count
}

expect name(after(23, 1)) == "New Grass"
expect name(after(1, -3)) == "Thaw"
