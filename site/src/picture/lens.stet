// The ways to color the planet: as it looks, or as a map of its climate.
import ../rules/climate { Place, coldest_mild, feel_of, warmest_mild }
import ../rules/vegetation { Zone, zone_of }
import ./colors { Color, hex }

pub table Lens | label: Str {
  land         | "Land"
  warmth       | "Warmth"
  sunlight     | "Sunlight"
}

const charted_sea = hex(0x24386b)

// These match the keys in tile_card.css.
table color_of(zone: Zone) -> Int {
  :frozen => 0x5b56a8
  :cold   => 0x8f6fc0
  :cool   => 0xd886ac
  :warm   => 0xf8ad7c
  :hot    => 0xffe28a
}

pub fn Lens.color(self, place: Place, temperature: Int, depth: F64) -> Color {
  match self {
    :land => colors.ground_color(place, temperature, depth)
    _ if place.ground == :sea => charted_sea
    :warmth => warmth_color(temperature)
    :sunlight => hex(color_of(zone_of(place.yearly_hours)))
  }
}

fn warmth_color(temperature: Int) -> Color {
  match feel_of(temperature) {
    :cold => hex(0x7fb8f5).mix(hex(0xe4ecff), F64(coldest_mild - temperature) / 30.0)
    :mild => hex(0x86d871)
    :hot => hex(0xf5a86e).mix(hex(0xe8604c), F64(temperature - warmest_mild) / 14.0)
  }
}
