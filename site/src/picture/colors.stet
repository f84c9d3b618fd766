// The colors of the land, in each season.
import ../rules/climate { Place, coldest_mild, warmest_mild }
import ../rules/vegetation { Vegetation }

pub data Color { red: F64, green: F64, blue: F64 }
pub Color is vector

pub fn hex(code: Int) -> Color {
  Color { red: F64(code / 0x10000), green: F64(code / 0x100 % 0x100), blue: F64(code % 0x100) }
}

pub fn Color.mix(self, other: Color, share: F64) -> Color {
  self + (other - self) * share.clamp(0.0, 1.0)
}

pub fn Color.css(self) -> Text {
  "rgb({@red.to_int_clamped(0, 255)} {@green.to_int_clamped(0, 255)} {@blue.to_int_clamped(0, 255)})"
}

pub const snow = hex(0xf1f6fb)
const shallows = hex(0x3fa9d6)
const deeps = hex(0x2472b8)
const rock = hex(0xaba39f)
const autumn = hex(0xc08a48)
const parched = hex(0xc9bb5e)

table green_of(vegetation: Vegetation) -> Int {
  :ice      => 0xdcecf7
  :barrens  => 0xb3a69c
  :tundra   => 0x9db391
  :pinewood => 0x4f9670
  :forest   => 0x58a957
  :meadow   => 0x86c95c
  :steppe   => 0xb2cb6b
  :palms    => 0x62bd6c
  :desert   => 0xe6bf85
}

// `depth` is the share of a tile's neighbors that are sea.
pub fn ground_color(place: Place, temperature: Int, depth: F64) -> Color {
  match place.ground {
    :sea => shallows.mix(deeps, depth).mix(hex(0xb4dcf0), F64(-3 - temperature) / 10.0)
    :mountain => under_snow(rock, temperature)
    :open | :village => {
      color = hex(green_of(place.vegetation))
      under_snow(
        if place.vegetation.feeds_herds { withered(color, temperature) } else { color },
        temperature,
      )
    }
  }
}

// Leaves are only at their greenest while it's mild.
pub fn withered(green: Color, temperature: Int) -> Color {
  if temperature < coldest_mild {
    green.mix(autumn, min(0.25 + F64(coldest_mild - temperature) * 0.05, 0.6))
  } else if temperature > warmest_mild {
    green.mix(parched, min(0.15 + F64(temperature - warmest_mild) * 0.03, 0.45))
  } else {
    green
  }
}

pub fn under_snow(color: Color, temperature: Int) -> Color {
  color.mix(snow, min(F64(2 - temperature) / 7.0, 0.85))
}
