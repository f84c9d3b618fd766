// How each band looks on the planet. quest.css and overview.css match its color, line and stops.
import ../rules/bands { Band }
import ./colors { Color, hex }

pub type Shape = round | square

// A bright cloak is in its wearer's own color. A pale one is in the band's, with an edge and a tall
// hat in the wearer's.
pub type Cloak = bright | pale

// `lane` is -1 for a band that's drawn above the middle of its tiles, and 1 for one below. `flag`
// lists the corners that fly free, each so far out from the pole and so high.
pub data Livery {
  color: Text,
  is_dashed: Bool,
  stop: Shape,
  lane: F64,
  tent_sides: Int,
  tent_top: Color,
  flag: List<(F64, F64)>,
  cloak: Cloak,
}

// The Larks have a round tent and a pennant.
const larks = Livery {
  color: "#ffd479",
  is_dashed: true,
  stop: :round,
  lane: -1.0,
  tent_sides: 7,
  tent_top: hex(0xe2533f),
  flag: [(0.5, 1.2)],
  cloak: :bright,
}

// The Herons have a square tent and a swallowtail.
const herons = Livery {
  color: "#9be7ff",
  is_dashed: false,
  stop: :square,
  lane: 1.0,
  tent_sides: 4,
  tent_top: hex(0x2f7fd1),
  flag: [(0.6, 1.35), (0.35, 1.18), (0.6, 1.0)],
  cloak: :pale,
}

pub fn livery_of(band: Band) -> read Livery {
  match band {
    :larks => larks
    :herons => herons
  }
}
