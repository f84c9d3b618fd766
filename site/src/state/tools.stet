// What a tap on a tile does.
import ../rules/globe { Tile }
import ../rules/levels { Level }
import ../rules/world { Piece, Refusal, World, allowance }

pub table Tool | label: Str    | digit: Int | piece: Piece? | purpose: Str {
  sea          | "Sea"         | 1          | :sea          | "A sea waters the land for two tiles round, or one where it's hot."
  mountain     | "Mountain"    | 2          | :mountain     | "A mountain cools the tiles beside it by 5°. Nobody can cross it."
  village      | "Village"     | 3          | :village      | "A village feeds the herds, and warms itself and its neighbors by up to 6°."
  camp         | "Camp"        | 4          | none          | "The camp is where the nomads' year begins and ends."
  second_camp  | "Second camp" | 6          | none          | "Pitch or move the Herons' camp. Tap it again, and they leave."
  look         | "Look"        | 5          | none          | "Choose a tile to see its climate, without changing it."
}

pub fn Tool.is_offered(self, level: Level) -> Bool {
  if @piece is some(piece) {
    allowance(level, piece) > 0
  } else {
    self == :look or level == :sandbox
  }
}

// A piece's own tool takes it back again, and so does the second camp's.
pub fn Tool.apply(self, edit world: World, tile: Tile) {
  if self == :camp { return world.pitch_camp(:larks, tile) }
  if self == :second_camp {
    if world.camps.herons == tile { return world.remove_herons() }
    return world.pitch_camp(:herons, tile)
  }

  piece = @piece else return
  if world.placed.get(tile) == piece { world.clear(tile) } else { world.place(tile, piece) }
}

pub table explain(refusal: Refusal) -> Str {
  :old_ground          => "That was here before you, and it stays."
  :camp_is_there       => "The nomads' camp is there."
  :other_camp_is_there => "The other band's camp is there."
  :none_left           => "You have none left. Choose one that you placed, to take it back."
  :not_open            => "The camp needs open land."
  :fixed_by_level      => "That can only be changed in your own world."
}
