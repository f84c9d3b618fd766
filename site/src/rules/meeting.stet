// Finds where two bands can meet in the course of their circuits, or else come nearest.
import ./calendar { Season, season_count, seasons }
import ./circuits { Circuits, can_spend }
import ./climate { Climate }
import ./globe { Tile, steps_between, tiles }
import ./world { Band }

// The best comes first.
pub type Prospect = fair | needs_village | apart

// Where each band spends a season. That's the same tile, unless they're apart.
pub data Meeting { prospect: Prospect, season: Season, larks: Tile, herons: Tile }

pub fn Meeting.steps(self) -> Size { steps_between(@larks, @herons) }

pub fn Meeting.fair_season(self) -> Season? {
  if @prospect == :fair { @season } else { none }
}

pub fn Meeting.tile_of(self, band: Band) -> Tile {
  if band == :larks { @larks } else { @herons }
}

// Both bands must have a circuit.
pub fn best_meeting(larks: Circuits, herons: Circuits) -> Meeting {
  // At the worst, each is at its own camp as the year ends.
  var best = Meeting {
    prospect: :apart,
    season: season_count - 1,
    larks: larks.camp,
    herons: herons.camp,
  }

  for season in seasons {
    herons_tiles = tiles.filter(tile => herons.reach(season, tile))
    for here in tiles.filter(tile => larks.reach(season, tile)) {
      for there in herons_tiles {
        prospect = prospect_of(larks, herons, here, there) else continue
        found = Meeting { prospect, season, larks: here, herons: there }
        if rank(found) < rank(best) { best = found }
      }
    }
  }

  best
}

// Sharing a camp counts for nothing, since no village can go there.
fn prospect_of(larks: Circuits, herons: Circuits, here: Tile, there: Tile) -> Prospect? {
  if here != there { return :apart }
  if larks.climate.at(here).ground == :village { return :fair }
  if here == larks.camp or here == herons.camp { none } else { :needs_village }
}

fn rank(meeting: Meeting) -> (Int, Int, Int, Int, Int) {
  (Int(meeting.prospect), meeting.steps(), meeting.season, meeting.larks, meeting.herons)
}
