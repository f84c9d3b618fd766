// Finds where two bands can meet in the course of their circuits, or else come nearest.
import ./bands { Band, ByBand }
import ./calendar { Season, season_count }
import ./circuits { Circuits }
import ./climate { Climate }
import ./globe { Tile, steps_between, tile_count }
import ./trail { is_circuit }

// The best comes first.
pub type Prospect = fair | needs_village | apart

// Where each band spends a season. That's the same tile, unless they're apart.
pub data Meeting { prospect: Prospect, season: Season, larks: Tile, herons: Tile }

pub fn Meeting.steps(self) -> Size {
  if @prospect == :apart { steps_between(@larks, @herons) } else { 0 }
}

pub fn Meeting.fair_season(self) -> Season? {
  if @prospect == :fair { @season } else { none }
}

pub fn Meeting.tile_of(self, band: Band) -> Tile {
  if band == :larks { @larks } else { @herons }
}

// What the player is told of a meeting is so.
pub spec fn is_as_said(meeting: Meeting, climate: Climate, camps: ByBand<Tile>) -> Bool {
  (tile, ground) = (meeting.larks, climate.at(meeting.larks).ground)
  match meeting.prospect {
    :fair => meeting.herons == tile and ground == :village
    :needs_village => meeting.herons == tile and ground != :village and not camps.has(tile)
    :apart => meeting.herons != tile
  }
}

// No two circuits come to a better meeting.
pub spec fn is_unbeaten(meeting: Meeting, climate: Climate, camps: ByBand<Tile>) -> Bool {
  herons_camp = camps.herons else return false
  every larks: List<Tile> {
    every herons: List<Tile> {
      every season: Season {
        if is_circuit(climate, camps.larks, larks) and is_circuit(climate, herons_camp, herons) {
          outranks(meeting, climate, camps, season, larks[season + 1], herons[season + 1])
        }
      }
    }
  }
}

// The list in README.md: whether this meeting should be told of, rather than the Larks being `here`
// and the Herons `there` in a season.
spec fn outranks(
  meeting: Meeting,
  climate: Climate,
  camps: ByBand<Tile>,
  season: Int,
  here: Tile,
  there: Tile,
) -> Bool {
  wins_a_tie = meeting.season < season
    or (meeting.season == season
      and (meeting.larks < here or (meeting.larks == here and meeting.herons <= there)))
  if here != there {
    (told, other) = (steps_between(meeting.larks, meeting.herons), steps_between(here, there))
    meeting.prospect != :apart or told < other or (told == other and wins_a_tie)
  } else if climate.at(here).ground == :village {
    meeting.prospect == :fair and wins_a_tie
  } else if not camps.has(here) {
    meeting.prospect == :fair or (meeting.prospect == :needs_village and wins_a_tie)
  } else {
    true
  }
}

spec fn camps_of(larks: Circuits, herons: Circuits) -> ByBand<Tile> {
  ByBand { larks: larks.camp, herons: herons.camp }
}

spec fn is_possible(meeting: Meeting, larks: Circuits, herons: Circuits) -> Bool {
  larks.cover(meeting.season, meeting.larks)
    and herons.cover(meeting.season, meeting.herons)
    and is_as_said(meeting, larks.climate, camps_of(larks, herons))
}

spec fn is_no_worse(
  meeting: Meeting,
  larks: Circuits,
  herons: Circuits,
  season: Season,
  here: Tile,
  there: Tile,
) -> Bool {
  if larks.cover(season, here) and herons.cover(season, there) {
    outranks(meeting, larks.climate, camps_of(larks, herons), season, here, there)
  }
}

spec fn is_best_in(season: Season, meeting: Meeting, larks: Circuits, herons: Circuits) -> Bool {
  every here: Tile {
    every there: Tile { is_no_worse(meeting, larks, herons, season, here, there) }
  }
}

pub fn best_meeting(larks: Circuits, herons: Circuits) -> Meeting {
  proved require identical(larks.climate, herons.climate) and larks.camp != herons.camp
  proved require larks.cover(season_count - 1, larks.camp)
    and herons.cover(season_count - 1, herons.camp)
  claim is_possible(result, larks, herons)
  claim is_unbeaten(result, larks.climate, camps_of(larks, herons))

  // At the worst, each is at its own camp as the year ends.
  var best = Meeting {
    prospect: :apart,
    season: season_count - 1,
    larks: larks.camp,
    herons: herons.camp,
  }

  for season in 0..season_count {
    invariant every done in 0..season { is_best_in(done, best, larks, herons) }

    best = bettered_in(season, best, larks, herons)
  }

  proof no_circuits_do_better(best, larks, herons)
  best
}

// Wherever a circuit goes is a place that its band reaches, and those have all been tried.
proof fn no_circuits_do_better(best: Meeting, larks: Circuits, herons: Circuits) {
  require identical(larks.climate, herons.climate)
  require every season: Season { is_best_in(season, best, larks, herons) }

  claim is_unbeaten(best, larks.climate, camps_of(larks, herons))

  (climate, camps) = (larks.climate, camps_of(larks, herons))
  prove every one: List<Tile> {
    every other: List<Tile> {
      every season: Season {
        if is_circuit(climate, larks.camp, one) and is_circuit(climate, herons.camp, other) {
          outranks(best, climate, camps, season, one[season + 1], other[season + 1])
        }
      }
    }
  } by {
    if is_circuit(climate, larks.camp, one) and is_circuit(climate, herons.camp, other) {
      circuits.none_is_missed(larks, one, season)
      circuits.none_is_missed(herons, other, season)
    }
  }
}

fn bettered_in(season: Season, earlier: Meeting, larks: Circuits, herons: Circuits) -> Meeting {
  proved require is_possible(earlier, larks, herons)
  claim is_possible(result, larks, herons) and rank(result) <= rank(earlier)
  claim is_best_in(season, result, larks, herons)

  var best = earlier
  for here in 0..tile_count {
    invariant is_possible(best, larks, herons) and rank(best) <= rank(earlier)
    invariant every done in 0..here {
      every there: Tile { is_no_worse(best, larks, herons, season, done, there) }
    }

    if not larks.reach(season, here) { continue }
    for there in 0..tile_count {
      invariant is_possible(best, larks, herons) and rank(best) <= rank(earlier)
      invariant every done in 0..here {
        every other: Tile { is_no_worse(best, larks, herons, season, done, other) }
      }

      invariant every done in 0..there { is_no_worse(best, larks, herons, season, here, done) }

      if not herons.reach(season, there) { continue }
      prospect = prospect_of(larks, herons, here, there) else continue
      found = Meeting { prospect, season, larks: here, herons: there }
      if rank(found) < rank(best) { best = found }
    }
  }

  best
}

// Sharing a camp counts for nothing, since no village can go there.
fn prospect_of(larks: Circuits, herons: Circuits, here: Tile, there: Tile) -> Prospect? {
  if here != there { return :apart }
  if larks.climate.at(here).ground == :village { return :fair }
  if here == larks.camp or here == herons.camp { none } else { :needs_village }
}

fn rank(meeting: Meeting) -> (Int, Int, Int, Int, Int) {
  (Int(meeting.prospect), meeting.steps(), meeting.season, meeting.larks, meeting.herons)
}
