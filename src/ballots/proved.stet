// The harms that `generate` never does, each stated of a voter's map unit and the raw input. They
// don't rely on how the rules in the other modules are worded.
import ./ballot { BallotContest, is_ballot_for }
import ./coverage { Division }
import ./election { Election }
import ./geography { Geography, Split, lies_in }
import ./numbering { Numbering }
import ./plan { generate }

// Nobody misses a contest, votes on one twice, or votes on one that isn't theirs.
pub proof fn voters_get_their_contests_once(
  election: Election,
  map: Geography,
  previous: Numbering,
) {
  claim if generate(election, map, previous) returns plan {
    plan.every_split((split, ballot) => every unit in split.units {
      has_own_contests_once(ballot, unit, election, map)
    })
  }

  if generate(election, map, previous) returns plan {
    prove every style in plan.styles {
      every split in style.splits {
        every unit in split.units { has_own_contests_once(style.ballot, unit, election, map) }
      }
    } by {
      ballot_suits_units(style.ballot, split, election, map, map.splits())
    }
  }
}

// No voter in a divided area is in none of its districts, or in two.
pub proof fn divisions_hold_each_voter_once(
  election: Election,
  map: Geography,
  previous: Numbering,
) {
  claim if generate(election, map, previous) returns _ {
    every _, division in election.divisions {
      every _, units in map.precincts {
        every unit in units { holds_once(division, unit, map) }
      }
    }
  }

  if generate(election, map, previous) returns _ {
    prove every _, division in election.divisions {
      every split in map.splits() {
        every unit in split.units { holds_once(division, unit, map) }
      }
    } by {
      division_suits_units(division, split, map)
    }
  }
}

pub spec fn has_own_contests_once(
  ballot: [BallotContest],
  unit: Text,
  election: Election,
  map: Geography,
) -> Bool {
  ballot.all_distinct(printed => printed.id)
    and (every printed in ballot {
      any contest in election.contests { contest.id == printed.id }
    })
    and every contest in election.contests {
      (any printed in ballot { printed.id == contest.id })
        == any id in contest.districts { lies_in(unit, map.districts, id) }
    }
}

pub spec fn holds_once(division: Division, unit: Text, map: Geography) -> Bool {
  is_inside = if division.area is some(area) { lies_in(unit, map.districts, area) } else { true }
  is_inside == (any id in division.districts { lies_in(unit, map.districts, id) })
    and every id in division.districts {
      every other in division.districts {
        id == other
          or not (lies_in(unit, map.districts, id) and lies_in(unit, map.districts, other))
      }
    }
}

proof fn ballot_suits_units(
  ballot: [BallotContest],
  split: Split,
  election: Election,
  map: Geography,
  splits: [Split],
) {
  require election.contests.all_distinct(contest => contest.id)
  require map.agrees_with(split), is_ballot_for(ballot, split, election.contests, election, splits)
  claim every unit in split.units { has_own_contests_once(ballot, unit, election, map) }

  spec own = election.contests.filter(contest => split.is_in_any(contest.districts))
  prove every at, printed in ballot { printed.id == own[at].id }
  prove ballot.all_distinct(printed => printed.id)
}

proof fn division_suits_units(division: Division, split: Split, map: Geography) {
  require map.agrees_with(split), division.fits(split)
  claim every unit in split.units { holds_once(division, unit, map) }
}
