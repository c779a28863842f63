// The library's entry point. `generate` turns an election and its map into numbered ballot styles.
pub module

import json { Json }
import ./ballot { Ballot, ballots_for, is_ballot_for }
import ./coverage { covers, overlap_nowhere, precinct_problems }
import ./election { Election }
import ./geography { Geography, Split }
import ./problems { Refused }
import ./split_index { SplitIndex }

// One distinct ballot, and the splits that vote on it.
pub data Style { number: Int, ballot: Ballot, splits: List<Split> }

// `without_ballot` has the splits that have no contest in this election.
pub data Plan { styles: List<Style>, without_ballot: List<Split> }

pub Plan is Json

pub data UnknownUnit { unit: Text }

// Says of every split in the plan, and of the ballot that it gets, that they pass a test.
pub spec fn Plan.every_split(self, holds: fn(Split, Ballot) -> Bool) -> Bool {
  (every style in @styles {
    every split in style.splits { holds(split, style.ballot) }
  }) and every split in @without_ballot { holds(split, []) }
}

pub spec fn Plan.has_split(self, split: Split) -> Bool {
  @without_ballot.has(split) or any style in @styles { style.splits.has(split) }
}

// Returns the style for the voters of a map unit, or none if they have no ballot. Fails for a unit
// that isn't on the map. It searches the whole plan, so for many units, loop over `styles` instead.
pub fn Plan.style_for(self, unit: Text) -> read Style? fails UnknownUnit {
  if @without_ballot.any(split => split.units.has(unit)) { return none }
  at = @styles.find_where(style => style.splits.any(split => split.units.has(unit)))
    else fail UnknownUnit { unit }
  @styles[at]
}

// Fails with the problems that it finds, and then issues nothing.
pub fn generate(election: Election, map: Geography) -> Plan fails Refused {
  // Each voter is in a split of their own precinct and districts, which gets the right ballot.
  claim if succeeds {
    every split in map.splits() { result.has_split(split) }
  }

  claim if succeeds {
    result.every_split(
      (split, ballot) => map.agrees_with(split)
        and is_ballot_for(ballot, split, election.contests, election, map.splits())
    )
  }

  // No two styles have the same ballot, or the same number.
  claim if succeeds { result.styles.all_distinct(style => style.ballot) }
  claim if succeeds { result.styles.all_distinct(style => style.number) }

  // Nothing is issued for a map with a gap or an overlap.
  claim if succeeds { overlap_nowhere(map.precincts) }
  claim if succeeds {
    every _, units in map.districts { covers(map.precincts, units) }
  }

  claim if succeeds {
    every _, division in election.divisions {
      every split in map.splits() { division.fits(split) }
    }
  }

  index = SplitIndex(map.splits())
  check_input(election, map, index)
  into_styles(index.splits, ballots_for(election, index))
}

fn check_input(election: Election, map: Geography, index: SplitIndex) fails Refused {
  claim if succeeds { overlap_nowhere(map.precincts) }
  claim if succeeds {
    every _, units in map.districts { covers(map.precincts, units) }
  }

  claim if succeeds {
    every _, division in election.divisions {
      every split in index.splits { division.fits(split) }
    }
  }

  var problems = election.problems(map) + precinct_problems(map)
  for id, division in election.divisions { problems += division.problems(id, index) }
  if not problems.is_empty() { fail Refused { problems } }
}

// Numbers the styles from 1, in the order of their first splits.
fn into_styles(splits: [Split], ballots: [Ballot]) -> Plan {
  proved require splits.size == ballots.size
  claim every split in splits { result.has_split(split) }
  claim result.every_split((split, ballot) => gets(split, ballot, splits, ballots))
  claim result.styles.all_distinct(style => style.ballot)
  claim result.styles.all_distinct(style => style.number)

  groups = group_by_ballot(splits, ballots)
  without_ballot = groups.get(Ballot()) else List<Split>()
  voting = groups.entry_list().filter(group => not group.key.is_empty())
  styles = List.filled_by(voting.size, at => Style {
    number: at + 1,
    ballot: voting[at].key,
    splits: voting[at].value,
  })

  Plan { styles, without_ballot }
}

spec fn gets(split: Split, ballot: Ballot, splits: [Split], ballots: [Ballot]) -> Bool {
  any at, other in splits { other == split and ballots.get(at) == ballot }
}

fn group_by_ballot(splits: [Split], ballots: [Ballot]) -> Map<Ballot, List<Split>> {
  proved require splits.size == ballots.size
  claim every at, split in splits {
    result.get(ballots[at]) is some(members) and members.has(split)
  }

  claim every ballot, members in result {
    every split in members { gets(split, ballot, splits, ballots) }
  }

  var groups = Map<Ballot, List<Split>>()
  for done, split in splits {
    invariant every at in 0..done {
      groups.get(ballots[at]) is some(members) and members.has(splits[at])
    }

    invariant every ballot, members in groups {
      every member in members { gets(member, ballot, splits, ballots) }
    }

    groups.get_or_insert(ballots[done], []).push(split)
  }

  groups
}
