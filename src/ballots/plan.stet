// The library's entry point. `generate` turns an election and its map into numbered ballot styles.
pub module

part plan_lemmas

import json { Json }
import ./ballot {
  Ballot, BallotContest, ballots_for, can_lay_out, is_ballot_for, look_is_what_is_read, look_of,
  read_the_same,
}
import ./coverage { covers, overlap_nowhere, precinct_problems, precincts_tile }
import ./election { Election }
import ./geography { Geography, Split }
import ./numbering { Numbering }
import ./primary { is_listed_well, list_by_group, splits_for }
import ./problems { Refused }
import ./spelling { as_seen }
import ./split_index { SplitIndex }
import ./styles { into_styles }

// One distinct ballot, and the splits that vote on it.
pub data Style { number: Int, ballot: Ballot, splits: List<Split> }

pub data Plan {
  styles: List<Style>,          // These are in order of number.
  without_ballot: List<Split>,  // These have no contest, or none for the groups they're listed for.
  next_number: Int,             // No run has used this number, or a higher one.
  precinct: Text? = none,       // This is set if the plan is only one precinct's part of a run.
}

pub Plan is Json { is_saved = true }

pub data UnknownUnit { unit: Text }
pub data UnknownPrecinct { precinct: Text }

// A lookup in a primary had no group, or one that the election doesn't have.
pub data UnknownGroup { group: Text? }

// Says of every split in the plan, and of the ballot that it gets, that they pass a test.
pub spec fn Plan.every_split(self, holds: fn(Split, Ballot) -> Bool) -> Bool {
  (every style in @styles {
    every split in style.splits { holds(split, style.ballot) }
  }) and every split in @without_ballot { holds(split, []) }
}

pub spec fn Plan.has_split(self, split: Split) -> Bool {
  @without_ballot.has(split) or any style in @styles { style.splits.has(split) }
}

// Has a split as many times as the plan lists it.
pub spec fn Plan.splits(self) -> List<Split> {
  @styles.flat_map(style => style.splits) + @without_ballot
}

pub spec fn Style.is_used(self) -> Bool { not @ballot.is_empty() and not @splits.is_empty() }

pub spec fn Style.is_part_of(self, whole: Style) -> Bool {
  @number == whole.number
    and @ballot == whole.ballot
    and every split in @splits { whole.splits.has(split) }
}

pub spec fn Plan.continues(self, previous: Numbering) -> Bool {
  @next_number >= previous.next and every style in @styles {
    previous.allows(style.ballot, style.number) and 1 <= style.number < @next_number
  }
}

// The map has no gap or overlap. The election names all of its districts, and only what's on it.
pub spec fn passes_checks(election: Election, map: Geography, splits: [Split]) -> Bool {
  election.is_well_formed(map)
    and election.names_every_district(map)
    and precincts_tile(map)
    and every _, division in election.divisions {
      every split in splits { division.fits(split) }
    }
}

// There's nothing to refuse in the election, on a map that has `splits`.
pub spec fn is_sound(election: Election, map: Geography, splits: [Split]) -> Bool {
  passes_checks(election, map, splits)
    and every contest in election.contests { can_lay_out(contest, election, splits) }
}

// Returns the style for the voters of a map unit, or none if they have no ballot. Fails for a unit
// that isn't on the map. In a primary, it also fails unless `group` is a party or "unaffiliated".
// It searches the whole plan, so for many units, loop over `styles` instead.
pub fn Plan.style_for(self, unit: Text, group: Text? = none) -> read Style?
    fails UnknownUnit | UnknownGroup {
  claim fails == @every_split((split, _) => not split.lists(unit, group))
  claim (fails UnknownUnit) == @every_split((split, _) => not split.units.has(unit))
  claim if succeeds {
    match result {
      some(style) => @styles.has(style) and any split in style.splits { split.lists(unit, group) }
      none => any split in @without_ballot { split.lists(unit, group) }
    }
  }

  if @without_ballot.any(split => split.lists(unit, group)) { return none }
  found = @styles.find_where(style => style.splits.any(split => split.lists(unit, group)))
  if found is some(at) { return @styles[at] }
  if @any_split(split => split.units.has(unit)) { fail UnknownGroup { group } }
  fail UnknownUnit { unit }
}

// Returns one precinct's part of the plan: its splits, and the styles that they use, with the same
// numbers and in the same order. The id has to match exactly.
pub fn Plan.for_precinct(self, precinct: Text) -> Plan fails UnknownPrecinct {
  claim fails == @every_split((split, _) => split.precinct != precinct)
  claim if succeeds {
    result.precinct == precinct and result.next_number == @next_number
  }

  // It has all of the precinct's listings and no others, unchanged and in order.
  claim if succeeds {
    result.splits() == @splits().filter(split => split.precinct == precinct)
  }

  // Each is under the number and ballot that it had, and no style is left without a split.
  claim if succeeds {
    every style in result.styles {
      not style.splits.is_empty() and any whole in @styles { style.is_part_of(whole) }
    }
  }

  claim if succeeds {
    result.without_ballot == @without_ballot.filter(split => split.precinct == precinct)
  }

  if not @any_split(split => split.precinct == precinct) { fail UnknownPrecinct { precinct } }
  used = @styles.filter(style => style.is_used_in(precinct))
  styles = used.map(style => Style { ..style, splits: splits_in(precinct, style.splits) })
  proof used_styles_hold_precinct(styles, @styles, precinct)
  Plan {
    styles,
    without_ballot: splits_in(precinct, @without_ballot),
    next_number: @next_number,
    precinct,
  }
}

fn Style.is_used_in(self, precinct: Text) -> Bool {
  @splits.any(split => split.precinct == precinct)
}

fn splits_in(precinct: Text, splits: [Split]) -> List<Split> {
  splits.filter(split => split.precinct == precinct)
}

pub fn Plan.has_groups(self) -> Bool {
  claim result == not @every_split((split, _) => split.parties is none)

  @any_split(split => split.parties is not none)
}

internal fn Plan.any_split(self, holds: fn(Split) -> Bool) -> Bool {
  @without_ballot.any(holds) or @styles.any(style => style.splits.any(holds))
}

// To keep the numbers of an earlier plan, pass `Numbering.of(earlier)`. Fails with the problems
// that it finds, and then issues nothing.
pub fn generate(election: Election, map: Geography, previous: Numbering = Numbering()) -> Plan
    fails Refused {
  // Only a sound election gets styles, and it always does, unless the numbers have run out.
  claim if succeeds { is_sound(election, map, map.splits()) }
  claim if is_sound(election, map, map.splits())
      and previous.next + map.splits().size * (election.parties.size + 1) <= Int.max_value() {
    succeeds
  }

  // Each voter is in a split of their own precinct and districts, which gets the right ballot.
  claim if succeeds {
    result.every_split(
      (split, ballot) => map.agrees_with(split)
        and is_listed_well(split, ballot, election, map.splits())
    )
  }

  // For each group, the plan lists each of the map's splits once, and no others.
  claim if succeeds {
    every group: Text {
      if election.has_group(group) {
        is_permutation(splits_for(group, result.splits()), map.splits())
      }
    }
  }

  // Outside a primary, it lists just the map's splits, which are for everyone.
  claim if succeeds and not election.is_primary() {
    is_permutation(result.splits(), map.splits())
      and every split in map.splits() { result.has_split(split) }
  }

  // Every style has a contest, and a split that votes on it.
  claim if succeeds {
    every style in result.styles { style.is_used() }
  }

  // A contest's id names only that contest.
  claim if succeeds { election.contests.all_distinct(contest => contest.id) }

  // No rotation gives a place two turns.
  claim if succeeds { election.repeats_no_place() }

  // No two styles have the same ballot, or even one that looks the same, or the same number.
  claim if succeeds { result.styles.all_distinct(style => look_of(style.ballot)) }
  claim if succeeds { result.styles.all_distinct(style => style.number) }

  // A ballot keeps its number, and no number that was ever used passes to another ballot.
  claim if succeeds { result.continues(previous) }

  // The plan is the whole run, and not a precinct's part.
  claim if succeeds { result.precinct is none }

  // Nothing is issued for a map with a gap or an overlap.
  claim if succeeds { overlap_nowhere(map.precincts) }
  claim if succeeds {
    every _, units in map.districts { covers(map.precincts, units) }
  }

  claim if succeeds {
    every _, division in election.divisions {
      every split in map.splits() { division.fits(split) }
    }
  }

  index = SplitIndex(map.splits())
  check_input(election, map, index)
  (listings, ballots) = list_by_group(election, index.splits, ballots_for(election, index))
  proof looks_tell_ballots_apart(listings, ballots, election, map, index.splits)
  plan = into_styles(listings, ballots, previous)
  proof order_keeps_groups(plan.splits(), listings)
  plan
}

fn check_input(election: Election, map: Geography, index: SplitIndex) fails Refused {
  claim succeeds == passes_checks(election, map, index.splits)

  var problems = election.problems(map) + election.unnamed_districts(map) + precinct_problems(map)
  for id, division in election.divisions {
    invariant problems.is_empty()
      == (election.is_well_formed(map)
        and election.names_every_district(map)
        and precincts_tile(map)
        and every done, other in election.divisions {
          _rest.has(done) or every split in index.splits { other.fits(split) }
        })

    problems += division.problems(id, index)
  }

  if not problems.is_empty() { fail Refused { problems } }
}
