// The harms that `generate` never does. Most are stated of a voter's map unit and the raw input, so
// that they don't rely on how the rules in the other modules are worded.
import ./ballot { BallotContest, is_ballot_for, shows }
import ./coverage { Division, overlap_nowhere }
import ./election { Contest, Election }
import ./geography { Geography, Split, are_all_apart, has_split_for, lies_in }
import ./listing { Listing, splits_for }
import ./look { look_the_same, looks_are_what_is_seen }
import ./name_order { start_is_unique }
import ./numbering { Numbering, is_numbered_well }
import ./plan { Plan, generate }
import ./primary { is_listed_well }

// No voter is left out of the plan, or listed in it twice. Outside a primary, the one group is
// everyone.
pub proof fn voters_are_listed_once(
  election: Election,
  map: Geography,
  previous: Numbering,
  group: Text,
) {
  require election.has_group(group)
  claim if generate(election, map, previous) returns plan {
    every _, units in map.precincts {
      every unit in units { times_listed(unit, splits_for(group, plan.listings())) == 1 }
    }
  }

  if generate(election, map, previous) returns plan {
    spec listed = splits_for(group, plan.listings())
    prove every precinct, units in map.precincts {
      every unit in units { times_listed(unit, listed) == 1 }
    } by {
      listed_once(unit, precinct, map.splits(), map)

      // The plan only puts the map's splits in another order.
      permutation_sum(listed, map.splits(), split => split.units.count_of(unit))
    }
  }
}

// Two voters have the same split, by its precinct and number, just when no boundary runs between
// them, whatever their groups.
pub proof fn only_boundaries_part_voters(election: Election, map: Geography, previous: Numbering) {
  claim if generate(election, map, previous) returns plan {
    every listing in plan.listings() {
      every other in plan.listings() { follow_boundaries(listing.split(), other.split(), map) }
    }
  }

  if generate(election, map, previous) returns plan {
    prove every listing in plan.listings() { map.splits().has(listing.split()) }
    prove every split in map.splits() {
      every other in map.splits() { follow_boundaries(split, other, map) }
    } by {
      apart_by_boundaries(split, other, map)
    }
  }
}

// Nobody misses a contest, votes on one twice, or votes on one that isn't theirs, such as another
// party's.
pub proof fn voters_get_their_contests_once(
  election: Election,
  map: Geography,
  previous: Numbering,
  group: Text,
) {
  claim if generate(election, map, previous) returns plan {
    plan.every_listing((listing, ballot) => every unit in listing.units {
      if listing.is_for(group) { has_own_contests_once(ballot, unit, group, election, map) }
    })
  }

  if generate(election, map, previous) returns plan {
    prove every style in plan.styles {
      every listing in style.splits {
        every unit in listing.units {
          if listing.is_for(group) {
            has_own_contests_once(style.ballot, unit, group, election, map)
          }
        }
      }
    } by {
      listing_suits_units(style.ballot, listing, group, election, map, map.splits())
    }

    prove every listing in plan.without_ballot {
      every unit in listing.units {
        if listing.is_for(group) { has_own_contests_once([], unit, group, election, map) }
      }
    } by {
      listing_suits_units([], listing, group, election, map, map.splits())
    }
  }
}

// In a primary, nobody is handed a ballot on a guess: a lookup only answers for one of its groups.
pub proof fn lookups_never_guess(
  election: Election,
  map: Geography,
  previous: Numbering,
  unit: Text,
  group: Text?,
) {
  require election.is_primary()
  claim if generate(election, map, previous) returns plan
      and plan.style_for(unit, group) returns _ {
    group is some(id) and election.has_group(id)
  }
}

// If a map gets styles, then no edit of it that brings in a new district id does. So a row whose
// district is misspelled can't quietly take a contest from its voters.
pub proof fn misspelled_districts_are_refused(
  election: Election,
  map: Geography,
  edited: Geography,
  previous: Numbering,
) {
  claim if generate(election, map, previous) returns _
      and generate(election, edited, previous) returns _ {
    every id, _ in edited.districts { map.districts.has(id) }
  }

  if generate(election, map, previous) returns _ { named_districts_are_on_map(election, map) }
}

// The rules leave no choice of who comes first: only one ballot is right for a split, whether
// `contests` are all of the election's or a group's.
pub proof fn rules_allow_one_ballot(
  ballot: [BallotContest],
  other: [BallotContest],
  split: Split,
  contests: [Contest],
  election: Election,
  splits: [Split],
) {
  require is_ballot_for(ballot, split, contests, election, splits)
  require is_ballot_for(other, split, contests, election, splits)
  claim ballot == other

  spec own = contests.filter(contest => split.is_in_any(contest.districts))
  prove every at, printed in ballot { printed == other[at] } by {
    rules_allow_one_printing(printed, other[at], own[at], split, election, splits)
  }
}

// No voter in a divided area is in none of its districts, or in two.
pub proof fn divisions_hold_each_voter_once(
  election: Election,
  map: Geography,
  previous: Numbering,
) {
  claim if generate(election, map, previous) returns _ {
    every _, division in election.divisions {
      every _, units in map.precincts {
        every unit in units { holds_once(division, unit, map) }
      }
    }
  }

  if generate(election, map, previous) returns _ {
    prove every _, division in election.divisions {
      every split in map.splits() {
        every unit in split.units { holds_once(division, unit, map) }
      }
    } by {
      division_suits_units(division, split, map)
    }
  }
}

// A plan can always be the next run's previous one. A ballot that was printed for it is then never
// given out under another number, and nor is its number, or a retired one, given to another ballot.
// That goes by what a voter sees, however it was typed.
pub proof fn printed_ballots_stay_valid(
  first: (Election, Geography),
  second: (Election, Geography),
  previous: Numbering,
) {
  claim if generate(first.0, first.1, previous) returns plan { is_numbered_well(plan) }
  claim if generate(first.0, first.1, previous) returns was
      and Numbering.of(was) returns numbering
      and generate(second.0, second.1, numbering) returns now {
    keeps_numbers(was, now)
  }

  looks_are_what_is_seen()
}

// A polling place can always get its part of a run. None of its voters is left out of that or
// listed twice, and nobody from another precinct is in it.
pub proof fn precincts_get_just_their_voters(
  election: Election,
  map: Geography,
  previous: Numbering,
  precinct: Text,
  unit: Text,
  group: Text,
) {
  require election.has_group(group)
  claim if generate(election, map, previous) returns plan
      and lies_in(unit, map.precincts, precinct) {
    plan.for_precinct(precinct) returns _
  }

  claim if generate(election, map, previous) returns plan
      and plan.for_precinct(precinct) returns own {
    times_listed(unit, splits_for(group, own.listings()))
      == if lies_in(unit, map.precincts, precinct) { 1 } else { 0 }
  }

  if generate(election, map, previous) returns plan {
    voters_are_listed_once(election, map, previous, group)
    precinct_keeps_own_units(plan.listings(), precinct, unit, group, map)
    if lies_in(unit, map.precincts, precinct) {
      prove times_listed(unit, splits_for(group, plan.listings())) == 1
      prove not plan.listings().filter(listing => listing.precinct == precinct).is_empty()
      prove not plan.every_listing((listing, _) => listing.precinct != precinct)
    }
  }
}

pub spec fn keeps_numbers(was: Plan, now: Plan) -> Bool {
  now.next_number >= was.next_number and every style in now.styles {
    (every earlier in was.styles {
      (style.number == earlier.number) == look_the_same(style.ballot, earlier.ballot)
    })
      and (style.number >= was.next_number
        or any earlier in was.styles { style.number == earlier.number })
  }
}

pub spec fn times_listed(unit: Text, splits: [Split]) -> Int {
  splits.sum(split => split.units.count_of(unit))
}

pub spec fn share_all_areas(unit: Text, other: Text, map: Geography) -> Bool {
  every id: Text {
    lies_in(unit, map.precincts, id) == lies_in(other, map.precincts, id)
      and lies_in(unit, map.districts, id) == lies_in(other, map.districts, id)
  }
}

pub spec fn follow_boundaries(split: Split, other: Split, map: Geography) -> Bool {
  has_same_id = split.precinct == other.precinct and split.number == other.number
  has_same_id == (split == other) and every unit in split.units {
    every neighbor in other.units { has_same_id == share_all_areas(unit, neighbor, map) }
  }
}

pub spec fn has_own_contests_once(
  ballot: [BallotContest],
  unit: Text,
  group: Text,
  election: Election,
  map: Geography,
) -> Bool {
  ballot.all_distinct(printed => printed.id)
    and (every printed in ballot {
      any contest in election.contests { contest.id == printed.id }
    })
    and every contest in election.contests {
      (any printed in ballot { printed.id == contest.id }) == may_vote_on(contest, unit, group, map)
    }
}

pub spec fn may_vote_on(contest: Contest, unit: Text, group: Text, map: Geography) -> Bool {
  (any id in contest.districts { lies_in(unit, map.districts, id) })
    and if contest.parties is some(parties) { group != "unaffiliated" and parties.has(group) }
}

pub spec fn holds_once(division: Division, unit: Text, map: Geography) -> Bool {
  is_inside = if division.area is some(area) { lies_in(unit, map.districts, area) } else { true }
  is_inside == (any id in division.districts { lies_in(unit, map.districts, id) })
    and every id in division.districts {
      every other in division.districts {
        id == other
          or not (lies_in(unit, map.districts, id) and lies_in(unit, map.districts, other))
      }
    }
}

proof fn listed_once(unit: Text, precinct: Text, splits: [Split], map: Geography) {
  require overlap_nowhere(map.precincts),
    are_all_apart(splits),
    has_split_for(splits, precinct, unit)
  require every split in splits { map.agrees_with(split) and split.lists_units_once() }
  claim times_listed(unit, splits) == 1

  if splits.find_where(split => split.units.has(unit)) is some(at) {
    prove every other_at, other in splits { other_at == at or not other.units.has(unit) }
    prove splits[at].units.count_of(unit) == 1
    sum_differs_at(splits, at, split => split.units.count_of(unit), _ => 0)
  }
}

proof fn precinct_keeps_own_units(
  listings: [Listing],
  precinct: Text,
  unit: Text,
  group: Text,
  map: Geography,
) {
  require overlap_nowhere(map.precincts),
    every listing in listings { map.agrees_with(listing.split()) }
  claim times_listed(
    unit,
    splits_for(group, listings.filter(listing => listing.precinct == precinct)),
  )
    == if lies_in(unit, map.precincts, precinct) {
      times_listed(unit, splits_for(group, listings))
    } else {
      0
    }

  spec own = listings.filter(listing => listing.precinct == precinct)
  count_by_listing(listings, unit, group)
  count_by_listing(own, unit, group)
  filter_sum(
    listings,
    listing => listing.precinct == precinct,
    listing => times_in(listing, unit, group),
  )
  prove every listing in listings {
    times_in(listing, unit, group) == 0
      or (listing.precinct == precinct) == lies_in(unit, map.precincts, precinct)
  }
}

spec fn times_in(listing: Listing, unit: Text, group: Text) -> Int {
  if listing.is_for(group) { listing.units.count_of(unit) } else { 0 }
}

proof fn count_by_listing(listings: [Listing], unit: Text, group: Text) {
  claim times_listed(unit, splits_for(group, listings))
    == listings.sum(listing => times_in(listing, unit, group))
}

proof fn apart_by_boundaries(split: Split, other: Split, map: Geography) {
  require overlap_nowhere(map.precincts), map.agrees_with(split), map.agrees_with(other)
  require split == other or split.is_apart_from(other)
  claim follow_boundaries(split, other, map)
}

proof fn named_districts_are_on_map(election: Election, map: Geography) {
  require election.is_well_formed(map)
  claim every id: Text {
    if election.names_district(id) { map.districts.has(id) }
  }
}

proof fn rules_allow_one_printing(
  printed: BallotContest,
  other: BallotContest,
  contest: Contest,
  split: Split,
  election: Election,
  splits: [Split],
) {
  require shows(printed, contest, split, election, splits),
    shows(other, contest, split, election, splits)
  claim printed == other

  if election.jurisdictions.get(contest.jurisdiction) is some(rules) {
    prove every names: List<Text> {
      every others: List<Text> {
        if rules.names.starts(contest, names) and rules.names.starts(contest, others) {
          names == others
        }
      }
    } by {
      start_is_unique(rules.names, contest, names, others)
    }
  }
}

proof fn listing_suits_units(
  ballot: [BallotContest],
  listing: Listing,
  group: Text,
  election: Election,
  map: Geography,
  splits: [Split],
) {
  require election.contests.all_distinct(contest => contest.id)
  require every contest in election.contests { contest.names_known_parties(election.parties) }
  require map.agrees_with(listing.split()), is_listed_well(listing, ballot, election, splits)
  claim every unit in listing.units {
    if listing.is_for(group) { has_own_contests_once(ballot, unit, group, election, map) }
  }

  if listing.is_for(group) {
    if listing.parties is none {
      filter_all(election.contests, contest => contest.is_for(group))
    }

    ballot_suits_units(ballot, listing.split(), group, election, map, splits)
  }
}

proof fn ballot_suits_units(
  ballot: [BallotContest],
  split: Split,
  group: Text,
  election: Election,
  map: Geography,
  splits: [Split],
) {
  require election.contests.all_distinct(contest => contest.id)
  require every contest in election.contests { contest.names_known_parties(election.parties) }
  require map.agrees_with(split),
    is_ballot_for(ballot, split, election.contests_for(group), election, splits)
  claim every unit in split.units { has_own_contests_once(ballot, unit, group, election, map) }

  spec own = election.contests_for(group).filter(contest => split.is_in_any(contest.districts))
  prove every at, printed in ballot { printed.id == own[at].id }
  prove ballot.all_distinct(printed => printed.id)
}

proof fn division_suits_units(division: Division, split: Split, map: Geography) {
  require map.agrees_with(split), division.fits(split)
  claim every unit in split.units { holds_once(division, unit, map) }
}
