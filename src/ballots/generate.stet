// The library's entry point. `generate` turns an election and its map into numbered ballot styles.
part of plan

import ./ballot { ballots_for, can_lay_out }
import ./coverage { precinct_problems, precincts_tile }
import ./election { Election }
import ./geography { Geography, Split }
import ./listing { listings_of, order_keeps_groups, splits_for }
import ./look { look_of, looks_tell_ballots_apart }
import ./primary { is_listed_well, list_by_group }
import ./problems { Refused }
import ./split_index { SplitIndex }
import ./styles { into_styles }

// The map has no gap or overlap. The election names all of its districts, and only what's on it.
pub spec fn passes_checks(election: Election, map: Geography, splits: [Split]) -> Bool {
  election.is_well_formed(map)
    and election.names_every_district(map)
    and precincts_tile(map)
    and every _, division in election.divisions {
      every split in splits { division.fits(split) }
    }
}

// There's nothing to refuse in the election, on a map that has `splits`.
pub spec fn is_sound(election: Election, map: Geography, splits: [Split]) -> Bool {
  passes_checks(election, map, splits)
    and every contest in election.contests { can_lay_out(contest, election, splits) }
}

// To keep the numbers of an earlier plan, pass `Numbering.of(earlier)`. Fails with the problems
// that it finds, and then issues nothing.
pub fn generate(election: Election, map: Geography, previous: Numbering = Numbering()) -> Plan
    fails Refused {
  // Only a sound election gets styles, and it always does, unless the numbers have run out.
  claim if succeeds { is_sound(election, map, map.splits()) }
  claim if is_sound(election, map, map.splits())
      and previous.next + map.splits().size * (election.parties.size + 1) <= Int.max_value() {
    succeeds
  }

  // Each voter is in a split of their own precinct and districts, which gets the right ballot.
  claim if succeeds {
    result.every_listing(
      (listing, ballot) => map.agrees_with(listing.split())
        and is_listed_well(listing, ballot, election, map.splits())
    )
  }

  // For each group, the plan lists each of the map's splits once, and no others.
  claim if succeeds {
    every group: Text {
      if election.has_group(group) {
        is_permutation(splits_for(group, result.listings()), map.splits())
      }
    }
  }

  // Outside a primary, it lists just the map's splits, which are for everyone.
  claim if succeeds and not election.is_primary() {
    is_permutation(result.listings(), map.splits().map(split => Listing.of(split)))
  }

  // Every style has a contest, and a split that votes on it.
  claim if succeeds {
    every style in result.styles { style.is_used() }
  }

  // No two styles have the same ballot, or even one that looks the same, or the same number.
  claim if succeeds { result.styles.all_distinct(style => look_of(style.ballot)) }
  claim if succeeds { result.styles.all_distinct(style => style.number) }

  // A ballot keeps its number, and no number that was ever used passes to another ballot.
  claim if succeeds { result.continues(previous) }

  // The plan is the whole run, and not a precinct's part.
  claim if succeeds { result.precinct is none }

  index = SplitIndex(map.splits())
  check_input(election, map, index)
  listed = list_by_group(election, index.splits, ballots_for(election, index))
  proof looks_tell_ballots_apart(listed, election, map, index.splits)
  plan = into_styles(listed, previous)
  proof order_keeps_groups(plan.listings(), listings_of(listed))
  plan
}

fn check_input(election: Election, map: Geography, index: SplitIndex) fails Refused {
  claim succeeds == passes_checks(election, map, index.splits)

  var problems = election.problems(map) + election.unnamed_districts(map) + precinct_problems(map)
  for id, division in election.divisions {
    invariant problems.is_empty()
      == (election.is_well_formed(map)
        and election.names_every_district(map)
        and precincts_tile(map)
        and every done, other in election.divisions {
          _rest.has(done) or every split in index.splits { other.fits(split) }
        })

    problems += division.problems(id, index)
  }

  if not problems.is_empty() { fail Refused { problems } }
}
