// Divides each split's ballot among the groups of a primary. The names have been put in order by
// then, as if every contest were nonpartisan, so party can't affect rotation.
pub module

import ./ballot { Ballot, BallotContest, is_ballot_for, shows }
import ./election { Contest, Election, unaffiliated }
import ./geography { Split }
import ./listing { ListedBallot, Listing, listings_of, splits_for }

// The listing is of one of `splits`. It has groups just in a primary, and the ballot is right for
// each of them.
pub spec fn is_listed_well(
  listing: Listing,
  ballot: [BallotContest],
  election: Election,
  splits: [Split],
) -> Bool {
  splits.has(listing.split()) and match listing.parties {
    none => not election.is_primary()
      and is_ballot_for(ballot, listing.split(), election.contests, election, splits)
    some(groups) => election.is_primary()
      and not groups.is_empty()
      and groups.all_distinct(group => group)
      and every group in groups {
        election.has_group(group)
          and is_ballot_for(ballot, listing.split(), election.contests_for(group), election, splits)
      }
  }
}

// Takes the ballot that each split would have if it got every party's contests. Lists the split
// once for each ballot that any of its groups gets.
internal fn list_by_group(
  election: Election,
  splits: [Split],
  take full_ballots: List<Ballot>,
) -> List<ListedBallot> {
  proved require splits.size == full_ballots.size
  proved require election.contests.all_distinct(contest => contest.id)
  proved require not election.parties.has(unaffiliated)
  proved require every at, split in splits {
    is_ballot_for(full_ballots[at], split, election.contests, election, splits)
  }

  claim result.size <= splits.size * (election.parties.size + 1)
  claim every entry in result {
    is_listed_well(entry.listing, entry.ballot, election, splits)
  }

  claim every group: Text {
    if election.has_group(group) { splits_for(group, listings_of(result)) == splits }
  }

  claim if not election.is_primary() {
    listings_of(result) == splits.map(split => Listing.of(split))
  }

  if not election.is_primary() { return list_for_everyone(splits, full_ballots) }

  ids = contest_ids(election)
  var listed = List<ListedBallot>()
  for done, split in splits {
    invariant listed.size <= done * (election.parties.size + 1)
    invariant every entry in listed {
      is_listed_well(entry.listing, entry.ballot, election, splits)
    }

    invariant every group: Text {
      if election.has_group(group) { splits_for(group, listings_of(listed)) == splits[..done] }
    }

    own = list_split(split, full_ballots[done], ids)
    prove every entry in own {
      is_listed_well(entry.listing, entry.ballot, election, splits)
    } by {
      ballots_suit_groups(split, full_ballots[done], ids, election, splits)
    }

    proof joining_keeps_groups(listed, own)
    listed += own
  }

  listed
}

fn list_for_everyone(splits: [Split], take ballots: List<Ballot>) -> List<ListedBallot> {
  proved require splits.size == ballots.size
  claim listings_of(result) == splits.map(split => Listing.of(split))
  claim every at, entry in result { entry.ballot == (old ballots)[at] }

  var listed = List<ListedBallot>()
  for at, ballot in take ballots {
    listed.push(ListedBallot { listing: Listing.of(splits[at]), ballot })
  }

  listed
}

// The ids of each group's contests, with the groups in party order.
type ContestIds = Map<Text, Set<Text>>

spec fn has_own_ids(ids: ContestIds, election: Election) -> Bool {
  every group, own in ids {
    every contest in election.contests { own.has(contest.id) == contest.is_for(group) }
  }
}

fn contest_ids(election: Election) -> ContestIds {
  proved require election.contests.all_distinct(contest => contest.id)
  claim every group: Text { result.has(group) == election.has_group(group) }
  claim result.size <= election.parties.size + 1
  claim has_own_ids(result, election)

  var ids = ContestIds()
  for group in election.groups() {
    own = election.contests.filter(contest => contest.is_for(group))
    ids[group] = Set.of(own.map(contest => contest.id))
  }

  ids
}

fn only(full: Ballot, ids: Set<Text>) -> Ballot { full.filter(printed => ids.has(printed.id)) }

// The listings are in the order of their first groups.
fn list_split(split: Split, full: Ballot, ids: ContestIds) -> List<ListedBallot> {
  claim result.size <= ids.size
  claim every entry in result {
    entry.listing.split() == split
      and entry.listing.parties is some(groups)
      and not groups.is_empty()
      and groups.all_distinct(group => group)
      and every group in groups { ids.has(group) and entry.ballot == only(full, ids[group]) }
  }

  claim every group, _ in ids { splits_for(group, listings_of(result)) == [split] }

  listed = groups_by_ballot(full, ids)
    .entry_list()
    .map(entry => ListedBallot { listing: Listing.of(split, entry.value), ballot: entry.key })
  prove every group, _ in ids { splits_for(group, listings_of(listed)) == [split] } by {
    if listed.find_where(entry => entry.ballot == only(full, ids[group])) is some(at) {
      listed_for_one(listings_of(listed), at, group)
    }
  }

  listed
}

fn groups_by_ballot(full: Ballot, ids: ContestIds) -> Map<Ballot, List<Text>> {
  claim result.size <= ids.size
  claim every _, own in ids { result.has(only(full, own)) }
  claim every ballot, groups in result {
    not groups.is_empty() and groups.all_distinct(group => group) and every group: Text {
      groups.has(group) == (ids.has(group) and only(full, ids[group]) == ballot)
    }
  }

  in_order = ids.keys()
  var by_ballot = Map<Ballot, List<Text>>()
  for done, group in in_order {
    invariant by_ballot.size <= done
    invariant every earlier in in_order[..done] { by_ballot.has(only(full, ids[earlier])) }
    invariant every ballot, groups in by_ballot {
      not groups.is_empty() and groups.all_distinct(id => id) and every id: Text {
        groups.has(id) == (in_order[..done].has(id) and only(full, ids[id]) == ballot)
      }
    }

    by_ballot.get_or_insert(only(full, ids[group]), []).push(group)
  }

  by_ballot
}

proof fn listed_for_one(listings: [Listing], at: Int, group: Text) {
  require 0 <= at < listings.size
  require every other_at, other in listings { other.is_for(group) == (other_at == at) }
  claim splits_for(group, listings) == [listings[at].split()]

  sum_differs_at(listings, at, listing => if listing.is_for(group) { 1 } else { 0 }, _ => 0)
  prove listings.filter(listing => listing.is_for(group)).size == 1
}

proof fn joining_keeps_groups(first: [ListedBallot], second: [ListedBallot]) {
  claim every group: Text {
    splits_for(group, listings_of(first + second))
      == splits_for(group, listings_of(first)) + splits_for(group, listings_of(second))
  }
}

proof fn ballots_suit_groups(
  split: Split,
  full: Ballot,
  ids: ContestIds,
  election: Election,
  splits: [Split],
) {
  require is_ballot_for(full, split, election.contests, election, splits),
    has_own_ids(ids, election)
  claim every group, own in ids {
    is_ballot_for(
      full.filter(printed => own.has(printed.id)),
      split,
      election.contests_for(group),
      election,
      splits,
    )
  } by {
    filter_suits_group(full, split, election.contests, group, own, election, splits)
  }
}

proof fn filter_suits_group(
  full: [BallotContest],
  split: Split,
  contests: [Contest],
  group: Text,
  own: Set<Text>,
  election: Election,
  splits: [Split],
) {
  require is_ballot_for(full, split, contests, election, splits)
  require every contest in contests { own.has(contest.id) == contest.is_for(group) }
  claim is_ballot_for(
    full.filter(printed => own.has(printed.id)),
    split,
    contests.filter(contest => contest.is_for(group)),
    election,
    splits,
  )

  if contests.last() is some(last) {
    spec rest = if split.is_in_any(last.districts) { full[..full.size - 1] } else { full }
    filter_suits_group(rest, split, contests[..contests.size - 1], group, own, election, splits)
  }
}
