// Shows that making styles from the groups of splits neither loses a split nor repeats one, and
// that no two of a run's ballots look the same.
part of plan

spec fn count_in_groups(groups: Map<Ballot, List<Split>>, split: Split) -> Int {
  groups.values().sum(members => members.count_of(split))
}

spec fn members_of(groups: Map<Ballot, List<Split>>, ballot: Ballot) -> List<Split> {
  if groups.get(ballot) is some(members) { members } else { [] }
}

proof fn styles_hold_groups(
  sorted: [Style],
  styles: [Style],
  without_ballot: [Split],
  groups: Map<Ballot, List<Split>>,
) {
  spec distinct = groups.keys().filter(ballot => not ballot.is_empty())

  require is_permutation(sorted, styles), without_ballot == members_of(groups, [])
  require styles.size == distinct.size
  require every at, style in styles { style.splits == members_of(groups, distinct[at]) }

  claim every split: Split {
    (sorted.flat_map(style => style.splits) + without_ballot).count_of(split)
      == count_in_groups(groups, split)
  } by {
    count_by_style(sorted, split)
    prove count_in_groups(groups, split)
      == groups.keys().sum(ballot => members_of(groups, ballot).count_of(split))
    sum_without_empty_ballot(groups.keys(), ballot => members_of(groups, ballot).count_of(split))
  }
}

proof fn count_by_style(styles: [Style], split: Split) {
  claim styles.flat_map(style => style.splits).count_of(split)
    == styles.sum(style => style.splits.count_of(split))
}

proof fn sum_without_empty_ballot(ballots: [Ballot], weight: fn(Ballot) -> Int) {
  require ballots.all_distinct(ballot => ballot)
  claim ballots.sum(weight)
    == ballots.filter(ballot => not ballot.is_empty()).sum(weight)
      + if ballots.has([]) { weight([]) } else { 0 }

  if not ballots.is_empty() {
    sum_without_empty_ballot(ballots[..ballots.size - 1], weight)
  }
}

proof fn order_keeps_groups(sorted: [Split], listings: [Split]) {
  require is_permutation(sorted, listings)
  claim every group: Text {
    is_permutation(splits_for(group, sorted), splits_for(group, listings))
  } by {
    permutation_filter(sorted, listings, split => split.is_for(group))
    permutation_map(
      sorted.filter(split => split.is_for(group)),
      listings.filter(split => split.is_for(group)),
      split => split.whole(),
    )
  }
}

// Leaving out the styles that a precinct doesn't use loses none of its splits.
proof fn used_styles_hold_precinct(own: [Style], styles: [Style], precinct: Text) {
  spec used = styles.filter(style => style.is_used_in(precinct))

  require own.size == used.size
  require every at, style in own {
    style.splits == used[at].splits.filter(split => split.precinct == precinct)
  }

  claim own.flat_map(style => style.splits)
    == styles.flat_map(style => style.splits).filter(split => split.precinct == precinct)

  if styles.last() is some(last) {
    spec rest = if last.is_used_in(precinct) { own[..own.size - 1] } else { own }
    used_styles_hold_precinct(rest, styles[..styles.size - 1], precinct)
  }
}

// No two different ballots look the same, so they can be numbered by their looks.
spec fn are_told_by_look(ballots: [Ballot]) -> Bool {
  every ballot in ballots {
    every other in ballots { ballot == other or look_of(ballot) != look_of(other) }
  }
}

spec fn is_from(printed: BallotContest, election: Election) -> Bool {
  any contest in election.contests {
    printed.id == contest.id
      and printed.title == contest.title
      and is_permutation(printed.candidates, contest.names())
  }
}

// An election has no two contests whose ids look the same, and a contest has no two such names. So
// its ballots only ever spell each in one way.
proof fn looks_tell_ballots_apart(
  listings: [Split],
  ballots: [Ballot],
  election: Election,
  map: Geography,
  splits: [Split],
) {
  require election.is_well_formed(map), listings.size == ballots.size
  require every at, listing in listings { is_listed_well(listing, ballots[at], election, splits) }
  claim are_told_by_look(ballots)

  prove every at, ballot in ballots {
    every printed in ballot { is_from(printed, election) }
  } by {
    listing_is_from_election(listings[at], ballot, election, splits)
  }

  prove every ballot in ballots {
    every other in ballots { ballot == other or look_of(ballot) != look_of(other) }
  } by {
    look_is_what_is_read()
    lookalikes_are_refused(election, map)
    look_tells_ballot(ballot, other, election)
  }
}

proof fn listing_is_from_election(
  listing: Split,
  ballot: [BallotContest],
  election: Election,
  splits: [Split],
) {
  require is_listed_well(listing, ballot, election, splits)
  claim every printed in ballot { is_from(printed, election) }
}

proof fn look_tells_ballot(ballot: [BallotContest], other: [BallotContest], election: Election) {
  require has_no_lookalikes(election)
  require every printed in ballot { is_from(printed, election) }
  require every printed in other { is_from(printed, election) }
  claim if read_the_same(ballot, other) { ballot == other }

  if read_the_same(ballot, other) {
    prove every at, printed in ballot { printed == other[at] } by {
      look_tells_printing(printed, other[at], election)
    }
  }
}

spec fn has_no_lookalikes(election: Election) -> Bool {
  election.contests.all_distinct(contest => as_seen(contest.id))
    and every contest in election.contests { contest.names().all_distinct(name => as_seen(name)) }
}

proof fn lookalikes_are_refused(election: Election, map: Geography) {
  require election.is_well_formed(map)
  claim has_no_lookalikes(election)
}

proof fn look_tells_printing(printed: BallotContest, other: BallotContest, election: Election) {
  require has_no_lookalikes(election), is_from(printed, election), is_from(other, election)
  require printed.reads_as(other)
  claim printed == other

  prove every line, name in printed.candidates { name == other.candidates[line] }
}
