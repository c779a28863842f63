// Shows that making styles from the groups of listings neither loses a listing nor repeats one.
part of styles

spec fn count_in_groups(groups: Map<Ballot, List<Listing>>, listing: Listing) -> Int {
  groups.values().sum(members => members.count_of(listing))
}

spec fn members_of(groups: Map<Ballot, List<Listing>>, ballot: Ballot) -> List<Listing> {
  if groups.get(ballot) is some(members) { members } else { [] }
}

proof fn styles_hold_groups(
  sorted: [Style],
  styles: [Style],
  without_ballot: [Listing],
  groups: Map<Ballot, List<Listing>>,
) {
  spec distinct = groups.keys().filter(ballot => not ballot.is_empty())

  require is_permutation(sorted, styles), without_ballot == members_of(groups, [])
  require styles.size == distinct.size
  require every at, style in styles { style.splits == members_of(groups, distinct[at]) }

  claim every listing: Listing {
    (sorted.flat_map(style => style.splits) + without_ballot).count_of(listing)
      == count_in_groups(groups, listing)
  } by {
    count_by_style(sorted, listing)
    prove count_in_groups(groups, listing)
      == groups.keys().sum(ballot => members_of(groups, ballot).count_of(listing))
    sum_without_empty_ballot(groups.keys(), ballot => members_of(groups, ballot).count_of(listing))
  }
}

proof fn count_by_style(styles: [Style], listing: Listing) {
  claim styles.flat_map(style => style.splits).count_of(listing)
    == styles.sum(style => style.splits.count_of(listing))
}

proof fn sum_without_empty_ballot(ballots: [Ballot], weight: fn(Ballot) -> Int) {
  require ballots.all_distinct(ballot => ballot)
  claim ballots.sum(weight)
    == ballots.filter(ballot => not ballot.is_empty()).sum(weight)
      + if ballots.has([]) { weight([]) } else { 0 }

  if not ballots.is_empty() {
    sum_without_empty_ballot(ballots[..ballots.size - 1], weight)
  }
}
