// Shows that making styles from the groups of splits neither loses a split nor repeats one.
part of styles

spec fn count_in_groups(groups: Map<Ballot, List<Split>>, split: Split) -> Int {
  groups.values().sum(members => members.count_of(split))
}

spec fn members_of(groups: Map<Ballot, List<Split>>, ballot: Ballot) -> List<Split> {
  if groups.get(ballot) is some(members) { members } else { [] }
}

proof fn styles_hold_groups(
  sorted: [Style],
  styles: [Style],
  without_ballot: [Split],
  groups: Map<Ballot, List<Split>>,
) {
  spec distinct = groups.keys().filter(ballot => not ballot.is_empty())

  require is_permutation(sorted, styles), without_ballot == members_of(groups, [])
  require styles.size == distinct.size
  require every at, style in styles { style.splits == members_of(groups, distinct[at]) }

  claim every split: Split {
    (sorted.flat_map(style => style.splits) + without_ballot).count_of(split)
      == count_in_groups(groups, split)
  } by {
    count_by_style(sorted, split)
    prove count_in_groups(groups, split)
      == groups.keys().sum(ballot => members_of(groups, ballot).count_of(split))
    sum_without_empty_ballot(groups.keys(), ballot => members_of(groups, ballot).count_of(split))
  }
}

proof fn count_by_style(styles: [Style], split: Split) {
  claim styles.flat_map(style => style.splits).count_of(split)
    == styles.sum(style => style.splits.count_of(split))
}

proof fn sum_without_empty_ballot(ballots: [Ballot], weight: fn(Ballot) -> Int) {
  require ballots.all_distinct(ballot => ballot)
  claim ballots.sum(weight)
    == ballots.filter(ballot => not ballot.is_empty()).sum(weight)
      + if ballots.has([]) { weight([]) } else { 0 }

  if not ballots.is_empty() {
    sum_without_empty_ballot(ballots[..ballots.size - 1], weight)
  }
}
