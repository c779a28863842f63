// Groups the splits that have the same ballot into numbered styles.
part styles_lemmas

import ./ballot { Ballot, look_of }
import ./geography { Split }
import ./numbering { Numbering }
import ./plan { Plan, Style, are_told_by_look }
import ./problems { Refused }

// New styles are numbered in the order of their first splits.
internal fn into_styles(splits: [Split], ballots: [Ballot], previous: Numbering) -> Plan
    fails Refused {
  proved require splits.size == ballots.size
  proved require are_told_by_look(ballots)
  claim if previous.next + splits.size <= Int.max_value() { succeeds }
  claim if succeeds {
    result.every_split((split, ballot) => gets(split, ballot, splits, ballots))
  }

  claim if succeeds { is_permutation(result.splits(), splits) }
  claim if succeeds {
    every style in result.styles { style.is_used() }
  }

  claim if succeeds { result.styles.all_distinct(style => look_of(style.ballot)) }
  claim if succeeds { result.styles.all_distinct(style => style.number) }
  claim if succeeds { result.continues(previous) }

  groups = group_by_ballot(splits, ballots)
  without_ballot = groups.get(Ballot()) else List<Split>()
  distinct = groups.keys().filter(ballot => not ballot.is_empty())
  (numbers, next_number) = previous.assign(distinct)
  styles = List.filled_by(distinct.size, at => Style {
    number: numbers[at],
    ballot: distinct[at],
    splits: groups[distinct[at]],
  })

  sorted = in_number_order(styles)
  proof styles_hold_groups(sorted, styles, without_ballot, groups)
  Plan { styles: sorted, without_ballot, next_number }
}

fn in_number_order(styles: [Style]) -> List<Style> {
  claim is_permutation(result, styles)
  claim every style in result { styles.has(style) }
  claim every style in styles { result.has(style) }
  claim result.all_distinct(style => look_of(style.ballot))
    == styles.all_distinct(style => look_of(style.ballot))
  claim result.all_distinct(style => style.number) == styles.all_distinct(style => style.number)

  sorted = styles.sorted_by(style => style.number)

  // Sorting keeps both kinds of key distinct.
  proof permutation_distinct(sorted, styles, style => look_of(style.ballot))
  proof permutation_distinct(sorted, styles, style => style.number)
  sorted
}

spec fn gets(split: Split, ballot: Ballot, splits: [Split], ballots: [Ballot]) -> Bool {
  any at, other in splits { other == split and ballots.get(at) == ballot }
}

fn group_by_ballot(splits: [Split], ballots: [Ballot]) -> Map<Ballot, List<Split>> {
  proved require splits.size == ballots.size
  claim every at, split in splits {
    result.get(ballots[at]) is some(members) and members.has(split)
  }

  claim every ballot, members in result {
    every split in members { gets(split, ballot, splits, ballots) }
  }

  claim result.size <= splits.size
  claim every _, members in result { not members.is_empty() }
  claim every split: Split { count_in_groups(result, split) == splits.count_of(split) }

  var groups = Map<Ballot, List<Split>>()
  for done, split in splits {
    invariant every at in 0..done {
      groups.get(ballots[at]) is some(members) and members.has(splits[at])
    }

    invariant every ballot, members in groups {
      every member in members { gets(member, ballot, splits, ballots) }
    }

    invariant groups.size <= done
    invariant every _, members in groups { not members.is_empty() }
    invariant every member: Split {
      count_in_groups(groups, member) == splits[..done].count_of(member)
    }

    groups.get_or_insert(ballots[done], []).push(split)
  }

  groups
}
