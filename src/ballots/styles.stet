// Groups the listings that have the same ballot into numbered styles.
part styles_lemmas

import ./ballot { Ballot, look_of }
import ./listing { Listing }
import ./numbering { Numbering }
import ./plan { Plan, Style, are_told_by_look }
import ./problems { Refused }

// New styles are numbered in the order of their first listings.
internal fn into_styles(listings: [Listing], ballots: [Ballot], previous: Numbering) -> Plan
    fails Refused {
  proved require listings.size == ballots.size
  proved require are_told_by_look(ballots)
  claim if previous.next + listings.size <= Int.max_value() { succeeds }
  claim if succeeds {
    result.every_listing((listing, ballot) => gets(listing, ballot, listings, ballots))
  }

  claim if succeeds { is_permutation(result.listings(), listings) }
  claim if succeeds {
    every style in result.styles { style.is_used() }
  }

  claim if succeeds { result.styles.all_distinct(style => look_of(style.ballot)) }
  claim if succeeds { result.styles.all_distinct(style => style.number) }
  claim if succeeds { result.continues(previous) }

  groups = group_by_ballot(listings, ballots)
  without_ballot = groups.get(Ballot()) else List<Listing>()
  distinct = groups.keys().filter(ballot => not ballot.is_empty())
  (numbers, next_number) = previous.assign(distinct)
  styles = List.filled_by(distinct.size, at => Style {
    number: numbers[at],
    ballot: distinct[at],
    splits: groups[distinct[at]],
  })

  sorted = in_number_order(styles)
  proof styles_hold_groups(sorted, styles, without_ballot, groups)
  Plan { styles: sorted, without_ballot, next_number }
}

fn in_number_order(styles: [Style]) -> List<Style> {
  claim is_permutation(result, styles)
  claim every style in result { styles.has(style) }
  claim every style in styles { result.has(style) }
  claim result.all_distinct(style => look_of(style.ballot))
    == styles.all_distinct(style => look_of(style.ballot))
  claim result.all_distinct(style => style.number) == styles.all_distinct(style => style.number)

  sorted = styles.sorted_by(style => style.number)

  // Sorting keeps both kinds of key distinct.
  proof permutation_distinct(sorted, styles, style => look_of(style.ballot))
  proof permutation_distinct(sorted, styles, style => style.number)
  sorted
}

spec fn gets(listing: Listing, ballot: Ballot, listings: [Listing], ballots: [Ballot]) -> Bool {
  any at, other in listings { other == listing and ballots.get(at) == ballot }
}

fn group_by_ballot(listings: [Listing], ballots: [Ballot]) -> Map<Ballot, List<Listing>> {
  proved require listings.size == ballots.size
  claim every at, listing in listings {
    result.get(ballots[at]) is some(members) and members.has(listing)
  }

  claim every ballot, members in result {
    every listing in members { gets(listing, ballot, listings, ballots) }
  }

  claim result.size <= listings.size
  claim every _, members in result { not members.is_empty() }
  claim every listing: Listing {
    count_in_groups(result, listing) == listings.count_of(listing)
  }

  var groups = Map<Ballot, List<Listing>>()
  for done, listing in listings {
    invariant every at in 0..done {
      groups.get(ballots[at]) is some(members) and members.has(listings[at])
    }

    invariant every ballot, members in groups {
      every member in members { gets(member, ballot, listings, ballots) }
    }

    invariant groups.size <= done
    invariant every _, members in groups { not members.is_empty() }
    invariant every member: Listing {
      count_in_groups(groups, member) == listings[..done].count_of(member)
    }

    groups.get_or_insert(ballots[done], []).push(listing)
  }

  groups
}
