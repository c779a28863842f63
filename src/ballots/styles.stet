// Groups the listings that have the same ballot into numbered styles.
part styles_lemmas

import ./ballot { Ballot }
import ./listing { ListedBallot, Listing, listings_of }
import ./look { differ_in_look, look_of }
import ./numbering { Numbering }
import ./plan { Plan, Style }
import ./problems { Refused }

// New styles are numbered in the order of their first listings.
internal fn into_styles(listed: [ListedBallot], previous: Numbering) -> Plan fails Refused {
  proved require differ_in_look(listed.map(entry => entry.ballot))
  claim if previous.next + listed.size <= Int.max_value() { succeeds }
  claim if succeeds {
    result.every_listing((listing, ballot) => gets(listing, ballot, listed))
  }

  claim if succeeds { is_permutation(result.listings(), listings_of(listed)) }
  claim if succeeds {
    every style in result.styles { style.is_used() }
  }

  claim if succeeds { result.styles.all_distinct(style => look_of(style.ballot)) }
  claim if succeeds { result.styles.all_distinct(style => style.number) }
  claim if succeeds { result.continues(previous) }

  groups = group_by_ballot(listed)
  without_ballot = groups.get(Ballot()) else List<Listing>()
  distinct = groups.keys().filter(ballot => not ballot.is_empty())
  (numbers, next_number) = previous.assign(distinct)
  styles = List.filled_by(distinct.size, at => Style {
    number: numbers[at],
    ballot: distinct[at],
    splits: groups[distinct[at]],
  })

  sorted = in_number_order(styles)
  proof styles_hold_groups(sorted, styles, without_ballot, groups)
  Plan { styles: sorted, without_ballot, next_number }
}

fn in_number_order(styles: [Style]) -> List<Style> {
  claim is_permutation(result, styles)
  claim every style in result { styles.has(style) }
  claim every style in styles { result.has(style) }
  claim result.all_distinct(style => look_of(style.ballot))
    == styles.all_distinct(style => look_of(style.ballot))
  claim result.all_distinct(style => style.number) == styles.all_distinct(style => style.number)

  sorted = styles.sorted_by(style => style.number)

  // Sorting keeps both kinds of key distinct.
  proof permutation_distinct(sorted, styles, style => look_of(style.ballot))
  proof permutation_distinct(sorted, styles, style => style.number)
  sorted
}

spec fn gets(listing: Listing, ballot: Ballot, listed: [ListedBallot]) -> Bool {
  any entry in listed { entry.listing == listing and entry.ballot == ballot }
}

fn group_by_ballot(listed: [ListedBallot]) -> Map<Ballot, List<Listing>> {
  claim every entry in listed {
    result.get(entry.ballot) is some(members) and members.has(entry.listing)
  }

  claim every ballot, members in result {
    every listing in members { gets(listing, ballot, listed) }
  }

  claim result.size <= listed.size
  claim every _, members in result { not members.is_empty() }
  claim every listing: Listing {
    count_in_groups(result, listing) == listings_of(listed).count_of(listing)
  }

  var groups = Map<Ballot, List<Listing>>()
  for done, entry in listed {
    invariant every earlier in listed[..done] {
      groups.get(earlier.ballot) is some(members) and members.has(earlier.listing)
    }

    invariant every ballot, members in groups {
      every member in members { gets(member, ballot, listed) }
    }

    invariant groups.size <= done
    invariant every _, members in groups { not members.is_empty() }
    invariant every member: Listing {
      count_in_groups(groups, member) == listings_of(listed[..done]).count_of(member)
    }

    groups.get_or_insert(entry.ballot, []).push(entry.listing)
  }

  groups
}
