// How a plan lists a split. Outside a primary, each split has one listing, which is for everyone.
// In a primary, it has one for each of its ballots, which is for the groups that get that ballot.
pub module

import ./ballot { Ballot }
import ./geography { Split, split_id }

// The split's fields are repeated here, and not nested, since saved plans and callers read them so.
pub data Listing {
  precinct: Text,
  number: Int,
  districts: List<Text>,
  units: List<Text>,
  parties: List<Text>? = none,  // These are the groups, in party order. With none, it's everyone.
}

// A listing on its way into a style, with the ballot that its voters get.
internal data ListedBallot { listing: Listing, ballot: Ballot }

pub fn Listing.of(split: Split, take parties: List<Text>? = none) -> Listing {
  claim result.split() == split and result.parties == old parties

  Listing {
    precinct: split.precinct,
    number: split.number,
    districts: split.districts,
    units: split.units,
    parties,
  }
}

pub spec fn Listing.split(self) -> Split {
  Split { precinct: @precinct, number: @number, districts: @districts, units: @units }
}

// Returns the split's id, which all of its listings share.
pub fn Listing.id(self) -> Text { split_id(@precinct, @number) }

// A voter whose group isn't known is only covered by a listing that's for everyone.
pub fn Listing.is_for(self, group: Text?) -> Bool {
  claim result == (@parties is none or (@parties is some(ids) and any id in ids { group == id }))

  parties = @parties else return true
  group is some(id) and parties.has(id)
}

pub fn Listing.lists(self, unit: Text, group: Text?) -> Bool { @is_for(group) and @units.has(unit) }

// The splits that are listed for the group, as many times as they are.
pub spec fn splits_for(group: Text, listings: [Listing]) -> List<Split> {
  listings.filter(listing => listing.is_for(group)).map(listing => listing.split())
}

internal spec fn listings_of(listed: [ListedBallot]) -> List<Listing> {
  listed.map(entry => entry.listing)
}

// Putting the listings in another order only does the same to each group's splits.
internal proof fn order_keeps_groups(sorted: [Listing], listings: [Listing]) {
  require is_permutation(sorted, listings)
  claim every group: Text {
    is_permutation(splits_for(group, sorted), splits_for(group, listings))
  } by {
    permutation_filter(sorted, listings, listing => listing.is_for(group))
    permutation_map(
      sorted.filter(listing => listing.is_for(group)),
      listings.filter(listing => listing.is_for(group)),
      listing => listing.split(),
    )
  }
}
