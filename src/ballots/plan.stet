// A plan of numbered ballot styles, and ways to look things up in it. `generate`, which makes one,
// is a part of this module.
pub module

part generate, plan_lemmas

import json { Json }
import ./ballot { Ballot }
import ./listing { Listing }
import ./numbering { Numbering }

// One distinct ballot, and the listings of the splits that vote on it.
pub data Style { number: Int, ballot: Ballot, splits: List<Listing> }

pub data Plan {
  styles: List<Style>,            // These are in order of number.
  without_ballot: List<Listing>,  // The voters of these have no contest.
  next_number: Int,               // No run has used this number, or a higher one.
  precinct: Text? = none,         // This is set if the plan is only one precinct's part of a run.
}

pub Plan is Json { is_saved = true }

pub data UnknownUnit { unit: Text }
pub data UnknownPrecinct { precinct: Text }

// A lookup in a primary had no group, or one that the election doesn't have.
pub data UnknownGroup { group: Text? }

// Says of every listing in the plan, and of the ballot that it gets, that they pass a test.
pub spec fn Plan.every_listing(self, holds: fn(Listing, Ballot) -> Bool) -> Bool {
  (every style in @styles {
    every listing in style.splits { holds(listing, style.ballot) }
  }) and every listing in @without_ballot { holds(listing, []) }
}

pub spec fn Plan.listings(self) -> List<Listing> {
  @styles.flat_map(style => style.splits) + @without_ballot
}

pub spec fn Style.is_used(self) -> Bool { not @ballot.is_empty() and not @splits.is_empty() }

pub spec fn Style.is_part_of(self, whole: Style) -> Bool {
  @number == whole.number
    and @ballot == whole.ballot
    and every listing in @splits { whole.splits.has(listing) }
}

pub spec fn Plan.continues(self, previous: Numbering) -> Bool {
  @next_number >= previous.next and every style in @styles {
    previous.allows(style.ballot, style.number) and 1 <= style.number < @next_number
  }
}

// Returns the style for the voters of a map unit, or none if they have no ballot. Fails for a unit
// that isn't on the map. In a primary, it also fails unless `group` is a party or "unaffiliated".
// It searches the whole plan, so for many units, loop over `styles` instead.
pub fn Plan.style_for(self, unit: Text, group: Text? = none) -> read Style?
    fails UnknownUnit | UnknownGroup {
  claim fails == @every_listing((listing, _) => not listing.lists(unit, group))
  claim (fails UnknownUnit) == @every_listing((listing, _) => not listing.units.has(unit))
  claim if succeeds {
    match result {
      some(style) => @styles.has(style)
        and any listing in style.splits { listing.lists(unit, group) }
      none => any listing in @without_ballot { listing.lists(unit, group) }
    }
  }

  if @without_ballot.any(listing => listing.lists(unit, group)) { return none }
  found = @styles.find_where(style => style.splits.any(listing => listing.lists(unit, group)))
  if found is some(at) { return @styles[at] }
  if @any_listing(listing => listing.units.has(unit)) { fail UnknownGroup { group } }
  fail UnknownUnit { unit }
}

// Returns one precinct's part of the plan: its splits, and the styles that they use, with the same
// numbers and in the same order. The id has to match exactly.
pub fn Plan.for_precinct(self, precinct: Text) -> Plan fails UnknownPrecinct {
  claim fails == @every_listing((listing, _) => listing.precinct != precinct)
  claim if succeeds {
    result.precinct == precinct and result.next_number == @next_number
  }

  // It has all of the precinct's listings and no others, unchanged and in order.
  claim if succeeds {
    result.listings() == @listings().filter(listing => listing.precinct == precinct)
  }

  // Each is under the number and ballot that it had, and no style is left without a split.
  claim if succeeds {
    every style in result.styles {
      not style.splits.is_empty() and any whole in @styles { style.is_part_of(whole) }
    }
  }

  claim if succeeds {
    result.without_ballot == @without_ballot.filter(listing => listing.precinct == precinct)
  }

  if not @any_listing(listing => listing.precinct == precinct) { fail UnknownPrecinct { precinct } }
  used = @styles.filter(style => style.is_used_in(precinct))
  styles = used.map(style => Style { ..style, splits: listings_in(precinct, style.splits) })
  proof used_styles_hold_precinct(styles, @styles, precinct)
  Plan {
    styles,
    without_ballot: listings_in(precinct, @without_ballot),
    next_number: @next_number,
    precinct,
  }
}

fn Style.is_used_in(self, precinct: Text) -> Bool {
  @splits.any(listing => listing.precinct == precinct)
}

fn listings_in(precinct: Text, listings: [Listing]) -> List<Listing> {
  listings.filter(listing => listing.precinct == precinct)
}

pub fn Plan.has_groups(self) -> Bool {
  claim result == not @every_listing((listing, _) => listing.parties is none)

  @any_listing(listing => listing.parties is not none)
}

internal fn Plan.has_no_listings(self) -> Bool {
  claim result == @listings().is_empty()

  @without_ballot.is_empty() and @styles.all(style => style.splits.is_empty())
}

fn Plan.any_listing(self, holds: fn(Listing) -> Bool) -> Bool {
  @without_ballot.any(holds) or @styles.any(style => style.splits.any(holds))
}
