// Shows that ballots have equal looks just when they look the same, and that no two of one run's
// ballots do.
part of look

import ./election { Election }
import ./geography { Geography, Split }
import ./listing { ListedBallot, Listing }
import ./primary { is_listed_well }

internal proof fn looks_are_what_is_seen() {
  claim every ballot: Ballot {
    every other: Ballot {
      (look_of(ballot) == look_of(other)) == look_the_same(ballot, other)
    }
  }
}

spec fn is_from(printed: BallotContest, election: Election) -> Bool {
  any contest in election.contests {
    printed.id == contest.id
      and printed.title == contest.title
      and is_permutation(printed.candidates, contest.names())
  }
}

// An election has no two contests whose ids look the same, and a contest has no two such names. So
// its ballots only ever spell each in one way.
internal proof fn looks_tell_ballots_apart(
  listed: [ListedBallot],
  election: Election,
  map: Geography,
  splits: [Split],
) {
  spec ballots = listed.map(entry => entry.ballot)

  require election.is_well_formed(map)
  require every entry in listed {
    is_listed_well(entry.listing, entry.ballot, election, splits)
  }

  claim differ_in_look(ballots)

  prove every at, ballot in ballots {
    every printed in ballot { is_from(printed, election) }
  } by {
    listing_is_from_election(listed[at].listing, ballot, election, splits)
  }

  prove every ballot in ballots {
    every other in ballots { ballot == other or look_of(ballot) != look_of(other) }
  } by {
    looks_are_what_is_seen()
    lookalikes_are_refused(election, map)
    look_tells_ballot(ballot, other, election)
  }
}

proof fn listing_is_from_election(
  listing: Listing,
  ballot: [BallotContest],
  election: Election,
  splits: [Split],
) {
  require is_listed_well(listing, ballot, election, splits)
  claim every printed in ballot { is_from(printed, election) }
}

proof fn look_tells_ballot(ballot: [BallotContest], other: [BallotContest], election: Election) {
  require has_no_lookalikes(election)
  require every printed in ballot { is_from(printed, election) }
  require every printed in other { is_from(printed, election) }
  claim if look_the_same(ballot, other) { ballot == other }

  if look_the_same(ballot, other) {
    prove every at, printed in ballot { printed == other[at] } by {
      look_tells_printing(printed, other[at], election)
    }
  }
}

spec fn has_no_lookalikes(election: Election) -> Bool {
  election.contests.all_distinct(contest => as_seen(contest.id))
    and every contest in election.contests { contest.names().all_distinct(name => as_seen(name)) }
}

proof fn lookalikes_are_refused(election: Election, map: Geography) {
  require election.is_well_formed(map)
  claim has_no_lookalikes(election)
}

proof fn look_tells_printing(printed: BallotContest, other: BallotContest, election: Election) {
  require has_no_lookalikes(election), is_from(printed, election), is_from(other, election)
  require contests_look_the_same(printed, other)
  claim printed == other

  prove every line, name in printed.candidates { name == other.candidates[line] }
}
