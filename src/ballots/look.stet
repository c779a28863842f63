// A ballot's look is what a reader sees of it, without the differences that don't show. Style
// numbers go by looks, so that typing a name again retires none.
pub module

part look_lemmas

import ./ballot { Ballot, BallotContest }
import ./spelling { as_seen }

// This isn't a BallotContest, so that a ballot as it was typed can't be used in place of its look.
pub data ContestLook { id: Text, title: Text, candidates: List<Text> }

pub type Look = List<ContestLook>

// The ballots differ only in ways that a reader wouldn't see.
pub spec fn look_the_same(ballot: [BallotContest], other: [BallotContest]) -> Bool {
  ballot.size == other.size
    and every at, printed in ballot { contests_look_the_same(printed, other[at]) }
}

pub spec fn contests_look_the_same(printed: BallotContest, other: BallotContest) -> Bool {
  as_seen(printed.id) == as_seen(other.id)
    and as_seen(printed.title) == as_seen(other.title)
    and printed.candidates.size == other.candidates.size
    and every at, name in printed.candidates { as_seen(name) == as_seen(other.candidates[at]) }
}

// A key that ballots share just when they look the same.
pub spec fn look_of(ballot: [BallotContest]) -> Look {
  ballot.map(printed => look_of_contest(printed))
}

pub spec fn look_of_contest(printed: BallotContest) -> ContestLook {
  opaque
  ContestLook {
    id: as_seen(printed.id),
    title: as_seen(printed.title),
    candidates: printed.candidates.map(name => as_seen(name)),
  }
}

// No two different ballots look the same, so they can be numbered by their looks.
internal spec fn differ_in_look(ballots: [Ballot]) -> Bool {
  every ballot in ballots {
    every other in ballots { ballot == other or look_of(ballot) != look_of(other) }
  }
}

// Thousands of ballots print a contest in the same way, so its look is only worked out once.
internal type LookCache { known: Map<BallotContest, ContestLook> }
  claim every printed, look in @known { look == look_of_contest(printed) }

internal fn LookCache.new() -> LookCache { LookCache { known: Map() } }

internal fn LookCache.get(edit self, ballot: [BallotContest]) -> Look {
  claim result == look_of(ballot)

  var look = Look()
  for done, printed in ballot {
    invariant look.size == done and every at in 0..done { look[at] == look_of_contest(ballot[at]) }

    look.push(@known.get_or_insert_by(printed, () => ContestLook.of(printed)))
  }

  look
}

fn ContestLook.of(printed: BallotContest) -> ContestLook {
  claim result == look_of_contest(printed)

  candidates = printed.candidates.map(name => as_seen(name))
  ContestLook { id: as_seen(printed.id), title: as_seen(printed.title), candidates }
}
