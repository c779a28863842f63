// Works out the ballot of each split.
pub module

import ./election { Contest, Election }
import ./geography { Split }
import ./problems { Problem, Refused }
import ./rotation { is_rotated, rotated }
import ./split_index { SplitIndex }

// A contest as it's printed, with its candidates from top to bottom.
pub data BallotContest { id: Text, title: Text, candidates: List<Text> }

pub type Ballot = List<BallotContest>

// The ballot has those of `contests` that are for the split's districts, in order, and no others.
pub spec fn is_ballot_for(
  ballot: [BallotContest],
  split: Split,
  contests: [Contest],
  election: Election,
  splits: [Split],
) -> Bool {
  own = contests.filter(contest => split.is_in_any(contest.districts))
  ballot.size == own.size
    and every at, printed in ballot { shows(printed, own[at], split, election, splits) }
}

// The contest is printed as its own jurisdiction's rule has it for this split, one of `splits`.
pub spec fn shows(
  printed: BallotContest,
  contest: Contest,
  split: Split,
  election: Election,
  splits: [Split],
) -> Bool {
  rules = election.jurisdictions.get(contest.jurisdiction) else return false
  is_in_order = any names: List<Text> {
    rules.names.starts(contest, names) and match rules.rotation {
      none => printed.candidates == names
      some(rotation) => any steps: Size {
        rotation.gives(steps, split, contest.districts, splits)
          and is_rotated(printed.candidates, names, steps)
      }
    }
  }

  printed.id == contest.id
    and printed.title == contest.title
    and is_in_order
    and is_permutation(printed.candidates, contest.names())
}

// Someone votes on the contest, and its jurisdiction's rule gives each of them an order of names.
pub spec fn can_lay_out(contest: Contest, election: Election, splits: [Split]) -> Bool {
  rules = election.jurisdictions.get(contest.jurisdiction) else return false
  (any split in splits { split.is_in_any(contest.districts) })
    and rules.names.can_arrange(contest)
    and if rules.rotation is some(rotation) {
      rotation.places_voters_once(contest.districts, splits)
    }
}

// Returns a ballot for each split of the index, in the same order, with every party's contests.
internal fn ballots_for(election: Election, index: SplitIndex) -> List<Ballot> fails Refused {
  proved require election.repeats_no_place()
  claim succeeds
    == every contest in election.contests { can_lay_out(contest, election, index.splits) }
  claim if succeeds {
    result.size == index.splits.size and every at, split in index.splits {
      is_ballot_for(result[at], split, election.contests, election, index.splits)
    }
  }

  // A fault in a rotation's order is found for each of its contests, but reported once.
  var ballots = List.filled(index.splits.size, Ballot()), problems = Set<Problem>()
  for done, contest in election.contests {
    invariant if problems.is_empty() {
      every at, split in index.splits {
        is_ballot_for(ballots[at], split, election.contests[..done], election, index.splits)
      }
    }

    invariant problems.is_empty()
      == every earlier in election.contests[..done] { can_lay_out(earlier, election, index.splits) }

    printings = print_contest(contest, election, index) catch refused {
      problems.extend(refused.problems)
      prove problems.has(refused.problems[0])
      continue
    }

    add_contest(edit ballots, printings)
  }

  if not problems.is_empty() { fail Refused { problems: problems.into_list() } }
  ballots
}

// Returns the contest as each split that votes on it sees it, by the split's position.
fn print_contest(contest: Contest, election: Election, index: SplitIndex) -> Map<Int, BallotContest>
    fails Refused {
  proved require election.repeats_no_place()
  claim succeeds == can_lay_out(contest, election, index.splits)
  claim if succeeds {
    every at: Int {
      result.has(at)
        == (0 <= at < index.splits.size and index.splits[at].is_in_any(contest.districts))
    }
  }

  claim if succeeds {
    every at, printed in result {
      shows(printed, contest, index.splits[at], election, index.splits)
    }
  }

  rules = election.jurisdictions.get(contest.jurisdiction)
    else fail Refused { problems: [:unknown_jurisdiction(contest.id, contest.jurisdiction)] }
  voting = index.within(contest.districts)
  if voting.is_empty() { fail Refused { problems: [:on_no_ballot(contest.id)] } }

  names = rules.names.arrange(contest)
  steps = rules.rotation.map(
    rotation => rotation.steps_by_split(contest.jurisdiction, contest.districts, index)
  )
  var printings = Map<Int, BallotContest>()
  for at in voting {
    invariant every done: Int {
      printings.has(done) == (voting.has(done) and not _rest.has(done))
    }

    invariant every done, printed in printings {
      shows(printed, contest, index.splits[done], election, index.splits)
    }

    candidates = if steps is some(by_split) { rotated(names, by_split[at]) } else { names }
    printings[at] = BallotContest { id: contest.id, title: contest.title, candidates }
  }

  printings
}

fn add_contest(edit ballots: List<Ballot>, printings: Map<Int, BallotContest>) {
  proved require every at, _ in printings { 0 <= at < ballots.size }
  claim ballots.size == old ballots.size
  claim every at, had in old ballots {
    ballots[at] == if printings.get(at) is some(printed) { had + [printed] } else { had }
  }

  for at, printed in printings {
    invariant every other, had in old ballots {
      ballots[other]
        == if printings.has(other) and not _rest.has(other) {
          had + [printings[other]]
        } else {
          had
        }
    }

    ballots[at].push(printed)
  }
}
