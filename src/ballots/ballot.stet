// Works out the ballot of each split.
pub module

import ./election { Contest, Election }
import ./geography { Split }
import ./problems { Problem, Refused }
import ./split_index { SplitIndex }

// A contest as it's printed, with its candidates from top to bottom.
pub data BallotContest { id: Text, title: Text, candidates: List<Text> }

pub type Ballot = List<BallotContest>

// The ballot has those of `contests` that are for the split's districts, in order, and no others.
pub spec fn is_ballot_for(ballot: [BallotContest], split: Split, contests: [Contest]) -> Bool {
  own = contests.filter(contest => split.is_in_any(contest.districts))
  ballot.size == own.size and every at, printed in ballot { shows(printed, own[at]) }
}

pub spec fn shows(printed: BallotContest, contest: Contest) -> Bool {
  printed.id == contest.id
    and printed.title == contest.title
    and printed.candidates == contest.candidates.map(candidate => candidate.name)
}

// Returns a ballot for each split of the index, in the same order.
internal fn ballots_for(election: Election, index: SplitIndex) -> List<Ballot> fails Refused {
  claim if succeeds {
    result.size == index.splits.size
      and every at, split in index.splits { is_ballot_for(result[at], split, election.contests) }
  }

  var ballots = List.filled(index.splits.size, Ballot()), problems = List<Problem>()
  for done, contest in election.contests {
    invariant ballots.size == index.splits.size
    invariant if problems.is_empty() {
      every at, split in index.splits {
        is_ballot_for(ballots[at], split, election.contests[..done])
      }
    }

    printings = print_contest(contest, index) catch refused {
      problems += refused.problems
      continue
    }

    add_contest(edit ballots, printings)
  }

  if not problems.is_empty() { fail Refused { problems } }
  ballots
}

// Returns the contest as each split that votes on it sees it, by the split's position.
fn print_contest(contest: Contest, index: SplitIndex) -> Map<Int, BallotContest> fails Refused {
  claim if succeeds {
    every at: Int {
      result.has(at)
        == (0 <= at < index.splits.size and index.splits[at].is_in_any(contest.districts))
    }
  }

  claim if succeeds {
    every _, printed in result { shows(printed, contest) }
  }

  voting = index.within(contest.districts)
  if voting.is_empty() { fail Refused { problems: [:on_no_ballot(contest.id)] } }
  candidates = contest.candidates.map(candidate => candidate.name)
  var printings = Map<Int, BallotContest>()
  for at in voting {
    printings[at] = BallotContest { id: contest.id, title: contest.title, candidates }
  }

  printings
}

fn add_contest(edit ballots: List<Ballot>, printings: Map<Int, BallotContest>) {
  proved require every at, _ in printings { 0 <= at < ballots.size }
  claim ballots.size == old ballots.size
  claim every at, had in old ballots {
    ballots[at] == if printings.get(at) is some(printed) { had + [printed] } else { had }
  }

  for at, printed in printings {
    invariant ballots.size == old ballots.size
    invariant every other, had in old ballots {
      ballots[other]
        == if printings.has(other) and not _rest.has(other) {
          had + [printings[other]]
        } else {
          had
        }
    }

    ballots[at].push(printed)
  }
}
