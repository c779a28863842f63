// Divides each split's ballot among the groups of a primary. The names have been put in order by
// then, as if every contest were nonpartisan, so party can't affect rotation.
import ./ballot { Ballot }
import ./election { Election }
import ./geography { Split }

// The ids of each group's contests, with the groups in party order.
type ContestIds = Map<Text, Set<Text>>

// Takes the ballot that each split would have if it got every party's contests. Lists the split
// once for each ballot that any of its groups gets, and returns those listings with their ballots.
pub fn list_by_group(
  election: Election,
  splits: [Split],
  full_ballots: [Ballot],
) -> (List<Split>, List<Ballot>) {
  proved require splits.size == full_ballots.size

  ids = contest_ids(election)
  var listings = List<Split>(), ballots = List<Ballot>()
  for at, split in splits {
    for ballot, groups in groups_by_ballot(full_ballots[at], ids) {
      listings.push(Split { ..split, parties: groups })
      ballots.push(ballot)
    }
  }

  (listings, ballots)
}

fn contest_ids(election: Election) -> ContestIds {
  Map.of(election.groups(), group => {
    own = election.contests.filter(contest => contest.is_for(group))
    (group, Set.of(own.map(contest => contest.id)))
  })
}

// The ballots are in the order of their first groups.
fn groups_by_ballot(full: Ballot, ids: ContestIds) -> Map<Ballot, List<Text>> {
  ids.keys().group_by(group => full.filter(printed => ids[group].has(printed.id)))
}
