import ./geography { Geography }
import ./helpers { areas, contest, election_of }

// The splits are a, b, c and d.
fn ballots_of(election: Election) -> List<Text> {
  map = Geography {
    precincts: areas("P1: a b; P2: c d"),
    districts: areas("city: a b; school: b c; lake:"),
  }

  ballots_for(election, SplitIndex(map.splits())).map(ballot => {
    ballot.map(printed => "{printed.id}:{printed.candidates.join("")}").join(" ")
  })
}

test "a split gets the contests of its districts, in the election's order" {
  expect ballots_of(election_of([
    contest("trustee", "school", "C D"),
    contest("mayor", "city", "B A"),
  ])) == ["mayor:BA", "trustee:CD mayor:BA", "trustee:CD", ""]
}

test "a split in two of a contest's districts gets it once" {
  expect ballots_of(election_of([contest("bond", "city school", "")]))
    == ["bond:", "bond:", "bond:", ""]
}

test "each contest that nobody would vote on is reported" {
  expect ballots_of(election_of([
    contest("dam", "lake", ""),
    contest("lost", "", "A"),
  ])) fails Refused { problems: [:on_no_ballot("dam"), :on_no_ballot("lost")] }
}
