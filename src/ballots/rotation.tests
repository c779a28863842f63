import ./ballot { ballots_for }
import ./election { Contest, Election, Jurisdiction }
import ./geography { Geography }
import ./helpers { areas, contest, election_of, rotating }

// Each unit is a split, so there's an answer for each of a to e.
fn orders(election: Election) -> List<Text> {
  map = Geography {
    precincts: areas("P1: a; P2: b c; P3: d; P4: e"),
    districts: areas("all: a b c d e; odd: a d; east: a b; west: c d e"),
  }

  ballots = ballots_for(election, SplitIndex(map.splits())) catch refused {
    return refused.problems.map(problem => problem.text())
  }

  ballots.map(ballot => ballot.map(printed => printed.candidates.join("")).join(" "))
}

test "names advance by one for each precinct in the supplied order, and a precinct's splits agree" {
  expect orders(election_of([contest("x", "all", "A B C")], rotating(:precinct, "P3 P1 P2 P4")))
    == ["BCA", "CAB", "CAB", "ABC", "ABC"]
}

test "a precinct that doesn't vote on a contest only takes a turn if the rule counts all" {
  contests = [contest("x", "odd", "A B C")]
  expect orders(
    election_of(contests, rotating(:precinct, each("P1 P2 P3 P4", "P2 P1 P3", "P1 P3")))
  ) == ["ABC", "", "", "BCA", ""]
  expect orders(election_of(contests, rotating(:precinct, "P1 P2 P3 P4", :all)))
    == ["ABC", "", "", "CAB", ""]
}

test "rotation by district can differ within a precinct" {
  expect orders(election_of([contest("x", "all", "A B C")], rotating(:district, "west east")))
    == ["BCA", "BCA", "ABC", "ABC", "ABC"]
}

test "each contest follows its own jurisdiction" {
  election = Election {
    jurisdictions: Map.of_pairs([
      ("county", rotating(:precinct, "P1 P2 P3 P4")),
      ("state", rotating(:district, "west east")),
      ("court", Jurisdiction {}),
    ]),
    contests: [
      Contest { ..contest("x", "all", "A B"), jurisdiction: "state" },
      contest("y", "all", "C D"),
      Contest { ..contest("z", "all", "F E"), jurisdiction: "court" },
    ],
  }

  expect orders(election) == ["BA CD FE", "BA DC FE", "AB DC FE", "AB CD FE", "AB DC FE"]
}

test "one candidate, or none, stays put" {
  names = each("A", "")
  expect orders(election_of([contest("x", "all", names)], rotating(:precinct, "P1 P2 P3 P4")))
    .all(order => order == names)
}

test "a precinct that's missing from the order is reported once" {
  contests = [contest("x", "all", "A B"), contest("y", "all", "A B")]
  expect orders(election_of(contests, rotating(:precinct, "P1 P3 P4")))
    == ["the rotation of county leaves out precinct P2, which votes on its contests"]
}

test "the districts of an order have to divide the contest's area" {
  expect orders(election_of([contest("x", "all", "A B")], rotating(:district, "odd west"))) == [
    "gap: no district in the rotation of county has unit b of precinct P2",
    "overlap: districts odd, west in the rotation of county share unit d of precinct P3",
  ]
}

test "a contest's jurisdiction has to be defined" {
  expect orders(election_of([Contest { ..contest("x", "all", "A"), jurisdiction: "town" }]))
    == ["contest x names jurisdiction town, which isn't defined"]
}
