import ./helpers { areas, contest, election_of, partisan, primary_of, words }

fn messages(election: Election) -> List<Text> {
  map = Geography { precincts: areas("P1: a b"), districts: areas("city: a b; north: a") }
  election.problems(map).map(problem => problem.text())
}

test "one person may run in two contests, and a question has no candidates" {
  expect messages(election_of([
    contest("mayor", "city", "A B"),
    contest("clerk", "city", "A"),
    contest("bond", "north", ""),
  ])) == []
}

test "a misspelled district is reported wherever it's named" {
  division = Division { area: "cty", districts: Set.of(words("north soth")) }
  expect messages(Election {
    ..election_of([contest("mayor", "city twon", "A")]),
    divisions: Map.of_pairs([("wards", division)]),
    other_districts: Set.of(words("north lake")),
  })
    == [
      "division wards names district soth, which isn't on the map",
      "division wards names district cty, which isn't on the map",
      "contest mayor names district twon, which isn't on the map",
      "other_districts names district lake, which isn't on the map",
    ]
}

test "a repeated contest or candidate is reported once" {
  expect messages(election_of([
    contest("mayor", "city", "A B A A"),
    contest("mayor", "north", "C"),
  ])) == ["contest mayor lists A more than once", "more than one contest has the id mayor"]
}

test "nothing that's printed may be blank" {
  good = contest("mayor", "city", "A")
  blank = each(
    Contest { ..good, id: "" },
    Contest { ..good, title: " " },
    Contest { ..good, candidates: [Candidate { name: "" }] },
  )
  expect messages(election_of([blank]))
    == ["contest \"{blank.id}\" has a blank id, title or candidate's name"]
}

test "a rotation's order has to name places on the map, once each" {
  by_precinct = Rotation { by: :precinct, order: words("P1 city P1") }
  expect messages(election_of([], Jurisdiction { rotation: by_precinct })) == [
    "jurisdiction county names precinct city, which isn't on the map",
    "the rotation of county lists P1 more than once",
  ]

  by_district = Rotation { by: :district, order: words("P1 city") }
  expect messages(election_of([], Jurisdiction { rotation: by_district }))
    == ["jurisdiction county names district P1, which isn't on the map"]
}

test "an alphabet can't repeat a letter" {
  expect messages(election_of([], Jurisdiction { names: :alphabet("ABCa") }))
    == ["the alphabet of county has a more than once"]
}

test "a name or a contest's id that's repeated with a stray space is reported" {
  mayor = Contest {
    ..contest("mayor", "city", ""),
    candidates: [Candidate { name: "Ann Lee" }, Candidate { name: "Ann Lee " }],
  }

  expect messages(election_of([mayor])) == ["contest mayor lists Ann Lee more than once"]
  expect messages(election_of([contest("bond", "city", ""), contest("bond ", "city", "")]))
    == ["more than one contest has the id bond"]
}

test "a contest may be for several parties, and a party needn't have one" {
  expect messages(primary_of(words("DEM LIB REP"), [
    partisan(contest("mayor", "city", "A"), "REP DEM"),
    contest("bond", "city", ""),
  ])) == []
}

test "a contest can only name the election's parties, even if that has none" {
  mayor = partisan(contest("mayor", "city", "A"), "Dem unaffiliated")
  expect messages(primary_of(words(each("DEM REP", "")), [mayor])) == [
    "contest mayor names party \"Dem\", which the election doesn't list",
    "contest mayor can't name unaffiliated, whose voters get only the nonpartisan contests",
  ]
}

test "a contest's parties can't be empty" {
  mayor = partisan(contest("mayor", "city", "A"), "")
  expect messages(primary_of(words(each("DEM REP", "")), [mayor]))
    == ["contest mayor has an empty list of parties, so it would be on no ballot"]
}

test "each party that's blank, or looks like an earlier one or like unaffiliated, is reported" {
  expect messages(primary_of(["DEM", "", "dem", " ", "DEM ", "unaffiliated", "Unaffiliated"], []))
    == [
      "party \"\" is blank",
      "party \"dem\" looks the same as the group \"DEM\"",
      "party \" \" is blank",
      "party \"DEM \" looks the same as the group \"DEM\"",
      "party \"unaffiliated\" looks the same as the group \"unaffiliated\"",
      "party \"Unaffiliated\" looks the same as the group \"unaffiliated\"",
    ]
}
