// Tests of which styles `generate` issues, and of what it refuses.
import random
import ./coverage { Division }
import ./election { Candidate, Contest, Jurisdiction }
import ./helpers {
  Spelling, areas, contest, election_of, partisan, primary_of, retyped, rotating, words,
}
import ./rotation { Rotation }

test "splits with the same ballot share a style, even if their districts or precincts differ" {
  election = election_of([contest("mayor", "city", "A B"), contest("ward", "north", "C")])
  plan = small_plan(election)
  expect outline(plan) == ["1: P1.1", "2: P1.2 P2.1 P2.2"]
  expect plan.without_ballot.map(split => split.id()) == ["P3.1"]
}

test "different contests are different styles, even with the same title and names" {
  north = contest("ward", "north", "A B")
  south = Contest { ..north, id: "other", districts: Set.of(words("south")) }
  expect outline(small_plan(election_of([north, south]))) == ["1: P1.1", "2: P1.2 P2.1 P2.2"]
}

test "an election with no contests has no styles" {
  plan = small_plan(election_of([]))
  expect plan.styles == [] and plan.without_ballot.size == 5
}

test "a gap stops every style, even where no contest depends on it" {
  wards = Division { districts: Set.of(words("north south")) }
  election = Election {
    ..election_of([contest("mayor", "city", "A")]),
    divisions: Map.of_pairs([("wards", wards)]),
  }

  expect small_plan(election) fails Refused { problems: [:gap("wards", _)] }
}

test "no style is issued for an order that repeats a place, or has a split at two" {
  (rotation, problem) = each(
    (
      Rotation { by: :precinct, order: words("P1 P2 P1") },
      "the rotation of county lists P1 more than once",
    ),
    (
      Rotation { by: :district, order: words("north south water") },
      "overlap: districts south, water in the rotation of county share unit d of precinct P2",
    ),
  )
  election = election_of([contest("mayor", "city", "A B")], Jurisdiction { rotation })
  expect small_plan(election) fails Refused { problems: [found] } and found.text() == problem
}

test "names are printed as they were typed, or refused just when a voter would see one twice" (
  people: (Spelling, Spelling, Spelling?),
  seed: u64,
) {
  listed = [some(people.0), some(people.1), people.2].filter_map(person => person)
  var rng = random.new(seed), names = List<Text>()
  for person in listed {
    typed = retyped(person.text, edit rng)
    names.push(if rng.below(4) == 0 { typed.upper_ascii() } else { typed })
  }

  candidates = names.map(name => Candidate { name })
  election = election_of([Contest { ..contest("mayor", "city", ""), candidates }])
  if Set.of(listed).size == listed.size {
    expect small_plan(election).styles[0].ballot[0].candidates == names
  } else {
    expect small_plan(election) fails Refused { problems: [:repeated_candidate("mayor", _)] }
  }
}

test "two contests are refused just when their ids look the same" (
  first: Spelling,
  second: Spelling,
  seed: u64,
) {
  var rng = random.new(seed)
  ids = [retyped(first.text, edit rng), retyped(second.text, edit rng)]
  election = election_of(ids.map(id => contest(id, "city", "A")))
  if first == second {
    expect small_plan(election) fails Refused { problems: [:repeated_contest(_)] }
  } else {
    expect small_plan(election).styles[0].ballot.map(printed => printed.id) == ids
  }
}

test "an id, a title or a name in which nothing shows is refused" (seed: u64) {
  var rng = random.new(seed)
  nothing = retyped(" ", edit rng)
  good = contest("mayor", "city", "A")
  blank = each(
    Contest { ..good, id: nothing },
    Contest { ..good, title: nothing },
    Contest { ..good, candidates: [Candidate { name: nothing }] },
  )
  expect small_plan(election_of([blank])) fails Refused { problems: [:blank_text(_)] }
}

test "two parties are refused just when they look the same, whatever their case" (
  first: Spelling,
  second: Spelling,
  seed: u64,
) {
  var rng = random.new(seed)
  ids = [retyped(first.text, edit rng), retyped(second.text, edit rng).upper_ascii()]
  election = primary_of(ids, [contest("mayor", "city", "A")])

  // A set has the very same id only once.
  if first == second and ids[0] != ids[1] {
    expect small_plan(election) fails Refused { problems: [:similar_party(party, group)] }
      and [group, party] == ids
  } else {
    expect small_plan(election) succeeds
  }
}

test "a party that looks blank, or like unaffiliated, is refused" (seed: u64) {
  var rng = random.new(seed)
  expect small_plan(primary_of([retyped(" ", edit rng)], [])) fails Refused {
    problems: [:blank_party(_)],
  }

  expect small_plan(primary_of([retyped("unAffiliated", edit rng)], [])) fails Refused {
    problems: [:similar_party(_, "unaffiliated")],
  }
}

test "problems with parties are of the first round" {
  // Nobody votes on the dam, but that's for the second round.
  election = primary_of(words("DEM dem"), [
    contest("dam", "", ""),
    partisan(contest("mayor", "twon", "A"), "REP"),
    partisan(contest("clerk", "city", "A"), ""),
  ])
  expect small_plan(election) fails Refused {
    problems: [
      :unknown_district(_, "twon"),
      :similar_party("dem", "DEM"),
      :unknown_party("mayor", "REP"),
      :no_parties("clerk"),
    ],
  }
}

// These are in the usual order. Each is the id of a district, and of a precinct too.
table Id   | text: Str {
  two      | "2"
  ten      | "10"
  capital  | "Fire"
  plain    | "fire"
  padded   | "fire-01"
  numbered | "fire-1"
}

// Where an election can have an id, and whether that names the district.
table Role          | names_it: Bool {
  in_contest        | true
  as_area           | true
  in_division       | true
  in_district_order | true
  in_other          | true
  in_precinct_order | false
  as_own_id         | false
}

// Adds a part that has the id in that role. It's sound if every district covers the whole map.
fn Role.add_to(self, edit election: Election, id: Text) {
  key = "{@name} {id}"
  match self {
    :in_contest => election.contests.push(contest(key, "county {id}", "A"))
    :as_area => election.divisions[key] = Division { area: id, districts: Set.of(words("county")) }
    :in_division => election.divisions[key] = Division { districts: Set.of([id]) }
    :in_district_order => election.jurisdictions[key] = rotating(:district, id)
    :in_other => election.other_districts.add(id)
    :in_precinct_order => election.jurisdictions[key] = rotating(:precinct, id)
    :as_own_id => {
      election.contests.push(contest(id, "county", id))
      election.divisions[id] = Division { districts: Set.of(words("county")) }
      election.jurisdictions[id] = Jurisdiction {}
    }
  }
}

fn refusals(election: Election, map: Geography) -> List<Text> {
  _ = generate(election, map) catch e { return e.problems.map(problem => problem.text()) }
  []
}

test "just the districts that the election doesn't name are refused, in the usual order" (
  drawn: List<(Id, Role, Role)>,
) {
  ids = Id.all.map(id => "{id.text}")
  var map = Geography {
    precincts: Map.of(ids, id => (id, Set.of([id]))),
    districts: Map.of_pairs([("county", Set.of(ids))]),
  }

  var election = election_of([contest("sheriff", "county", "A")]), named = Set<Text>()
  for (id, first, second) in drawn {
    if map.districts.has(id.text) { continue }
    map.districts[id.text] = Set.of(ids)
    for role in Set.of([first, second]) { role.add_to(edit election, id.text) }
    if first.names_it or second.names_it { named.add(id.text) }
  }

  unnamed = ids.filter(id => map.districts.has(id) and not named.has(id))
  expect refusals(election, map) == unnamed.map(id => {
    "district {id} (6 units) is on the map, but the election doesn't name it: correct its rows, or add it to other_districts"
  })
}

test "an unnamed district is listed with the first round's other problems, even with no units" {
  map = Geography {
    precincts: areas("P1: a b"),
    districts: areas("city: a b; north: a; soth: b; lake:"),
  }

  // Nobody votes on the dam, but that's for the second round.
  election = Election {
    ..election_of([contest("dam", "", "")]),
    divisions: Map.of_pairs([
      ("wards", Division { area: "city", districts: Set.of(words("north south")) }),
    ]),
  }

  expect generate(election, map) fails Refused {
    problems: [
      :unknown_district(:division("wards"), "south"),
      :unnamed_district("lake", 0),
      :unnamed_district("soth", 1),
      :gap("wards", _),
    ],
  }
}
