import ./helpers { areas, words }

fn precinct_messages(precincts: Str, districts: Str) -> List<Text> {
  map = Geography { precincts: areas(precincts), districts: areas(districts) }
  precinct_problems(map).map(problem => problem.text())
}

// Checks that the districts north and south divide the area.
fn ward_messages(area: Text?, districts: Str) -> List<Text> {
  map = Geography { precincts: areas("P1: a b; P2: c d"), districts: areas(districts) }
  division = Division { area, districts: Set.of(words("north south")) }
  division.problems("wards", SplitIndex(map.splits())).map(problem => problem.text())
}

test "precincts that cover the districts once have no problem" {
  expect precinct_messages("P1: a b; P2: c", "city: a c") == []
}

test "units in two precincts or in none are reported" {
  expect precinct_messages("P2: c b; P1: a b c", "city: a y x; county: z") == [
    "overlap: precincts P1, P2 share units b, c",
    "gap: no precinct has units x, y (in city)",
    "gap: no precinct has unit z (in county)",
  ]
}

test "districts that divide their area have no problem, whatever else crosses them" {
  expect ward_messages("city", "city: a b c; north: a; south: b c; school: a b d") == []
  expect ward_messages(none, "north: a d; south: b c") == []
}

test "each gap, overlap and unit outside the area is reported" {
  expect ward_messages("city", "city: a b c; north: b c; south: c d") == [
    "gap: no district of division wards has unit a of precinct P1",
    "overlap: districts north, south of division wards share unit c of precinct P2",
    "outside: division wards divides city, but has unit d of precinct P2 beyond it (in south)",
  ]
}

test "a division of the whole map has to cover units that are in no district at all" {
  expect ward_messages(none, "north: a; south: b")
    == ["gap: no district of division wards has units c, d of precinct P2"]
}
