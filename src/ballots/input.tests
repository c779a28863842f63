import ./election { Jurisdiction }
import ./helpers { areas, contest, election_of }
import ./rotation { Rotation }

test "rows are gathered into areas, and a repeated row changes nothing" {
  expect read_areas("precinct,unit\nP1,a\nP2,c\nP1,b\nP1,a\n", "precinct")
    == areas("P1: a b; P2: c")
}

test "a spreadsheet's export is read, and leading zeros are kept" {
  text = "\u{feff}Unit,People, District\r\n007 ,12,\"city\u{a0}\"\r\n\r\n7,3,city"
  expect read_areas(text, "district") == areas("city: 007 7")
}

table Damage | text: Str                 | message: Str {
  empty      | ""                        | "the header has no column named precinct"
  other_file | "district,unit\ncity,a"   | "the header has no column named precinct"
  no_units   | "precinct,block\nP1,a"    | "the header has no column named unit"
  blank_area | "precinct,unit\nP1,a\n,b" | "line 3: the precinct is blank"
  blank_unit | "precinct,unit\nP1, "     | "line 2: the unit is blank"
  short_row  | "precinct,unit\nP1"       | "a row has a different number of cells than the header, on line 2"
}

test "a damaged map file is refused" {
  damage = each(Damage.all)
  expect read_areas(damage.text, "precinct") fails Malformed(e) and e.message == damage.message
}

test "an election is read from JSON" {
  text = """
    \{"jurisdictions": \{"county": \{"rotation": \{"by": "precinct", "order": ["P2", "P1"]}}},
     "contests": [\{"id": "mayor", "title": "MAYOR", "jurisdiction": "county",
                   "districts": ["city"], "candidates": [\{"name": "A"}]}]}
    """
  rules = Jurisdiction { rotation: Rotation { by: :precinct, order: ["P2", "P1"], count: :voting } }
  expect read_election(text) == election_of([contest("mayor", "city", "A")], rules)
}

test "a misspelled field is refused" {
  expect read_election("\{\"contests\": [],\n\"divisons\": \{}}") fails Malformed {
    message: "line 2: divisons isn't allowed here. Did you mean divisions?",
  }
}
