import random
import ./election { Jurisdiction }
import ./helpers { Spelling, areas, contest, election_of, retyped, words }
import ./rotation { Rotation }

test "rows are gathered into areas, and a repeated row changes nothing" {
  expect read_areas("precinct,unit\nP1,a\nP2,c\nP1,b\nP1,a\n", "precinct")
    == areas("P1: a b; P2: c")
}

test "a spreadsheet's export is read, and leading zeros are kept" {
  text = "\u{feff}Unit,People, District\r\n007 ,12,\"city\u{a0}\"\r\n\r\n7,3,city"
  expect read_areas(text, "district") == areas("city: 007 7")
}

test "ids that differ only in case are different" {
  expect read_areas("precinct,unit\nP1,a\nP1,A\np1,b\n", "precinct") == areas("P1: a A; p1: b")
}

table Damage | text: Str                 | message: Str {
  empty      | ""                        | "the header has no column named precinct"
  other_file | "district,unit\ncity,a"   | "the header has no column named precinct"
  no_units   | "precinct,block\nP1,a"    | "the header has no column named unit"
  blank_area | "precinct,unit\nP1,a\n,b" | "line 3: the precinct is blank"
  blank_unit | "precinct,unit\nP1, "     | "line 2: the unit is blank"
  short_row  | "precinct,unit\nP1"       | "a row has a different number of cells than the header, on line 2"
}

test "a damaged map file is refused" {
  damage = each(Damage.all)
  expect read_areas(damage.text, "precinct") fails Malformed(e) and e.message == damage.message
}

test "an election is read from JSON" {
  text = """
    \{"jurisdictions": \{"county": \{"rotation": \{"by": "precinct", "order": ["P2", "P1"]}}},
     "contests": [\{"id": "mayor", "title": "MAYOR", "jurisdiction": "county",
                   "districts": ["city"], "candidates": [\{"name": "A"}]}]}
    """
  rules = Jurisdiction { rotation: Rotation { by: :precinct, order: ["P2", "P1"], count: :voting } }
  expect read_election(text) == election_of([contest("mayor", "city", "A")], rules)
}

fn read_rules(text: Str) -> Jurisdiction {
  read_election("\{\"contests\": [], \"jurisdictions\": \{\"j\": {text}}}").jurisdictions["j"]
}

test "each rule is read as README.md spells it" {
  expect read_rules(`{}`) == Jurisdiction { names: :as_listed, rotation: none }
  expect read_rules(`{"names": "as_listed"}`).names == :as_listed
  expect read_rules(`{"names": "alphabetical"}`).names == :alphabetical
  expect read_rules(`{"names": {"alphabet": "RWQ"}}`).names == :alphabet("RWQ")
  expect read_rules(
    `{"rotation": {"by": "district", "order": ["b", "a"], "count": "all"}}`
  ).rotation == Rotation { by: :district, order: words("b a"), count: :all }
}

test "a rule that's misspelled or given twice is refused" {
  expect read_rules(
    each(
      `{"names": "alphabetic"}`,
      `{"names": "alphabetical", "names": "as_listed"}`,
      `{"rotation": {"by": "ward", "order": []}}`,
      `{"rotation": {"by": "precinct", "order": [], "counts": "all"}}`,
    )
  ) fails Malformed { .. }
}

test "a district can't be listed twice" {
  expect read_election(
    `{"jurisdictions": {}, "contests": [], "divisions": {"d": {"districts": ["a", "a"]}}}`
  ) fails Malformed { .. }
}

test "other_districts is optional, and can't have a district twice, as a contest can't" {
  expect read_election(`{"jurisdictions": {}, "contests": []}`).other_districts.is_empty()
  expect read_election(
    `{"jurisdictions": {}, "contests": [], "other_districts": ["a", "b"]}`
  ).other_districts == Set.of(words("a b"))
  expect read_election(
    each(
      `{"jurisdictions": {}, "contests": [], "other_districts": ["a", "a"]}`,
      `{"jurisdictions": {}, "contests": [{"id": "m", "title": "M", "jurisdiction": "j", "districts": ["a", "a"]}]}`,
    )
  ) fails Malformed { .. }
}

// Reads an election of one contest. Each of those has the JSON that's given as its first fields.
fn read_with(fields: Str, contest_fields: Str = "") -> Election {
  rest = `"id": "m", "title": "M", "jurisdiction": "j", "districts": ["a"], "candidates": [{"name": "A", "sort_name": null}]`
  read_election("\{{fields} \"jurisdictions\": \{}, \"contests\": [\{{contest_fields} {rest}}]}")
}

test "parties keep their order, and a contest's empty list isn't taken for a missing one" {
  expect read_with(`"parties": ["REP", "LIB", "DEM"],`).parties.keys() == words("REP LIB DEM")
  expect read_with("").parties.is_empty() and read_with("").contests[0].parties is none
  expect read_with("", `"parties": [],`).contests[0].parties == Set<Text>()
}

test "a list of parties can't have the very same id twice, or be null" {
  field = each(`"parties": ["DEM", "DEM"],`, `"parties": null,`)
  expect read_with(field) fails Malformed { .. }
  expect read_with(`"parties": ["DEM"],`, field) fails Malformed { .. }
}

test "a contest whose `parties` is misspelled doesn't pass for a nonpartisan one" {
  expect read_with(`"parties": ["DEM"],`, `"party": ["DEM"],`) fails Malformed { .. }
}

test "a previous plan with a missing or unknown field is refused" {
  expect read_plan(`{"styles": [], "without_ballot": [], "next_number": 3}`).next_number == 3
  expect read_plan(
    each(
      `{"without_ballot": [], "next_number": 3}`,
      `{"styles": [], "without_ballot": []}`,
      `{"styles": [], "without_ballot": [], "next_number": 3, "retired": [7]}`,
    )
  ) fails Malformed { .. }
}

test "a misspelled field is refused" {
  expect read_election("\{\"contests\": [],\n\"divisons\": \{}}") fails Malformed {
    message: "line 2: divisons isn't allowed here. Did you mean divisions?",
  }
}

test "a hidden character can't make one district into two" {
  expect read_areas("district,unit\ncity,a\ncity\u{200b},b\n", "district") fails Malformed {
    message: "line 3: the district looks like the one on line 2, but its spaces, accents or hidden characters differ",
  }
}

// An id is written as usual, or typed again by a seed.
data Cell { spelling: Spelling, seed: u8? }

fn Cell.id(self) -> Text {
  var rng = random.new(@seed else return @spelling.text)
  unicode.trim(retyped(@spelling.text, edit rng))
}

fn Cell.is_mistaken_for(self, other: Cell) -> Bool {
  @spelling == other.spelling and @id() != other.id()
}

test "a map is read as it was typed, or refused just when two of a column's ids look the same" (
  rows: List<(Cell, Cell)>,
) {
  var text = "district,unit\n", expected = Areas()
  for at, (area, unit) in rows {
    text.add("{area.id()},{unit.id()}\n")
    if rows[..at].any(row => area.is_mistaken_for(row.0) or unit.is_mistaken_for(row.1)) {
      expect read_areas(text, "district") fails Malformed { .. }
      return
    }

    expected.get_or_insert(area.id(), Set()).add(unit.id())
    expect read_areas(text, "district") == expected
  }
}

test "an id in which nothing shows is blank" (seed: u64) {
  var rng = random.new(seed)
  nothing = retyped(" ", edit rng)
  (row, column) = each(("{nothing},a", "district"), ("city,{nothing}", "unit"))
  expect read_areas("district,unit\n{row}", "district") fails Malformed(e)
    and e.message == "line 2: the {column} is blank"
}

test "a second header isn't read as a row of the map" {
  expect read_areas("precinct,unit\nP1,a\nunit,precinct\nb,P2\n", "precinct") fails Malformed {
    message: "line 3: this is another header, and a file can have only one",
  }
}

// How a program exported a map's one row. The seed shuffles the columns.
data Export { has_mark: Bool, has_capitals: Bool, notes: List<Note>, seed: u8 }

// Columns that say nothing of the map, though their cells may look like a header's.
table Note | header: Str | cell: Str {
  people   | "people"    | "12"
  kind     | "kind"      | "precinct"
  level    | "level"     | "unit"
  unnamed  | ""          | ""
}

fn Export.text(self, precinct: Str, unit: Str) -> Text {
  var columns: List<(Text, Text)> = [("precinct", precinct), ("unit", unit)]
  for note in @notes { columns.push((note.header, note.cell)) }
  var rng = random.new(@seed)
  rng.shuffle(edit columns)
  header = columns.map(column => column.0).join(", ")
  row = columns.map(column => column.1).join(",")
  "{if @has_mark { "\u{feff}" } else { "" }}{if @has_capitals { header.upper_ascii() } else { header }}\n{row}\n"
}

test "any export is read, but not two with the same columns that are joined end to end" (
  first: Export,
  second: Export,
) {
  expect read_areas(first.text("P1", "a"), "precinct") == areas("P1: a")
  joined = first.text("P1", "a") + Export { ..second, notes: first.notes }.text("P2", "b")
  expect read_areas(joined, "precinct") fails Malformed(e) and e.message.starts_with("line 3: ")
}

test "other columns may share a name" {
  expect read_areas("district,NAME,unit,Name\ncity,Oak,a,Block 1\n", "district") == areas("city: a")
}

test "a column that's needed can't be there twice" (file: Export) {
  name = each("precinct", "unit")
  lines = file.text("P1", "a").lines()
  expect read_areas("{lines[0]},{name}\n{lines[1]},b", "precinct") fails Malformed(e)
    and e.message == "the header has more than one column named {name}"
}

test "a row with a cell too many or too few is refused" (file: Export) {
  lines = file.text("P1", "a").lines()
  expect read_areas(
    each("{lines[0]},more\n{lines[1]}", "{lines[0]}\n{lines[1]},more"),
    "precinct",
  ) fails Malformed { message: "a row has a different number of cells than the header, on line 2" }
}

// What someone may type in a note without thinking of CSV's rules.
table Jotting | text: Str         | is_whole_cell: Bool {
  nothing     | ""                | true
  quoted      | `"Elm St, north"` | true
  ditto       | `"`               | false
  opening     | `"Old Town`       | false
  inches      | `pipe 12"`        | false
}

// A row of the two ids, with a note before, between or after them.
fn noted_row(area: Text, unit: Text, note: Text, note_at: Int) -> Text {
  var cells: List<Text> = [area, unit]
  cells.insert(note_at, note)
  cells.join(",")
}

test "whatever is typed in its notes, a map is read with all of its rows, or refused" (
  notes: List<Jotting>,
) {
  note_at = each(0..3)
  ending = each("\n", "\r\n")
  var text = noted_row("district", "unit", "note", note_at), expected = Areas()
  for at, note in notes {
    text += ending + noted_row("school", "{at}", note.text, note_at)
    expected.get_or_insert("school", Set()).add("{at}")
    found = read_areas(text, "district") catch _ {
      expect notes[..at + 1].any(typed => not typed.is_whole_cell)
      continue
    }

    expect found == expected
  }
}

// A piece of a cell that's properly quoted.
table Piece | text: Str  | is_line_break: Bool {
  word      | "Elm"      | false
  comma     | ","        | false
  quote     | `""`       | false
  tab       | "\t"       | false
  separator | "\u{2028}" | false
  lf        | "\n"       | true
  cr        | "\r"       | true
}

test "a line break is refused in a note, at its row's first line, but not in an id or the header" (
  rows: List<(Piece, [Piece; 2])>,
  heading: Piece,
) {
  note_at = each(0..3)
  var text = noted_row("district", "unit", "\"my{heading.text}note\"", note_at) + "\n\n"
  var expected = Areas()
  for at, (in_id, in_note) in rows {
    line = text.count("\n") + 1
    id = "{at}{in_id.text}x"
    note = in_note.map(piece => piece.text).join("")
    text += noted_row("\"{id}\"", "\"{id}\"", "\"{note}\"", note_at) + "\n"
    if in_note.any(piece => piece.is_line_break) {
      expect read_areas(text, "district") fails Malformed(e)
        and e.message.starts_with("line {line}: a cell in an ignored column has a line break")
      return
    }

    unquoted = id.replace(`""`, `"`)
    expected[unquoted] = Set.of([unquoted])
    expect read_areas(text, "district") == expected
  }
}

test "a column is found whatever the case of A to Z, in the header or in the name that's asked for" {
  expect read_areas("{each("Ward", "ward", "WARD")},unit\nW1,101\n", each("Ward", "ward", "WARD"))
    == areas("W1: 101")
  name = each("VTDST20", "SECCIÓN")
  expect read_areas("{name},unit\n001,101\n", name) == areas("001: 101")
}

test "a column that's missing or repeated is named as it was asked for" {
  expect read_areas("Ward,ward,unit\nW1,W2,101\n", "Ward") fails Malformed {
    message: "the header has more than one column named Ward",
  }

  // The case of other letters counts.
  expect read_areas("sección,unit\n001,101\n", "SECCIÓN") fails Malformed {
    message: "the header has no column named SECCIÓN",
  }
}
