// Reads the text of the input files.
pub module

import csv
import json
import unicode
import ./election { Election }
import ./geography { Areas }
import ./plan { Plan }
import ./spelling { as_seen }

// The text isn't in the right format. The message says where, and why.
pub data Malformed { message: Text }

// Reads CSV that has a row for each unit of each area. The header has to name the columns `unit`
// and `area_column`, and any others are ignored, but their cells can't have a line break.
pub fn read_areas(text: Str, area_column: Str) -> Areas fails Malformed {
  var areas = Areas()
  {
    // `csv.named_reader` would refuse a name that repeats among the columns that we ignore.
    var rows = csv.reader(text, ',')
    header = Header.read(edit rows)
    var area_ids = IdColumn(header, area_column), unit_ids = IdColumn(header, "unit")
    while rows.next() {
      header.check_row(rows)
      area = area_ids.read(rows)
      unit = unit_ids.read(rows)

      // This comes after the ids, since a bad id is a sure mistake, and so is the one to report.
      check_ignored_cells(rows, area_ids, unit_ids)
      areas.get_or_insert(area, Set()).add(unit)
    }
  } catch csv.ParseError(e) {
    fail Malformed { message: "{e}" }
  }

  areas
}

// The names of a file's columns. They match whatever the case of A to Z.
type Header { names: List<Text> }

fn Header.read(edit rows: csv.Reader) -> Header {
  Header { names: if rows.next() { rows.row.map(name => "{name.trim()}") } else { [] } }
}

fn Header.position_of(self, name: Str) -> Size {
  at = find_name(@names, name)
    else fail Malformed { message: "the header has no column named {name}" }
  if find_name(@names[at + 1..], name) is not none {
    fail Malformed { message: "the header has more than one column named {name}" }
  }

  at
}

fn Header.check_row(self, rows: csv.Reader) {
  if rows.row.size != @names.size {
    fail csv.ParseError { line: rows.line, kind: :wrong_cell_count }
  }

  // Files that were joined end to end have a header in the middle, perhaps with a byte-order mark,
  // or with its columns in another order.
  if rows.row.all(cell => find_name(@names, cell.trim_prefix("\u{feff}").trim()) is not none) {
    fail bad_row(rows, "this is another header, and a file can have only one")
  }
}

fn find_name(names: [Text], name: Str) -> Size? {
  names.find_where(other => other.equals_no_case_ascii(name))
}

// A column of ids, with those that it has had so far.
type IdColumn {
  name: Text,
  at: Size,
  ids: Set<Text> = Set(),
  first_lines: Map<Text, Int> = Map(),  // This is by how an id looks.
}

fn IdColumn.new(header: Header, name: Str) -> IdColumn {
  IdColumn { name, at: header.position_of(name) }
}

// A stray space would make one precinct or district into two, so ids are trimmed. Any other
// difference that doesn't show is refused, since the other files have to match one spelling.
fn IdColumn.read(edit self, rows: csv.Reader) -> Text {
  id = unicode.trim(rows.row[@at])
  if @ids.has(id) { return id }

  seen = as_seen(id)
  if seen.is_empty() { fail bad_row(rows, "the {@name} is blank") }
  if @first_lines.get(seen) is some(line) {
    fail bad_row(
      rows,
      "the {@name} looks like the one on line {line}, but its spaces, accents or hidden characters differ",
    )
  }

  @ids.add(id)
  @first_lines[seen] = rows.line
  id
}

// Two ditto marks are read as the quotes of one cell, which swallows the rows between them.
fn check_ignored_cells(rows: csv.Reader, area_ids: IdColumn, unit_ids: IdColumn) {
  for at, cell in rows.row {
    is_ignored = at != area_ids.at and at != unit_ids.at
    if is_ignored and (cell.has('\n') or cell.has('\r')) {
      fail bad_row(
        rows,
        "a cell in an ignored column has a line break, so it may hide a row: look for a ditto mark or a stray quote",
      )
    }
  }
}

fn bad_row(rows: csv.Reader, reason: Str) -> Malformed {
  Malformed { message: "line {rows.line}: {reason}" }
}

// Reads JSON. An unknown field is refused, since a misspelled rule would otherwise be ignored.
pub fn read_election(text: Str) -> Election fails Malformed {
  json.decode_strict<Election>(text) catch e { fail Malformed { message: "{e}" } }
}

// Reads what `report.as_json` wrote.
pub fn read_plan(text: Str) -> Plan fails Malformed {
  json.decode_strict<Plan>(text) catch e { fail Malformed { message: "{e}" } }
}
