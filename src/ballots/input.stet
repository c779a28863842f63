// Reads the text of the input files.
pub module

import csv
import json
import unicode
import ./election { Election }
import ./geography { Areas }
import ./plan { Plan }
import ./spelling { as_seen }

// The text isn't in the right format. The message says where, and why.
pub data Malformed { message: Text }

// Reads CSV that has a row for each unit of each area. The header has to name the columns `unit`
// and `area_column`, and any others are ignored, but their cells can't have a line break.
pub fn read_areas(text: Str, area_column: Str) -> Areas fails Malformed {
  var areas = Areas()
  {
    // `csv.named_reader` would refuse a name that repeats among the columns that we ignore.
    var rows = csv.reader(text, ',')
    header: List<Text> = if rows.next() {
      rows.row.map(name => name.trim().lower_ascii())
    } else {
      []
    }

    var area_ids = IdColumn(header, area_column), unit_ids = IdColumn(header, "unit")
    while rows.next() {
      if rows.row.size != header.size {
        fail csv.ParseError { line: rows.line, kind: :wrong_cell_count }
      }

      if is_header(rows.row, header) {
        fail bad_row(rows, "this is another header, and a file can have only one")
      }

      area = area_ids.read(rows)
      areas.get_or_insert(area, Set()).add(unit_ids.read(rows))

      // Two ditto marks are read as the quotes of one cell, which swallows the rows between them.
      for at, cell in rows.row {
        is_ignored = at != area_ids.at and at != unit_ids.at
        if is_ignored and (cell.has('\n') or cell.has('\r')) {
          fail bad_row(
            rows,
            "a cell in an ignored column has a line break, so it may hide a row: look for a ditto mark or a stray quote",
          )
        }
      }
    }
  } catch csv.ParseError(e) {
    fail Malformed { message: "{e}" }
  }

  areas
}

// Files that were joined end to end have a header in the middle, perhaps with a byte-order mark, or
// with its columns in another order.
fn is_header(row: [Text], names: [Text]) -> Bool {
  row.all(cell => names.any(name => cell.trim_prefix("\u{feff}").trim().equals_no_case_ascii(name)))
}

// A column of ids, with those that it has had so far.
type IdColumn {
  name: Text,
  at: Size,
  ids: Set<Text> = Set(),
  first_lines: Map<Text, Int> = Map(),  // This is by how an id looks.
}

fn IdColumn.new(header: [Text], name: Str) -> IdColumn {
  key = name.lower_ascii()  // The header is in lower case by now.
  at = header.find(key) else fail Malformed { message: "the header has no column named {name}" }
  if header[at + 1..].has(key) {
    fail Malformed { message: "the header has more than one column named {name}" }
  }

  IdColumn { name, at }
}

// A stray space would make one precinct or district into two, so ids are trimmed. Any other
// difference that doesn't show is refused, since the other files have to match one spelling.
fn IdColumn.read(edit self, rows: csv.Reader) -> Text {
  id = unicode.trim(rows.row[@at])
  if @ids.has(id) { return id }

  seen = as_seen(id)
  if seen.is_empty() { fail bad_row(rows, "the {@name} is blank") }
  if @first_lines.get(seen) is some(line) {
    fail bad_row(
      rows,
      "the {@name} looks like the one on line {line}, but its spaces, accents or hidden characters differ",
    )
  }

  @ids.add(id)
  @first_lines[seen] = rows.line
  id
}

fn bad_row(rows: csv.Reader, reason: Str) -> Malformed {
  Malformed { message: "line {rows.line}: {reason}" }
}

// Reads JSON. An unknown field is refused, since a misspelled rule would otherwise be ignored.
pub fn read_election(text: Str) -> Election fails Malformed {
  json.decode_strict<Election>(text) catch e { fail Malformed { message: "{e}" } }
}

// Reads what `report.as_json` wrote.
pub fn read_plan(text: Str) -> Plan fails Malformed {
  json.decode_strict<Plan>(text) catch e { fail Malformed { message: "{e}" } }
}
