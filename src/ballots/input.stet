// Reads the text of the input files.
pub module

import csv
import json
import unicode
import ./election { Election }
import ./geography { Areas }
import ./plan { Plan }

// The text isn't in the right format. The message says where, and why.
pub data Malformed { message: Text }

// Reads CSV that has a row for each unit of each area. The header has to name the columns `unit`
// and `area_column`, and any others are ignored.
pub fn read_areas(text: Str, area_column: Str) -> Areas fails Malformed {
  var areas = Areas()
  {
    var rows = csv.named_reader(text, ',')
    rows.rename_columns(name => name.trim().lower_ascii())
    area_at = find_column(rows, area_column)
    unit_at = find_column(rows, "unit")
    while rows.next() {
      areas.get_or_insert(id_in(rows, area_at), Set()).add(id_in(rows, unit_at))
    }
  } catch csv.ParseError(e) {
    fail Malformed { message: "{e}" }
  }

  areas
}

fn find_column(rows: csv.Reader, name: Str) -> Size {
  rows.names.find(name) else fail Malformed { message: "the header has no column named {name}" }
}

// A stray space would make one precinct or district into two, so ids are trimmed.
fn id_in(rows: csv.Reader, column: Size) -> Str {
  id = unicode.trim(rows.row[column])
  if id.is_empty() {
    fail Malformed { message: "line {rows.line}: the {rows.names[column]} is blank" }
  }

  id
}

// Reads JSON. An unknown field is refused, since a misspelled rule would otherwise be ignored.
pub fn read_election(text: Str) -> Election fails Malformed {
  json.decode_strict<Election>(text) catch e { fail Malformed { message: "{e}" } }
}

// Reads what `report.as_json` wrote.
pub fn read_plan(text: Str) -> Plan fails Malformed {
  json.decode_strict<Plan>(text) catch e { fail Malformed { message: "{e}" } }
}
