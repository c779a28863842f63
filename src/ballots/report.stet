// Writes a plan out, for people or for other programs.
pub module

import csv
import json
import printf
import ./ballot { BallotContest }
import ./election { unaffiliated }
import ./listing { Listing }
import ./plan { Plan }

// Lists each style's splits and ballot, for staff to proofread.
pub fn as_text(plan: Plan) -> Text {
  split_count =
    plan.styles.sum(style => count_splits(style.splits)) + count_splits(plan.without_ballot)
  var text =
    "{plan.styles.size.with_noun("style", "styles")} for {split_count.with_noun("split", "splits")}"
  if plan.precinct is some(id) { text.add(" in precinct {printf.replace_control_chars(id)}") }
  text.add("\n")
  for style in plan.styles {
    text.add("\nStyle {style.number}\n")
    for listing in style.splits { add_line(edit text, describe_listing(listing)) }
    for contest in style.ballot { add_contest(edit text, contest) }
  }

  if not plan.without_ballot.is_empty() { text.add("\nNo ballot\n") }
  for listing in plan.without_ballot { add_line(edit text, describe_listing(listing)) }
  text
}

// Has a row for each map unit, or in a primary for each unit and group, to join with a voter file.
// The style is empty if there's no ballot. `is_primary` only matters for an empty map, whose plan
// can't show whether the header needs a party column.
pub fn as_csv(plan: Plan, is_primary: Bool = false) -> Text {
  claim result
    == header_line(has_party_column(plan, is_primary))
      + plan.styles.flat_map(style => unit_lines(style.splits, "{style.number}"))
      + unit_lines(plan.without_ballot, "")

  var table = csv.Writer.for_programs(',', line_ending: :lf)
  if has_party_column(plan, is_primary) {
    table.write_row(["unit", "precinct", "split", "party", "style"])
  } else {
    table.write_row(["unit", "precinct", "split", "style"])
  }

  spec header = table.pending_text()
  prove header == header_line(has_party_column(plan, is_primary))
  for done, style in plan.styles {
    invariant is_plain(table)
    invariant table.pending_text()
      == header
        + plan.styles[..done].flat_map(earlier => unit_lines(earlier.splits, "{earlier.number}"))

    add_rows(edit table, style.splits, "{style.number}")
  }

  add_rows(edit table, plan.without_ballot, "")
  table.take_text()
}

pub fn has_party_column(plan: Plan, is_primary: Bool) -> Bool {
  plan.has_groups() or (is_primary and plan.has_no_listings())
}

// Has the whole plan, which `input.read_plan` reads back.
pub fn as_json(plan: Plan) -> Text {
  claim json.means(result, plan)

  "{json.pretty(json.encode(plan))}\n"
}

pub spec fn csv_line(cells: [Text]) -> List<u8> { csv.format_row(cells, cells.size, ',') + "\n" }

pub spec fn header_line(with_party_column: Bool) -> List<u8> {
  if with_party_column {
    csv_line(["unit", "precinct", "split", "party", "style"])
  } else {
    csv_line(["unit", "precinct", "split", "style"])
  }
}

// The lines for each unit of these listings, which all have this style.
pub spec fn unit_lines(listings: [Listing], style: Str) -> List<u8> {
  listings.flat_map(listing => listing.units.flat_map(unit => group_lines(unit, listing, style)))
}

// A line for each group that the listing is for, or just one if it's for everyone.
pub spec fn group_lines(unit: Text, listing: Listing, style: Str) -> List<u8> {
  match listing.parties {
    some(groups) =>
      groups.flat_map(group => csv_line([unit, listing.precinct, listing.id(), group, style]))
    none => csv_line([unit, listing.precinct, listing.id(), style])
  }
}

spec fn is_plain(table: csv.Writer) -> Bool {
  not table.escapes_formulas() and table.separator_byte() == ',' and table.row_ending() == :lf
}

fn add_rows(edit table: csv.Writer, listings: [Listing], style: Str) {
  proved require is_plain(table)
  claim is_plain(table)
  claim table.pending_text() == (old table).pending_text() + unit_lines(listings, style)

  for listing in listings {
    for unit in listing.units { add_unit(edit table, unit, listing, style) }
  }
}

fn add_unit(edit table: csv.Writer, unit: Text, listing: Listing, style: Str) {
  proved require is_plain(table)
  claim is_plain(table)
  claim table.pending_text() == (old table).pending_text() + group_lines(unit, listing, style)

  match listing.parties {
    some(groups) => for group in groups {
      table.write_row([unit, listing.precinct, listing.id(), group, style])
    }
    none => table.write_row([unit, listing.precinct, listing.id(), style])
  }
}

// However often a primary lists a split, just one of the listings is for its unaffiliated voters.
fn count_splits(listings: [Listing]) -> Int {
  listings.count(listing => listing.is_for(unaffiliated))
}

// A line break in a name could otherwise pass for another line of the report.
fn add_line(edit text: Text, line: Str) { text.add("  {printf.replace_control_chars(line)}\n") }

fn describe_listing(listing: Listing) -> Text {
  districts = if listing.districts.is_empty() {
    "no district"
  } else {
    listing.districts.join(", ")
  }

  groups = if listing.parties is some(parties) { " for {parties.join(", ")}" } else { "" }
  "Split {listing.id()} ({listing.units.size.with_noun("unit", "units")} in {districts}){groups}"
}

fn add_contest(edit text: Text, contest: BallotContest) {
  heading = "{contest.title} [{contest.id}]"
  if contest.candidates.is_empty() {
    add_line(edit text, heading)
  } else if contest.candidates.any(name => name.has('/')) {
    // On one line, running mates such as "Lee / Diaz" would look like rivals.
    add_line(edit text, "{heading}:")
    for name in contest.candidates { add_line(edit text, "  {name}") }
  } else {
    add_line(edit text, "{heading}: {contest.candidates.join(" / ")}")
  }
}
