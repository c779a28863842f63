// What can be wrong with the input, in words for election staff.
pub module

// The failure of a run, which then issues no styles.
pub data Refused { problems: List<Problem> } where not problems.is_empty()

pub type Problem =
  | precincts_overlap(precincts: List<Text>, units: List<Text>)
  | no_precinct(districts: List<Text>, units: List<Text>)
  | gap(division: Text, place: Place)
  | overlap(division: Text, districts: List<Text>, place: Place)
  | outside_area(division: Text, districts: List<Text>, area: Text, place: Place)
  | unknown_district(named_by: Part, district: Text)
  | repeated_contest(contest: Text)
  | repeated_candidate(contest: Text, name: Text)
  | blank_text(contest: Text)
  | on_no_ballot(contest: Text)

// A part of the election's definition, with its id.
pub type Part = division(Text) | contest(Text)

pub data Place { precinct: Text, units: List<Text> }

pub Problem is Shown {
  fn text(self) -> Text {
    match self {
      :precincts_overlap(precincts, units) =>
        "overlap: precincts {precincts.join(", ")} share {unit_list(units)}"
      :no_precinct(districts, units) =>
        "gap: no precinct has {unit_list(units)} (in {districts.join(", ")})"
      :gap(division, place) => "gap: no district of division {division} has {place}"
      :overlap(division, districts, place) =>
        "overlap: districts {districts.join(", ")} of division {division} share {place}"
      :outside_area(division, districts, area, place) => "outside: division {division} divides {area}, but has {place} beyond it (in {districts.join(", ")})"
      :unknown_district(part, district) =>
        "{part} names district {district}, which isn't on the map"
      :repeated_contest(contest) => "more than one contest has the id {contest}"
      :repeated_candidate(contest, name) => "contest {contest} lists {name} more than once"
      :blank_text(contest) => "contest \"{contest}\" has a blank id, title or candidate's name"
      :on_no_ballot(contest) => "contest {contest} would be on no ballot"
    }
  }
}

pub Part is Shown {
  fn text(self) -> Text {
    match self {
      :division(id) => "division {id}"
      :contest(id) => "contest {id}"
    }
  }
}

pub Place is Shown {
  fn text(self) -> Text { "{unit_list(@units)} of precinct {@precinct}" }
}

fn unit_list(units: [Text]) -> Text {
  "{if units.size == 1 { "unit" } else { "units" }} {units.join(", ")}"
}
