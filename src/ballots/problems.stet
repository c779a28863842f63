// What can be wrong with the input, in words for election staff.
pub module

// The failure of a run, which then issues no styles.
pub data Refused { problems: List<Problem> } where not problems.is_empty()

pub type Problem =
  | precincts_overlap(precincts: List<Text>, units: List<Text>)
  | no_precinct(districts: List<Text>, units: List<Text>)
  | gap(division: Text, place: Place)
  | overlap(division: Text, districts: List<Text>, place: Place)
  | outside_area(division: Text, districts: List<Text>, area: Text, place: Place)
  | unknown_district(named_by: Part, district: Text)
  | unnamed_district(district: Text, unit_count: Size)
  | repeated_contest(contest: Text)
  | repeated_candidate(contest: Text, name: Text)
  | blank_text(contest: Text)
  | on_no_ballot(contest: Text)
  | unknown_jurisdiction(contest: Text, jurisdiction: Text)
  | no_sort_name(contest: Text, name: Text)
  | not_in_alphabet(contest: Text, name: Text, letter: Char)
  | wrong_sort_name(contest: Text, name: Text, sort_name: Text)
  | tied_names(contest: Text, first: Text, second: Text)
  | repeated_letter(jurisdiction: Text, letter: Text)
  | unknown_precinct(jurisdiction: Text, precinct: Text)
  | repeated_in_order(jurisdiction: Text, id: Text)
  | precinct_not_in_order(jurisdiction: Text, precinct: Text)
  | no_district_in_order(jurisdiction: Text, place: Place)
  | districts_in_order_overlap(jurisdiction: Text, districts: List<Text>, place: Place)
  | damaged_numbering(number: Int)
  | partial_plan(precinct: Text)
  | blank_party(party: Text)
  | similar_party(party: Text, group: Text)
  | unknown_party(contest: Text, party: Text)
  | names_unaffiliated(contest: Text)
  | no_parties(contest: Text)

// A part of the election's definition, with its id if it has one.
pub type Part = division(Text) | jurisdiction(Text) | contest(Text) | other_districts

pub data Place { precinct: Text, units: List<Text> }

pub Problem is Shown {
  fn text(self) -> Text {
    match self {
      :precincts_overlap(precincts, units) =>
        "overlap: precincts {precincts.join(", ")} share {unit_list(units)}"
      :no_precinct(districts, units) =>
        "gap: no precinct has {unit_list(units)} (in {districts.join(", ")})"
      :gap(division, place) => "gap: no district of division {division} has {place}"
      :overlap(division, districts, place) =>
        "overlap: districts {districts.join(", ")} of division {division} share {place}"
      :outside_area(division, districts, area, place) => "outside: division {division} divides {area}, but has {place} beyond it (in {districts.join(", ")})"
      :unknown_district(part, district) =>
        "{part} names district {district}, which isn't on the map"
      :unnamed_district(district, unit_count) => "district {district} ({unit_count.with_noun("unit", "units")}) is on the map, but the election doesn't name it: correct its rows, or add it to other_districts"
      :repeated_contest(contest) => "more than one contest has the id {contest}"
      :repeated_candidate(contest, name) => "contest {contest} lists {name} more than once"
      :blank_text(contest) => "contest \"{contest}\" has a blank id, title or candidate's name"
      :on_no_ballot(contest) => "contest {contest} would be on no ballot"
      :unknown_jurisdiction(contest, jurisdiction) =>
        "contest {contest} names jurisdiction {jurisdiction}, which isn't defined"
      :no_sort_name(contest, name) =>
        "contest {contest} can't sort {name}, whose sort_name is missing or has an empty part"
      :not_in_alphabet(contest, name, letter) =>
        "contest {contest} can't sort {name}, since its jurisdiction's alphabet has no {letter}"
      :wrong_sort_name(contest, name, sort_name) => "contest {contest} can't sort {name}, since its sort_name \"{sort_name}\" doesn't match the name"
      :tied_names(contest, first, second) =>
        "contest {contest} can't sort {first} and {second}, since their sort names tie"
      :repeated_letter(jurisdiction, letter) =>
        "the alphabet of {jurisdiction} has {letter} more than once"
      :unknown_precinct(jurisdiction, precinct) =>
        "jurisdiction {jurisdiction} names precinct {precinct}, which isn't on the map"
      :repeated_in_order(jurisdiction, id) =>
        "the rotation of {jurisdiction} lists {id} more than once"
      :precinct_not_in_order(jurisdiction, precinct) =>
        "the rotation of {jurisdiction} leaves out precinct {precinct}, which votes on its contests"
      :no_district_in_order(jurisdiction, place) =>
        "gap: no district in the rotation of {jurisdiction} has {place}"
      :districts_in_order_overlap(jurisdiction, districts, place) =>
        "overlap: districts {districts.join(", ")} in the rotation of {jurisdiction} share {place}"
      :damaged_numbering(number) => "the previous plan is damaged: its number {number} is out of range, or it or its ballot is repeated"
      :partial_plan(precinct) => "the previous plan has only precinct {precinct}, so other ballots would lose their numbers: use the whole run's plan"
      :blank_party(party) => "party \"{party}\" is blank"
      :similar_party(party, group) => "party \"{party}\" looks the same as the group \"{group}\""
      :unknown_party(contest, party) =>
        "contest {contest} names party \"{party}\", which the election doesn't list"
      :names_unaffiliated(contest) =>
        "contest {contest} can't name unaffiliated, whose voters get only the nonpartisan contests"
      :no_parties(contest) =>
        "contest {contest} has an empty list of parties, so it would be on no ballot"
    }
  }
}

pub Part is Shown {
  fn text(self) -> Text {
    match self {
      :division(id) => "division {id}"
      :jurisdiction(id) => "jurisdiction {id}"
      :contest(id) => "contest {id}"
      :other_districts => "other_districts"
    }
  }
}

pub Place is Shown {
  fn text(self) -> Text { "{unit_list(@units)} of precinct {@precinct}" }
}

fn unit_list(units: [Text]) -> Text {
  "{if units.size == 1 { "unit" } else { "units" }} {units.join(", ")}"
}
