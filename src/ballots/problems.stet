// What can be wrong with the input, in words for election staff.
pub module

pub type Problem =
  | precincts_overlap(precincts: List<Text>, units: List<Text>)
  | no_precinct(districts: List<Text>, units: List<Text>)
  | gap(division: Text, place: Place)
  | overlap(division: Text, districts: List<Text>, place: Place)
  | outside_area(division: Text, districts: List<Text>, area: Text, place: Place)

pub data Place { precinct: Text, units: List<Text> }

pub Problem is Shown {
  fn text(self) -> Text {
    match self {
      :precincts_overlap(precincts, units) =>
        "overlap: precincts {precincts.join(", ")} share {unit_list(units)}"
      :no_precinct(districts, units) =>
        "gap: no precinct has {unit_list(units)} (in {districts.join(", ")})"
      :gap(division, place) => "gap: no district of division {division} has {place}"
      :overlap(division, districts, place) =>
        "overlap: districts {districts.join(", ")} of division {division} share {place}"
      :outside_area(division, districts, area, place) => "outside: division {division} divides {area}, but has {place} beyond it (in {districts.join(", ")})"
    }
  }
}

pub Place is Shown {
  fn text(self) -> Text { "{unit_list(@units)} of precinct {@precinct}" }
}

fn unit_list(units: [Text]) -> Text {
  "{if units.size == 1 { "unit" } else { "units" }} {units.join(", ")}"
}
