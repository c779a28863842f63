// The inputs that the command's tests share, and short ways to write others.
import server/scenarios { CommandResult }

// The text of the precincts' file and of the districts'.
pub data MapFiles { precincts: Text, districts: Text }

pub const example_election: Str = embed "../../example/election.json"
pub const example_precincts: Str = embed "../../example/precincts.csv"
pub const example_districts: Str = embed "../../example/districts.csv"
pub const example_styles: Str = embed "../../example/styles.txt"
pub const example_map = MapFiles { precincts: example_precincts, districts: example_districts }

pub const sheriff: Str = `{"id": "sheriff", "title": "Sheriff", "jurisdiction": "county", "districts": ["county"], "candidates": [{"name": "Ann Lee"}, {"name": "Bo Diaz"}]}`

pub const three_way_sheriff: Str = `{"id": "sheriff", "title": "Sheriff", "jurisdiction": "county", "districts": ["county"], "candidates": [{"name": "Ann Lee"}, {"name": "Bo Diaz"}, {"name": "Cy Park"}]}`

pub const mayor: Str = `{"id": "mayor", "title": "Mayor", "jurisdiction": "county", "districts": ["city"], "candidates": [{"name": "Eve Stone"}, {"name": "Dev Rao"}]}`

pub const judge: Str = `{"id": "judge", "title": "Judge", "jurisdiction": "county", "districts": ["county"], "candidates": [{"name": "Flo Kim"}, {"name": "Gus Orr"}]}`

pub const bond: Str =
  `{"id": "bond", "title": "School Bond", "jurisdiction": "county", "districts": ["school"]}`

pub const dem_governor: Str = `{"id": "gov-d", "title": "Governor", "jurisdiction": "county", "districts": ["county"], "parties": ["DEM"], "candidates": [{"name": "Ann Lee"}, {"name": "Bo Diaz"}]}`

pub const rep_governor: Str = `{"id": "gov-r", "title": "Governor", "jurisdiction": "county", "districts": ["county"], "parties": ["REP"], "candidates": [{"name": "Cy Park"}, {"name": "Di Ross"}, {"name": "Ed Wu"}]}`

// An election whose one jurisdiction is the county. The other arguments are JSON, and `rules` are
// the county's.
pub fn election_json(
  contests: [Str],
  rules: Str = "\{}",
  parties: Str? = none,
  divisions: Str? = none,
  other_districts: Str? = none,
) -> Text {
  var fields = ""
  if parties is some(list) { fields.add("\"parties\": {list}, ") }
  if divisions is some(by_id) { fields.add("\"divisions\": {by_id}, ") }
  if other_districts is some(list) { fields.add("\"other_districts\": {list}, ") }
  """
    \{{fields}"jurisdictions": \{"county": {rules}}, "contests": [{contests.join(", ")}]}
    """
}

// The rules of a county that rotates through precincts such as "P1 P2".
pub fn by_precinct(order: Str) -> Text {
  ids = order.words().map(id => "\"{id}\"").join(", ")
  "\{\"rotation\": \{\"by\": \"precinct\", \"order\": [{ids}]}}"
}

// Each argument lists areas with their units, as in "P1: 101 102; P2: 201".
pub fn map_files(precincts: Str, districts: Str) -> MapFiles {
  MapFiles {
    precincts: areas_csv("precinct", precincts),
    districts: areas_csv("district", districts),
  }
}

fn areas_csv(column: Str, areas: Str) -> Text {
  var text = "{column},unit\n"
  for area in areas.split(';') {
    (id, some(units)) = area.cut(':') else continue
    for unit in units.words() { text.add("{id.trim()},{unit}\n") }
  }

  text
}

// A county of four units, which has these districts too.
pub fn two_precincts(districts: Str) -> MapFiles {
  map_files("P1: 101 102; P2: 201 202", "county: 101 102 201 202; {districts}")
}

// A county with one unit in each precinct.
pub const three_precincts = map_files("P1: 101; P2: 201; P3: 301", "county: 101 201 301")

// P1 is in the same districts as P10, P2 has three splits, and P11 is in no district.
pub const five_precincts = map_files(
  "P1: 101 102; P2: 201 202 203; P3: 301; P10: 401; P11: 501",
  "county: 101 102 201 202 203 301 401; city: 201 202; school: 202 203",
)

// With `five_precincts`, rotation brings P10 back to P1's order of names, so they share a style.
pub const rotated_election =
  election_json([three_way_sheriff, mayor, bond], by_precinct("P1 P2 P3 P10"))

// The JSON of a run on one precinct, only part of which votes.
pub const elm_plan: Str = """
  \{"styles": [\{"number": 1,
                "ballot": [\{"id": "m", "title": "Mayor", "candidates": ["B", "A"]}],
                "splits": [\{"precinct": "Elm, North", "number": 2, "districts": ["city"], "units": ["2"]}]}],
   "without_ballot": [\{"precinct": "Elm, North", "number": 1, "districts": [], "units": ["1"]}],
   "next_number": 2}
  """

// How the command ends if it finds just this problem.
pub fn refusal(problem: Str) -> CommandResult {
  CommandResult {
    exit_code: 1,
    stderr: "ballot-styles: {problem}\nballot-styles: found 1 problem, so no styles were issued\n",
  }
}
