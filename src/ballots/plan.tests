// Tests of a plan's lookups. generate.tests uses `small_plan` and `outline` too.
import ./helpers { areas, contest, election_of, naming_all, words }

fn small_map() -> Geography {
  Geography {
    precincts: areas("P1: a b; P2: c d; P3: e"),
    districts: areas("city: a b c d; north: a; south: b c d; water: d"),
  }
}

fn small_plan(election: Election) -> Plan {
  generate(naming_all(election, small_map()), small_map())
}

fn outline(plan: Plan) -> List<Text> {
  plan.styles.map(style => "{style.number}: {style.splits.map(split => split.id()).join(" ")}")
}

fn city_plan() -> Plan {
  small_plan(election_of([contest("mayor", "city", "A B"), contest("ward", "north", "C")]))
}

// Unit a's Democrats have style 1 and its Republicans style 2. Only unit b's Republicans vote.
fn primary_plan() -> Plan {
  [a, b] = Geography { precincts: areas("P1: a; P2: b"), districts: Map() }.splits()
    else panic("there are two splits")
  Plan {
    styles: [
      Style { number: 1, ballot: [], splits: [listed(a, "DEM")] },
      Style { number: 2, ballot: [], splits: [listed(a, "REP"), listed(b, "REP")] },
    ],
    without_ballot: [listed(a, "unaffiliated"), listed(b, "DEM unaffiliated")],
    next_number: 3,
  }
}

fn listed(split: Split, groups: Str) -> Listing { Listing.of(split, words(groups)) }

test "a unit's style is found, and a unit with no ballot is told from one that's unknown" {
  plan = small_plan(election_of([contest("x", "north", "A"), contest("y", "south", "B")]))
  expect plan.style_for("d")?.number == 2
  expect plan.style_for("e") is none
  expect plan.style_for("z") fails UnknownUnit { unit: "z" }
}

test "in a primary, a style is found by unit and group" {
  plan = primary_plan()
  expect plan.style_for("a", "DEM")?.number == 1
  expect plan.style_for("a", "REP")?.number == 2
  expect plan.style_for("b", "REP")?.number == 2
  expect plan.style_for("a", "unaffiliated") is none
  expect plan.style_for("b", "DEM") is none
  expect plan.style_for("z", "DEM") fails UnknownUnit { unit: "z" }
}

test "in a primary, a lookup with no group or an unknown one fails" {
  unit = each("a", "b")
  expect primary_plan().style_for(unit) fails UnknownGroup { group: none }
  group = each("LIB", "dem", "DEM ", "Unaffiliated", "")
  expect primary_plan().style_for(unit, group) fails UnknownGroup { group: given }
    and given == group
}

test "outside a primary, a voter's group makes no difference" {
  plan = small_plan(election_of([contest("x", "north", "A"), contest("y", "south", "B")]))
  group = each("DEM", "unaffiliated")
  expect plan.style_for("d", group)?.number == 2
  expect plan.style_for("e", group) is none
}

test "a precinct's part keeps its styles' numbers, and has no other precinct's splits" {
  plan = city_plan()
  expect outline(plan.for_precinct("P1")) == ["1: P1.1", "2: P1.2"]
  expect outline(plan.for_precinct("P2")) == ["2: P2.1 P2.2"]
  expect plan.for_precinct("P2").without_ballot == []
}

test "a precinct with no contests has a part with no styles" {
  plan = city_plan()
  expect plan.for_precinct("P3") == Plan { ..plan, styles: [], precinct: "P3" }
}

test "a precinct's id has to match exactly" {
  id = each("p2", "P", "P02", "P2 ", "P2.1", "city", "")
  expect city_plan().for_precinct(id) fails UnknownPrecinct { .. }
}

test "a part has all of its own precinct, and knows no other" {
  own = city_plan().for_precinct("P2")
  expect own.for_precinct("P2") == own
  expect own.for_precinct("P1") fails UnknownPrecinct { precinct: "P1" }
}
