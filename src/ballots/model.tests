// Compares the library with a slow model of the spec, on small generated elections. The model looks
// at one map unit at a time, and calls nothing of the library's.
import random
import ./ballot { Ballot, BallotContest }
import ./coverage { Division }
import ./election { Candidate, Contest, Election, Jurisdiction }
import ./geography { Areas, Geography }
import ./input
import ./numbering { Numbering }
import ./plan { Plan, generate }
import ./problems { Refused }
import ./report
import ./rotation { Count, Rotation }

// The wards north and south divide the city, and east and west divide the whole map.
type District = city | north | south | east | west | school
type Precinct = p1 | p2 | p3 | p4
type Ward = north | south

data Unit { precincts: List<Precinct>, districts: List<District> }
data SoundUnit { precinct: Precinct, ward: Ward?, is_east: Bool, in_school: Bool }

// These usually leave a gap or an overlap, but not always.
type Slip = toggle_precinct(Precinct) | toggle_district(District)

type Rule = fixed | by_precinct(Count) | by_side
type NameCount = Int where 0 <= it <= 4
data Race { districts: (District, District), name_count: NameCount, rule: Rule, is_sorted: Bool }

const precinct_order: List<Precinct> = [:p3, :p1, :p4, :p2]
const side_order: List<District> = [:west, :east]
const names: List<Text> = ["Cy", "Al", "Di", "Bo"]

// The first four units put every precinct and district on the map.
fn units_of(extra: [SoundUnit]) -> List<Unit> {
  base: List<SoundUnit> = [
    SoundUnit { precinct: :p1, ward: :north, is_east: true, in_school: false },
    SoundUnit { precinct: :p2, ward: :south, is_east: false, in_school: false },
    SoundUnit { precinct: :p3, ward: none, is_east: true, in_school: true },
    SoundUnit { precinct: :p4, ward: none, is_east: false, in_school: false },
  ]

  (base + extra).map(unit => {
    var districts: List<District> = [if unit.is_east { :east } else { :west }]
    if unit.in_school { districts.push(:school) }
    if unit.ward is :north { districts.extend([:city, :north]) }
    if unit.ward is :south { districts.extend([:city, :south]) }
    Unit { precincts: [unit.precinct], districts }
  })
}

fn toggle<T: Equal + Copy + Owned>(edit items: List<T>, item: T) {
  if items.has(item) { items.retain(other => other != item) } else { items.push(item) }
}

// The seed shuffles the order in which units and areas are added.
fn map_of(units: [Unit], seed: u64) -> Geography {
  var order = List.filled_by(units.size, at => at), rng = random.new(seed)
  rng.shuffle(edit order)
  var precincts = Areas(), districts = Areas()
  for at in order {
    for id in units[at].precincts { precincts.get_or_insert(id.name, Set()).add("{at}") }
    for id in units[at].districts { districts.get_or_insert(id.name, Set()).add("{at}") }
  }

  Geography { precincts, districts }
}

fn ids(districts: [District]) -> List<Text> { districts.map(district => "{district.name}") }

// Each race has a jurisdiction of its own.
fn election_of(races: [Race]) -> Election {
  var jurisdictions = Map<Text, Jurisdiction>(), contests = List<Contest>()
  for at, race in races {
    rotation: Rotation? = match race.rule {
      :fixed => none
      :by_precinct(count) => Rotation {
        by: :precinct,
        order: precinct_order.map(id => "{id.name}"),
        count,
      }
      :by_side => Rotation { by: :district, order: ids(side_order) }
    }

    jurisdictions["j{at}"] = Jurisdiction {
      names: if race.is_sorted { :alphabetical } else { :as_listed },
      rotation,
    }

    contests.push(Contest {
      id: "c{at}",
      title: "Office",
      jurisdiction: "j{at}",
      districts: Set.of(ids([race.districts.0, race.districts.1])),
      candidates: names[..race.name_count].map(name => Candidate { name, sort_name: name }),
    })
  }

  divisions: Map<Text, Division> = Map.of_pairs([
    ("wards", Division { area: "city", districts: Set.of(ids([:north, :south])) }),
    ("sides", Division { districts: Set.of(ids([:east, :west])) }),
  ])

  Election { divisions, jurisdictions, contests }
}

fn is_sound(unit: Unit) -> Bool {
  unit.precincts.size == 1
    and unit.districts.count(id => id is :east | :west) == 1
    and unit.districts.count(id => id is :north | :south) == unit.districts.count(id => id is :city)
}

fn votes_on(unit: Unit, race: Race) -> Bool {
  unit.districts.has(race.districts.0) or unit.districts.has(race.districts.1)
}

// Walks the supplied order up to the unit's place, and moves the top name down at each turn.
fn model_names(unit: Unit, race: Race, units: [Unit]) -> List<Text> {
  var order = copy names[..race.name_count]
  if race.is_sorted { order.sort() }
  if order.is_empty() { return order }

  voters = units.filter(other => votes_on(other, race))
  match race.rule {
    :fixed => {}
    :by_precinct(count) => for precinct in precinct_order {
      if unit.precincts.has(precinct) { break }
      if count is :all or voters.any(voter => voter.precincts.has(precinct)) {
        move_top_down(edit order)
      }
    }
    :by_side => for side in side_order {
      if unit.districts.has(side) { break }
      if voters.any(voter => voter.districts.has(side)) { move_top_down(edit order) }
    }
  }

  order
}

fn move_top_down(edit order: List<Text>) {
  top = order.remove(0)
  order.push(top)
}

fn model_ballot(unit: Unit, races: [Race], units: [Unit]) -> Ballot {
  var ballot = Ballot()
  for at, race in races {
    if not votes_on(unit, race) { continue }
    ballot.push(BallotContest {
      id: "c{at}",
      title: "Office",
      candidates: model_names(unit, race, units),
    })
  }

  ballot
}

// What a plan says of one unit.
data Answer { split: Text, style: Int?, ballot: Ballot }

fn answers_for(unit: Text, plan: Plan) -> List<Answer> {
  var answers = List<Answer>()
  for style in plan.styles {
    for split in style.splits {
      for _ in split.units.filter(other => other == unit) {
        answers.push(Answer { split: split.id(), style: style.number, ballot: style.ballot })
      }
    }
  }

  for split in plan.without_ballot {
    for _ in split.units.filter(other => other == unit) {
      answers.push(Answer { split: split.id(), style: none, ballot: [] })
    }
  }

  answers
}

test "each unit gets the model's ballot, and shares a split or a style just when it should" (
  extra: List<SoundUnit>,
  races: List<Race>,
  seed: u64,
) {
  units = units_of(extra)
  plan = generate(election_of(races), map_of(units, seed))
  var answers = List<Answer>()
  for at, unit in units {
    found = answers_for("{at}", plan)
    expect found.size == 1
    answer = found[0]
    expect answer.ballot == model_ballot(unit, races, units)
    expect (answer.style is none) == answer.ballot.is_empty()
    for earlier, other in answers {
      expect (answer.split == other.split) == (unit == units[earlier])
      expect (answer.style == other.style) == (answer.ballot == other.ballot)
    }

    answers.push(answer)
  }

  expect plan.styles.map(style => style.number) == List.filled_by(plan.styles.size, at => at + 1)
  expect plan.styles.all(style => not style.splits.is_empty())
}

test "styles are refused just when the map has a gap or an overlap" (
  extra: List<SoundUnit>,
  slipped: SoundUnit,
  slips: (Slip, Slip?),
) {
  var units = units_of(extra + [slipped])
  edit last = units[units.size - 1]
  for slip in [some(slips.0), slips.1] {
    match slip {
      some(:toggle_precinct(id)) => toggle(edit last.precincts, id)
      some(:toggle_district(id)) => toggle(edit last.districts, id)
      none => {}
    }
  }

  is_off_the_map = last.precincts.is_empty() and last.districts.is_empty()
  if is_sound(last) or is_off_the_map {
    expect generate(election_of([]), map_of(units, 0)).styles == []
  } else {
    expect generate(election_of([]), map_of(units, 0)) fails Refused { .. }
  }
}

test "the order of the map's rows changes nothing" (
  extra: List<SoundUnit>,
  races: List<Race>,
  seed: u64,
) {
  units = units_of(extra)
  expect generate(election_of(races), map_of(units, seed))
    == generate(election_of(races), map_of(units, 0))
}

test "no name comes first in two more of a contest's precincts than another does" (
  extra: List<SoundUnit>,
  race: Race,
) {
  fair = Race { ..race, rule: :by_precinct(:voting) }
  var leaders = Map<Text, Text>()
  for style in generate(election_of([fair]), map_of(units_of(extra), 0)).styles {
    leader = style.ballot[0].candidates.first() else continue
    for split in style.splits { leaders[split.precinct] = leader }
  }

  leads = names[..race.name_count].map(name => leaders.count((_, leader) => leader == name))
  expect leads.all(one => leads.all(other => one - other <= 1))
}

test "over saved runs, a number never names two ballots" (
  runs: [(List<SoundUnit>, Race, Race); 3],
) {
  var previous = Numbering(), issued = Map<Int, Ballot>()
  for (extra, first, second) in runs {
    plan = generate(election_of([first, second]), map_of(units_of(extra), 0), previous)
    for style in plan.styles {
      expect issued.get_or_insert(style.number, style.ballot) == style.ballot
    }

    saved = input.read_plan(report.as_json(plan))
    expect saved == plan
    previous = Numbering.of(saved)
  }
}
