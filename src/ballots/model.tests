// Compares the library with a slow model of the spec, on small generated elections. The model looks
// at one map unit at a time, and calls nothing of the library's. It comes first, and then the
// tests.
import csv
import random
import ./ballot { Ballot, BallotContest }
import ./coverage { Division }
import ./election { Candidate, Contest, Election, Jurisdiction }
import ./geography { Areas, Geography }
import ./helpers { retyped }
import ./input
import ./listing { Listing }
import ./numbering { Numbering }
import ./plan { Plan, UnknownGroup, UnknownUnit, generate }
import ./problems { Refused }
import ./report
import ./rotation { Count, Rotation }

// The wards north and south divide the city, and east and west divide the whole map.
type District = city | north | south | east | west | school
type Precinct = p1 | p2 | p3 | p4
type Ward = north | south

data Unit { precincts: List<Precinct>, districts: List<District> }
data SoundUnit { precinct: Precinct, ward: Ward?, is_east: Bool, in_school: Bool }

// These usually leave a gap or an overlap, but not always.
type Slip = toggle_precinct(Precinct) | toggle_district(District)

// A seed shuffles the supplied order of places, or draws the alphabet.
type Rule = fixed | by_precinct(Count, seed: u8) | by_side(Count, seed: u8)
type Start = as_listed | a_to_z | drawn(seed: u8)

// Several begin alike, and no printed name sorts as its surname does.
table Person | printed: Str  | sort_name: Str | surname: Str | given: Str {
  zoe        | "Zoe Lee"     | "Lee, Zoe"     | "LEE"        | "ZOE"
  al         | "Al Leeds"    | "Leeds, Al"    | "LEEDS"      | "AL"
  ann        | "Ann Lee"     | "LEE,Ann"      | "LEE"        | "ANN"
  hugh       | "Hugh de Wit" | "de Wit, Hugh" | "DEWIT"      | "HUGH"
  gus        | "Gus DeVos"   | "DeVos, Gus"   | "DEVOS"      | "GUS"
  max        | "Max O'Hara"  | "O'Hara, Max"  | "OHARA"      | "MAX"
  jo         | "J.-O. Ogle"  | "Ogle, J.-O."  | "OGLE"       | "JO"
  moby       | "Moby"        | "Moby"         | "MOBY"       | ""
}

data Race { districts: (District, District), listed: List<Person>, rule: Rule, start: Start }

fn Race.people(self) -> List<Person> { Set.of(@listed).keys() }

fn shuffled<T: Copy + Owned>(items: [T], seed: u64) -> List<T> {
  var order = copy items, rng = random.new(seed)
  rng.shuffle(edit order)
  order
}

fn precinct_order(seed: u8) -> List<Precinct> { shuffled(Precinct.all, seed) }
fn side_order(seed: u8) -> List<District> { shuffled([District.west, :east], seed) }

fn Start.alphabet(self) -> List<u8> {
  letters = List.filled_by(26, at => u8(65 + at))
  if self is :drawn(seed) { shuffled(letters, seed) } else { letters }
}

// The first four units put every precinct and district on the map.
fn units_of(extra: [SoundUnit]) -> List<Unit> {
  base: List<SoundUnit> = [
    SoundUnit { precinct: :p1, ward: :north, is_east: true, in_school: false },
    SoundUnit { precinct: :p2, ward: :south, is_east: false, in_school: false },
    SoundUnit { precinct: :p3, ward: none, is_east: true, in_school: true },
    SoundUnit { precinct: :p4, ward: none, is_east: false, in_school: false },
  ]

  (base + extra).map(unit => {
    var districts: List<District> = [if unit.is_east { :east } else { :west }]
    if unit.in_school { districts.push(:school) }
    if unit.ward is :north { districts.extend([:city, :north]) }
    if unit.ward is :south { districts.extend([:city, :south]) }
    Unit { precincts: [unit.precinct], districts }
  })
}

fn toggle<T: Equal + Copy + Owned>(edit items: List<T>, item: T) {
  if items.has(item) { items.retain(other => other != item) } else { items.push(item) }
}

// The seed shuffles the order in which units and areas are added.
fn map_of(units: [Unit], seed: u64) -> Geography {
  var precincts = Areas(), districts = Areas()
  for at in shuffled(List.filled_by(units.size, at => at), seed) {
    for id in units[at].precincts { precincts.get_or_insert(id.name, Set()).add("{at}") }
    for id in units[at].districts { districts.get_or_insert(id.name, Set()).add("{at}") }
  }

  Geography { precincts, districts }
}

fn ids(districts: [District]) -> List<Text> { districts.map(district => "{district.name}") }

// Each race has a jurisdiction of its own.
fn nonpartisan_election(races: [Race]) -> Election {
  var jurisdictions = Map<Text, Jurisdiction>(), contests = List<Contest>()
  for at, race in races {
    rotation: Rotation? = match race.rule {
      :fixed => none
      :by_precinct(count, seed) => Rotation {
        by: :precinct,
        order: precinct_order(seed).map(id => "{id.name}"),
        count,
      }
      :by_side(count, seed) => Rotation { by: :district, order: ids(side_order(seed)), count }
    }

    jurisdictions["j{at}"] = Jurisdiction {
      names: match race.start {
        :as_listed => :as_listed
        :a_to_z => :alphabetical
        :drawn(_) => :alphabet(race.start.alphabet().utf8_lossy())
      },
      rotation,
    }

    contests.push(Contest {
      id: "c{at}",
      title: "Office",
      jurisdiction: "j{at}",
      districts: Set.of(ids([race.districts.0, race.districts.1])),
      candidates: race.people()
        .map(person => Candidate { name: person.printed, sort_name: person.sort_name }),
    })
  }

  divisions: Map<Text, Division> = Map.of_pairs([
    ("wards", Division { area: "city", districts: Set.of(ids([:north, :south])) }),
    ("sides", Division { districts: Set.of(ids([:east, :west])) }),
  ])

  Election { divisions, jurisdictions, contests, other_districts: Set.of(ids([:school])) }
}

fn is_covered_once(unit: Unit) -> Bool {
  unit.precincts.size == 1
    and unit.districts.count(id => id is :east | :west) == 1
    and unit.districts.count(id => id is :north | :south) == unit.districts.count(id => id is :city)
}

fn votes_on(unit: Unit, race: Race) -> Bool {
  unit.districts.has(race.districts.0) or unit.districts.has(race.districts.1)
}

// Tries each letter of the alphabet in turn. A word that has run out comes first.
fn is_spelled_before(word: [u8], other: [u8], alphabet: [u8]) -> Bool {
  for at in 0..min(word.size, other.size) {
    if word[at] == other[at] { continue }
    return alphabet.first_where(letter => letter == word[at] or letter == other[at]) == word[at]
  }

  word.size < other.size
}

fn starting_names(race: Race) -> List<Text> {
  var people = race.people()
  if race.start is not :as_listed {
    alphabet = race.start.alphabet()
    people.sort_with((a, b) => if a.surname == b.surname {
      is_spelled_before(a.given, b.given, alphabet)
    } else {
      is_spelled_before(a.surname, b.surname, alphabet)
    })
  }

  people.map(person => "{person.printed}")
}

// Walks the supplied order up to the unit's place, and moves the top name down at each turn.
fn model_names(unit: Unit, race: Race, units: [Unit]) -> List<Text> {
  var order = starting_names(race)
  if order.is_empty() { return order }

  voters = units.filter(other => votes_on(other, race))
  match race.rule {
    :fixed => {}
    :by_precinct(count, seed) => for precinct in precinct_order(seed) {
      if unit.precincts.has(precinct) { break }
      if count is :all or voters.any(voter => voter.precincts.has(precinct)) {
        move_top_down(edit order)
      }
    }
    :by_side(count, seed) => for side in side_order(seed) {
      if unit.districts.has(side) { break }
      if count is :all or voters.any(voter => voter.districts.has(side)) {
        move_top_down(edit order)
      }
    }
  }

  order
}

fn move_top_down(edit order: List<Text>) {
  top = order.remove(0)
  order.push(top)
}

// `closed` has the positions of the races that are only for other parties' voters.
fn model_ballot(unit: Unit, races: [Race], units: [Unit], closed: [Int] = []) -> Ballot {
  var ballot = Ballot()
  for at, race in races {
    if not votes_on(unit, race) or closed.has(at) { continue }
    ballot.push(BallotContest {
      id: "c{at}",
      title: "Office",
      candidates: model_names(unit, race, units),
    })
  }

  ballot
}

type Party = rep | dem | lib

// The race is for those of `parties` that the election lists. With none left, it's nonpartisan.
data PartyRace { race: Race, parties: (Party?, Party?) }

// With no parties, it isn't a primary.
data Primary { listed: List<Party>, races: List<PartyRace> }

fn Primary.parties(self) -> List<Text> { Set.of(@listed).keys().map(party => "{party.name}") }

fn Primary.parties_of(self, at: Int) -> List<Text> {
  (first, second) = @races[at].parties
  [first, second]
    .filter_map(party => party)
    .filter(party => @listed.has(party))
    .map(party => "{party.name}")
}

fn Primary.election(self) -> Election {
  var election = nonpartisan_election(@races.map(entry => entry.race))
  election.parties = Set.of(@parties())
  for at in 0..@races.size {
    if not @parties_of(at).is_empty() { election.contests[at].parties = Set.of(@parties_of(at)) }
  }

  election
}

fn Primary.is_open_to(self, at: Int, group: Text) -> Bool {
  @parties_of(at).is_empty() or @parties_of(at).has(group)
}

fn Primary.ballot(self, unit: Unit, group: Text, units: [Unit]) -> Ballot {
  closed = List.filled_by(@races.size, at => at).filter(at => not @is_open_to(at, group))
  model_ballot(unit, @races.map(entry => entry.race), units, closed)
}

// Goes by precinct, then split, then party order. Returns each unit's and group's style, and gives
// each ballot that `numbers` lacks the next number.
fn Primary.styles(
  self,
  units: [Unit],
  edit numbers: Map<Ballot, Int>,
  edit next: Int,
) -> Map<(Text, Text), Int?> {
  var styles = Map<(Text, Text), Int?>(), in_use = Set<Ballot>()
  for at in List
      .filled_by(units.size, at => at)
      .sorted_by(at => (Int(units[at].precincts[0]), "{at}")) {
    for group in @parties() + ["unaffiliated"] {
      ballot = @ballot(units[at], group, units)
      if not ballot.is_empty() and not numbers.has(ballot) {
        numbers[ballot] = next
        next += 1
      }

      styles[("{at}", group)] = numbers.get(ballot)
      in_use.add(ballot)
    }
  }

  numbers.retain((ballot, _) => in_use.has(ballot))
  styles
}

// Names that are sorted stay as they are, since they have to match their sort names.
fn retype(edit election: Election, edit rng: random.Rng) {
  for edit contest in election.contests {
    contest.id = retyped(contest.id, edit rng)
    contest.title = retyped(contest.title, edit rng)
    if election.jurisdictions[contest.jurisdiction].names is :as_listed {
      for edit candidate in contest.candidates {
        candidate.name = retyped(candidate.name, edit rng)
      }
    }
  }
}

// What a plan says of one unit.
data Answer { split: Text, style: Int?, ballot: Ballot }

fn answers_for(unit: Text, plan: Plan) -> List<Answer> {
  var answers = List<Answer>()
  for style in plan.styles {
    for split in style.splits {
      for _ in split.units.filter(other => other == unit) {
        answers.push(Answer { split: split.id(), style: style.number, ballot: style.ballot })
      }
    }
  }

  for split in plan.without_ballot {
    for _ in split.units.filter(other => other == unit) {
      answers.push(Answer { split: split.id(), style: none, ballot: [] })
    }
  }

  answers
}

test "each unit gets the model's ballot, and shares a split or a style just when it should" (
  extra: List<SoundUnit>,
  races: List<Race>,
  seed: u64,
) {
  units = units_of(extra)
  plan = generate(nonpartisan_election(races), map_of(units, seed))
  var answers = List<Answer>()
  for at, unit in units {
    found = answers_for("{at}", plan)
    expect found.size == 1
    answer = found[0]
    expect answer.ballot == model_ballot(unit, races, units)
    expect (answer.style is none) == answer.ballot.is_empty()
    for earlier, other in answers {
      expect (answer.split == other.split) == (unit == units[earlier])
      expect (answer.style == other.style) == (answer.ballot == other.ballot)
    }

    answers.push(answer)
  }

  expect plan.styles.map(style => style.number) == List.filled_by(plan.styles.size, at => at + 1)
  expect plan.styles.all(style => not style.splits.is_empty())

  // Going by precinct and then by the bytes of unit ids, each new style has the next number.
  in_order =
    List.filled_by(units.size, at => at).sorted_by(at => (Int(units[at].precincts[0]), "{at}"))
  expect Set.of(in_order.filter_map(at => answers[at].style)).keys()
    == plan.styles.map(style => style.number)
}

test "styles are refused just when the map has a gap or an overlap" (
  extra: List<SoundUnit>,
  slipped: SoundUnit,
  slips: (Slip, Slip?),
) {
  var units = units_of(extra + [slipped])
  edit last = units[units.size - 1]
  for slip in [some(slips.0), slips.1] {
    match slip {
      some(:toggle_precinct(id)) => toggle(edit last.precincts, id)
      some(:toggle_district(id)) => toggle(edit last.districts, id)
      none => {}
    }
  }

  is_off_the_map = last.precincts.is_empty() and last.districts.is_empty()
  if is_covered_once(last) or is_off_the_map {
    expect generate(nonpartisan_election([]), map_of(units, 0)).styles == []
  } else {
    expect generate(nonpartisan_election([]), map_of(units, 0)) fails Refused { .. }
  }
}

test "the order of the map's rows changes nothing" (
  extra: List<SoundUnit>,
  races: List<Race>,
  seed: u64,
) {
  units = units_of(extra)
  expect generate(nonpartisan_election(races), map_of(units, seed))
    == generate(nonpartisan_election(races), map_of(units, 0))
}

test "listing more of the map's districts in other_districts changes nothing" (
  extra: List<SoundUnit>,
  races: List<Race>,
  listed: List<District>,
) {
  map = map_of(units_of(extra), 0)
  var election = nonpartisan_election(races)
  plan = generate(election, map)
  election.other_districts.extend(ids(listed))
  expect generate(election, map) == plan
}

test "no name comes first in two more of a contest's precincts than another does" (
  extra: List<SoundUnit>,
  race: Race,
  seed: u8,
) {
  fair = Race { ..race, rule: :by_precinct(:voting, seed) }
  var leaders = Map<Text, Text>()
  for style in generate(nonpartisan_election([fair]), map_of(units_of(extra), 0)).styles {
    leader = style.ballot[0].candidates.first() else continue
    for split in style.splits { leaders[split.precinct] = leader }
  }

  leads = race.people().map(person => leaders.count((_, leader) => leader == person.printed))
  expect leads.all(one => leads.all(other => one - other <= 1))
}

test "over saved runs, a number never names two ballots" (
  runs: [(List<SoundUnit>, Race, Race); 3],
) {
  var previous = Numbering(), issued = Map<Int, Ballot>()
  for (extra, first, second) in runs {
    units = units_of(extra)
    plan = generate(nonpartisan_election([first, second]), map_of(units, 0), previous)
    for style in plan.styles {
      expect issued.get_or_insert(style.number, style.ballot) == style.ballot
    }

    // A voter's row of the CSV leads to the model's ballot, whichever numbers are retired by now.
    rows = csv.rows(report.as_csv(plan), ',')[1..]
    expect rows.size == units.size
    for at, unit in units {
      [row] = rows.filter(row => row[0] == "{at}") else panic("unit {at} has one row")
      number = row[3].to_int()
      expect number == plan.style_for("{at}")?.number
      expect (if number is some(style) { issued[style] } else { Ballot() })
        == model_ballot(unit, [first, second], units)
    }

    saved = input.read_plan(report.as_json(plan))
    expect saved == plan
    previous = Numbering.of(saved)
  }
}

// The order may leave out districts, repeat them, or have some that cross each other.
test "a rotation is refused just when it repeats a place, or has a voter at none or several" (
  extra: List<SoundUnit>,
  race: Race,
  order: (District, District?, District?),
  count: Count,
) {
  units = units_of(extra)
  places = [some(order.0), order.1, order.2].filter_map(place => place)
  var election = nonpartisan_election([race])
  election.jurisdictions["j0"].rotation = Rotation { by: :district, order: ids(places), count }
  has_each_voter_once = units.all(
    unit => not votes_on(unit, race) or places.count(place => unit.districts.has(place)) == 1
  )
  if has_each_voter_once and Set.of(places).size == places.size {
    expect generate(election, map_of(units, 0)) succeeds
  } else {
    expect generate(election, map_of(units, 0)) fails Refused { .. }
  }
}

test "over saved runs, primaries or not, each unit and group gets the model's ballot and number" (
  extra: List<SoundUnit>,
  first: Primary,
  later: [(List<Party>, PartyRace?); 2],
) {
  units = units_of(extra)
  var primary = first, previous = Numbering(), numbers = Map<Ballot, Int>(), next = 1
  for run in 0..3 {
    // The same races come back with other parties, so that ballots pass from group to group.
    if run > 0 {
      (listed, added) = later[run - 1]
      primary.listed = listed
      if added is some(race) { primary.races.push(race) }
    }

    plan = generate(primary.election(), map_of(units, 0), previous)
    styles = primary.styles(units, edit numbers, edit next)
    expect Map.of(plan.styles, style => (style.ballot, style.number)) == numbers
    expect plan.styles.size == numbers.size and plan.next_number == next
    for (unit, group), number in styles { expect plan.style_for(unit, group)?.number == number }
    if not primary.listed.is_empty() {
      rows = csv.rows(report.as_csv(plan), ',')[1..]
      expect rows.size == styles.size
      expect Map.of(rows, row => ((row[0], row[3]), row[4].to_int())) == styles
      expect plan.style_for("0") fails UnknownGroup { .. }
    }

    saved = input.read_plan(report.as_json(plan))
    expect saved == plan
    previous = Numbering.of(saved)
  }
}

test "an election that's typed again for each run gets the model's numbers" (
  extra: List<SoundUnit>,
  first: Primary,
  added: PartyRace,
  seed: u64,
) {
  units = units_of(extra)
  var previous = Numbering(), numbers = Map<Ballot, Int>(), next = 1, rng = random.new(seed)
  for primary in [first, Primary { ..first, races: first.races + [added] }, first] {
    var election = primary.election()
    retype(edit election, edit rng)
    plan = generate(election, map_of(units, 0), previous)
    for (unit, group), number in primary.styles(units, edit numbers, edit next) {
      expect plan.style_for(unit, group)?.number == number
    }

    previous = Numbering.of(input.read_plan(report.as_json(plan)))
  }
}

test "a primary lists a split once under each of its styles, with its groups in party order" (
  extra: List<SoundUnit>,
  party: Party,
  drawn: Primary,
  seed: u64,
) {
  units = units_of(extra)
  primary = Primary { ..drawn, listed: drawn.listed + [party] }
  plan = generate(primary.election(), map_of(units, seed))
  splits = generate(nonpartisan_election([]), map_of(units, 0)).without_ballot
  sections =
    plan.styles.map(style => (style.ballot, style.splits)) + [(Ballot(), plan.without_ballot)]
  for (ballot, listings) in sections {
    expect listings == splits.filter_map(split => {
      unit = units[split.units[0].to_int() else panic("a unit's id is its position")]
      groups = (primary.parties() + ["unaffiliated"]).filter(
        group => primary.ballot(unit, group, units) == ballot
      )
      if groups.is_empty() { none } else { some(Listing { ..split, parties: groups }) }
    })
  }

  expect report.as_text(plan).lines()[0].ends_with(" for {Set.of(units).size} splits")
}

test "a precinct's part has just its voters, with the model's numbers for the whole run" (
  extra: List<SoundUnit>,
  runs: [Primary; 2],
  precinct: Precinct,
) {
  units = units_of(extra)
  own_units = map_of(units, 0).precincts[precinct.name]
  split_count = Set.of(units.filter(unit => unit.precincts.has(precinct))).size
  var previous = Numbering(), numbers = Map<Ballot, Int>(), next = 1
  for primary in runs {
    whole = generate(primary.election(), map_of(units, 0), previous)
    own = whole.for_precinct(precinct.name)
    var used = Set<Int>()
    for (unit, group), number in primary.styles(units, edit numbers, edit next) {
      if own_units.has(unit) {
        expect own.style_for(unit, group)?.number == number
        if number is some(style) { used.add(style) }
      } else {
        expect own.style_for(unit, group) fails UnknownUnit { .. }
      }
    }

    expect own.styles.map(style => style.number) == used.keys().sorted()
    expect own.styles.all(style => numbers.get(style.ballot) == style.number)
    expect report.as_text(own).lines()[0]
      == "{used.size.with_noun("style", "styles")} for {split_count.with_noun("split", "splits")} in precinct {precinct.name}"

    rows = csv.rows(report.as_csv(whole), ',')
    expect csv.rows(report.as_csv(own), ',')
      == [rows[0]] + rows[1..].filter(row => own_units.has(row[0]))
    expect input.read_plan(report.as_json(own)) == own
    previous = Numbering.of(whole)
  }
}
