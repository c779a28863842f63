// What election staff say about an election, apart from its map.
pub module

import json { Json }
import ./coverage { Division }
import ./geography { Geography, ids_in_order }
import ./name_order { NameOrder }
import ./problems { Part, Problem }
import ./rotation { Rotation }
import ./spelling { as_seen, looks_blank, name_key }

// The group of a primary's voters who are in no party.
pub const unaffiliated: Text = "unaffiliated"

pub data Election {
  divisions: Map<Text, Division> = Map(),
  jurisdictions: Map<Text, Jurisdiction>,
  contests: List<Contest>,             // Every ballot has its contests in this order.
  other_districts: Set<Text> = Set(),  // These may have nothing on the ballot this time.
  parties: Set<Text> = Set(),          // With any, it's a primary. Their order is kept.
}

pub Election is Json

// The rules for ordering the candidates of a jurisdiction's contests.
pub data Jurisdiction { names: NameOrder = :as_listed, rotation: Rotation? = none }

// A split votes on a contest if it's in any of these districts. A ballot question has no
// candidates.
pub data Contest {
  id: Text,
  title: Text,
  jurisdiction: Text,
  districts: Set<Text>,
  candidates: List<Candidate> = [],
  parties: Set<Text>? = none,  // Only their voters get it. With none, it's nonpartisan.
}

// A null `parties` might mean everyone or nobody, so it's refused.
pub Contest is Json { null_is_none = false }

// A sort name, such as "Lee, Ann", is only needed where the jurisdiction sorts names.
pub data Candidate { name: Text, sort_name: Text? = none }

pub fn Election.is_primary(self) -> Bool { not @parties.is_empty() }

// Returns the groups of voters in party order. Outside a primary, everyone is unaffiliated.
pub fn Election.groups(self) -> List<Text> {
  claim every group: Text { result.has(group) == @has_group(group) }
  claim result.size == @parties.size + 1

  @parties.keys() + [unaffiliated]
}

pub spec fn Election.has_group(self, group: Text) -> Bool {
  group == unaffiliated or @parties.has(group)
}

// The nonpartisan contests and those of the group's party, in the election's order.
pub spec fn Election.contests_for(self, group: Text) -> List<Contest> {
  @contests.filter(contest => contest.is_for(group))
}

pub fn Contest.is_for(self, group: Text) -> Bool {
  parties = @parties else return true
  parties.has(group)
}

pub fn Contest.names(self) -> List<Text> {
  claim result.size == @candidates.size
  claim every at, candidate in @candidates { result[at] == candidate.name }

  @candidates.map(candidate => candidate.name)
}

pub spec fn Election.repeats_no_place(self) -> Bool {
  every _, jurisdiction in @jurisdictions {
    if jurisdiction.rotation is some(rotation) { rotation.order.all_distinct(place => place) }
  }
}

// Everything that the election names is on the map, and nothing in its lists is blank or repeated,
// as a person would read it.
pub spec fn Election.is_well_formed(self, map: Geography) -> Bool {
  (every _, division in @divisions { names_known_districts(division, map) })
    and (every _, jurisdiction in @jurisdictions { jurisdiction.is_well_formed(map) })
    and (every contest in @contests { contest.is_well_formed(map) })
    and @contests.all_distinct(contest => as_seen(contest.id))
    and (every id in @other_districts { map.districts.has(id) })
    and are_told_apart(@parties.keys())
    and every contest in @contests { contest.names_known_parties(@parties) }
}

// No party's id is blank, or looks like another group's.
pub spec fn are_told_apart(parties: [Text]) -> Bool {
  (every party in parties {
    not looks_blank(party) and name_key(party) != name_key(unaffiliated)
  }) and parties.all_distinct(party => name_key(party))
}

pub spec fn Contest.names_known_parties(self, known: Set<Text>) -> Bool {
  if @parties is some(parties) {
    not parties.is_empty() and every party in parties { known.has(party) and party != unaffiliated }
  }
}

pub spec fn names_known_districts(division: Division, map: Geography) -> Bool {
  (every id in division.districts { map.districts.has(id) })
    and if division.area is some(area) { map.districts.has(area) }
}

pub spec fn Jurisdiction.is_well_formed(self, map: Geography) -> Bool {
  (if @names.letters() is some(letters) { letters.all_distinct(letter => letter) })
    and if @rotation is some(rotation) { lists_known_places_once(rotation, map) }
}

pub spec fn lists_known_places_once(rotation: Rotation, map: Geography) -> Bool {
  rotation.order.all_distinct(place => place) and every place in rotation.order {
    if rotation.by is :precinct { map.precincts.has(place) } else { map.districts.has(place) }
  }
}

pub spec fn Contest.is_well_formed(self, map: Geography) -> Bool {
  (every id in @districts { map.districts.has(id) })
    and not looks_blank(@id)
    and not looks_blank(@title)
    and (every candidate in @candidates { not looks_blank(candidate.name) })
    and @candidates.all_distinct(candidate => name_key(candidate.name))
}

pub spec fn Election.names_district(self, id: Text) -> Bool {
  (any contest in @contests { contest.districts.has(id) })
    or (any _, division in @divisions { division.area == id or division.districts.has(id) })
    or (any _, jurisdiction in @jurisdictions { jurisdiction.rotates_by_district(id) })
    or @other_districts.has(id)
}

pub spec fn Jurisdiction.rotates_by_district(self, id: Text) -> Bool {
  @rotation is some(rotation) and rotation.by is :district and rotation.order.has(id)
}

pub spec fn Election.names_every_district(self, map: Geography) -> Bool {
  every id, _ in map.districts { @names_district(id) }
}

// Finds the mistakes that show without working out any splits.
internal fn Election.problems(self, map: Geography) -> List<Problem> {
  claim result.is_empty() == @is_well_formed(map)

  var problems = List<Problem>()
  for id, division in @divisions {
    invariant problems.is_empty()
      == every done, other in @divisions { _rest.has(done) or names_known_districts(other, map) }

    problems += division_problems(id, division, map)
  }

  spec divisions_pass = problems.is_empty()
  for id, jurisdiction in @jurisdictions {
    invariant problems.is_empty()
      == (divisions_pass
        and every done, other in @jurisdictions { _rest.has(done) or other.is_well_formed(map) })

    problems += jurisdiction.problems(id, map)
  }

  spec rules_pass = problems.is_empty()
  for done, contest in @contests {
    invariant problems.is_empty()
      == (rules_pass and every other in @contests[..done] { other.is_well_formed(map) })

    problems += contest.problems(map)
  }

  ids = @contests.map(contest => as_seen(contest.id))
  problems += repeats(ids).map(id => Problem.repeated_contest(id))
  problems += unknown_districts(:other_districts, @other_districts.keys(), map)
  problems += party_problems(@parties.keys())
  problems + @contests.flat_map(contest => contest.party_problems(@parties))
}

fn party_problems(parties: [Text]) -> List<Problem> {
  claim result.is_empty() == are_told_apart(parties)

  var problems = List<Problem>(), by_key = Map<Text, Text>()
  by_key[name_key(unaffiliated)] = unaffiliated
  for done, party in parties {
    invariant problems.is_empty() == are_told_apart(parties[..done])
    invariant if problems.is_empty() {
      every key: Text {
        by_key.has(key)
          == (key == name_key(unaffiliated)
            or any other in parties[..done] { name_key(other) == key })
      }
    }

    if looks_blank(party) {
      problems.push(:blank_party(party))
    } else if by_key.get(name_key(party)) is some(first) {
      problems.push(:similar_party(party, first))
    } else {
      by_key[name_key(party)] = party
    }
  }

  problems
}

fn Contest.party_problems(self, known: Set<Text>) -> List<Problem> {
  claim result.is_empty() == @names_known_parties(known)

  parties = @parties else return []
  if parties.is_empty() { return [:no_parties(@id)] }
  var problems = parties.keys()
    .filter(party => party != unaffiliated and not known.has(party))
    .map(party => Problem.unknown_party(@id, party))
  if parties.has(unaffiliated) { problems.push(:names_unaffiliated(@id)) }
  problems
}

// A misspelled row makes a district of its own, which only shows because nothing names it.
internal fn Election.unnamed_districts(self, map: Geography) -> List<Problem> {
  claim result.is_empty() == @names_every_district(map)

  named = @named_districts()
  ids_in_order(map.districts)
    .filter(id => not named.has(id))
    .map(id => Problem.unnamed_district(id, map.districts[id].size))
}

fn Election.named_districts(self) -> Set<Text> {
  claim every id: Text { result.has(id) == @names_district(id) }

  var named = copy @other_districts
  for done, contest in @contests {
    invariant every id: Text {
      named.has(id)
        == (@other_districts.has(id) or any other in @contests[..done] { other.districts.has(id) })
    }

    named.add_all(contest.districts)
  }

  spec before_divisions = named
  for _, division in @divisions {
    invariant every id: Text {
      named.has(id)
        == (before_divisions.has(id) or any done, other in @divisions {
          not _rest.has(done) and (other.area == id or other.districts.has(id))
        })
    }

    named.add_all(division.districts)
    if division.area is some(area) { named.add(area) }
  }

  spec before_rotations = named
  for _, jurisdiction in @jurisdictions {
    invariant every id: Text {
      named.has(id)
        == (before_rotations.has(id) or any done, other in @jurisdictions {
          not _rest.has(done) and other.rotates_by_district(id)
        })
    }

    if jurisdiction.rotation is some(rotation) and rotation.by is :district {
      named.extend(rotation.order)
    }
  }

  named
}

fn division_problems(id: Text, division: Division, map: Geography) -> List<Problem> {
  claim result.is_empty() == names_known_districts(division, map)

  var problems = unknown_districts(:division(id), division.districts.keys(), map)
  if division.area is some(area) { problems += unknown_districts(:division(id), [area], map) }
  problems
}

fn Jurisdiction.problems(self, id: Text, map: Geography) -> List<Problem> {
  claim result.is_empty() == @is_well_formed(map)

  var problems = List<Problem>()
  if @names.letters() is some(letters) {
    problems += repeats(letters).map(letter => Problem.repeated_letter(id, "{letter}"))
  }

  if @rotation is some(rotation) { problems += order_problems(id, rotation, map) }
  problems
}

fn Contest.problems(self, map: Geography) -> List<Problem> {
  claim result.is_empty() == @is_well_formed(map)

  names = @names()
  var problems = unknown_districts(:contest(@id), @districts.keys(), map)
  if looks_blank(@id) or looks_blank(@title) or names.any(name => looks_blank(name)) {
    problems.push(:blank_text(@id))
  }

  keys = names.map(name => name_key(name))
  problems + repeats(keys).map(key => {
    first = keys.find(key) else panic("a key that repeats is in the list")
    Problem.repeated_candidate(@id, names[first])
  })
}

fn order_problems(jurisdiction: Text, rotation: Rotation, map: Geography) -> List<Problem> {
  claim result.is_empty() == lists_known_places_once(rotation, map)

  unknown = match rotation.by {
    :precinct => rotation.order
      .filter(id => not map.precincts.has(id))
      .map(id => Problem.unknown_precinct(jurisdiction, id))
    :district => unknown_districts(:jurisdiction(jurisdiction), rotation.order, map)
  }

  unknown + repeats(rotation.order).map(id => Problem.repeated_in_order(jurisdiction, id))
}

fn unknown_districts(part: Part, ids: [Text], map: Geography) -> List<Problem> {
  claim result.is_empty() == every id in ids { map.districts.has(id) }

  ids.filter(id => not map.districts.has(id)).map(id => Problem.unknown_district(part, id))
}

fn repeats<T: Key + Copy + Owned>(items: [T]) -> List<T> {
  claim result.is_empty() == items.all_distinct(item => item)

  var seen = Set<T>(), repeated = Set<T>()
  for at, item in items {
    invariant every other: T { seen.has(other) == items[..at].has(other) }
    invariant repeated.is_empty() == items[..at].all_distinct(other => other)

    if not seen.add(item) { repeated.add(item) }
  }

  repeated.into_list()
}
