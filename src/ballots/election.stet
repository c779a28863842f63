// What election staff say about an election, apart from its map.
pub module

import json { Json }
import ./coverage { Division }
import ./geography { Geography }
import ./name_order { NameOrder }
import ./problems { Part, Problem }
import ./rotation { Rotation }

pub data Election {
  divisions: Map<Text, Division> = Map(),
  jurisdictions: Map<Text, Jurisdiction>,
  contests: List<Contest>,  // Every ballot has its contests in this order.
}

pub Election is Json

// The rules for ordering the candidates of a jurisdiction's contests.
pub data Jurisdiction { names: NameOrder = :as_listed, rotation: Rotation? = none }

// A split votes on a contest if it's in any of these districts. A ballot question has no
// candidates.
pub data Contest {
  id: Text,
  title: Text,
  jurisdiction: Text,
  districts: Set<Text>,
  candidates: List<Candidate> = [],
}

// A sort name, such as "Lee, Ann", is only needed where the jurisdiction sorts names.
pub data Candidate { name: Text, sort_name: Text? = none }

pub fn Contest.names(self) -> List<Text> {
  claim result.size == @candidates.size
  claim every at, candidate in @candidates { result[at] == candidate.name }

  @candidates.map(candidate => candidate.name)
}

pub spec fn Election.repeats_no_place(self) -> Bool {
  every _, jurisdiction in @jurisdictions {
    if jurisdiction.rotation is some(rotation) { rotation.order.all_distinct(place => place) }
  }
}

// Finds the mistakes that show without working out any splits.
internal fn Election.problems(self, map: Geography) -> List<Problem> {
  claim if result.is_empty() { @contests.all_distinct(contest => contest.id) }
  claim if result.is_empty() { @repeats_no_place() }

  var problems = List<Problem>()
  for id, division in @divisions {
    problems += unknown_districts(:division(id), division.districts.keys(), map)
    if division.area is some(area) { problems += unknown_districts(:division(id), [area], map) }
  }

  for id, jurisdiction in @jurisdictions {
    if jurisdiction.names.letters() is some(letters) {
      problems += repeats(letters.map(letter => "{letter}"))
        .map(letter => Problem.repeated_letter(id, letter))
    }

    if jurisdiction.rotation is some(rotation) { problems += order_problems(id, rotation, map) }
  }

  for contest in @contests { problems += contest.problems(map) }
  problems + repeats(@contests.map(contest => contest.id)).map(id => Problem.repeated_contest(id))
}

fn Contest.problems(self, map: Geography) -> List<Problem> {
  names = @names()
  var problems = unknown_districts(:contest(@id), @districts.keys(), map)
  if @id.is_blank() or @title.is_blank() or names.any(name => name.is_blank()) {
    problems.push(:blank_text(@id))
  }

  problems + repeats(names).map(name => Problem.repeated_candidate(@id, name))
}

fn order_problems(jurisdiction: Text, rotation: Rotation, map: Geography) -> List<Problem> {
  claim if result.is_empty() { rotation.order.all_distinct(place => place) }

  unknown = match rotation.by {
    :precinct => rotation.order
      .filter(id => not map.precincts.has(id))
      .map(id => Problem.unknown_precinct(jurisdiction, id))
    :district => unknown_districts(:jurisdiction(jurisdiction), rotation.order, map)
  }

  unknown + repeats(rotation.order).map(id => Problem.repeated_in_order(jurisdiction, id))
}

fn unknown_districts(part: Part, ids: [Text], map: Geography) -> List<Problem> {
  ids.filter(id => not map.districts.has(id)).map(id => Problem.unknown_district(part, id))
}

fn repeats(texts: [Text]) -> List<Text> {
  claim result.is_empty() == texts.all_distinct(text => text)

  var seen = Set<Text>(), repeated = Set<Text>()
  for at, text in texts {
    invariant every other: Text { seen.has(other) == texts[..at].has(other) }
    invariant repeated.is_empty() == texts[..at].all_distinct(other => other)

    if not seen.add(text) { repeated.add(text) }
  }

  repeated.into_list()
}
