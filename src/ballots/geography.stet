// Precincts and districts as sets of map units, and the splits that they break into.
pub module

import ./problems { Place }

// Each area's id, with the ids of the map units in it.
pub type Areas = Map<Text, Set<Text>>

pub data Geography { precincts: Areas, districts: Areas }

// The part of a precinct that's in just these districts. It needn't be in one piece on the ground.
pub data Split {
  precinct: Text,
  number: Int,  // This counts from 1 in each precinct.
  districts: List<Text>,
  units: List<Text>,
}

pub fn Split.id(self) -> Text { split_id(@precinct, @number) }

internal fn split_id(precinct: Str, number: Int) -> Text { "{precinct}.{number}" }

// Splits aren't printed when there's a problem, so a message names the units instead.
internal fn Split.place(self) -> Place { Place { precinct: @precinct, units: @units } }

pub fn Split.is_in_any(self, districts: Set<Text>) -> Bool {
  claim result == any id in districts { @districts.has(id) }

  @districts.any(id => districts.has(id))
}

pub spec fn lies_in(unit: Text, areas: Areas, id: Text) -> Bool {
  areas.get(id) is some(units) and units.has(unit)
}

// The split has only units of its precinct, and each is in the split's districts and no others.
pub spec fn Geography.agrees_with(self, split: Split) -> Bool {
  every unit in split.units {
    lies_in(unit, @precincts, split.precinct)
      and every id: Text { split.districts.has(id) == lies_in(unit, @districts, id) }
  }
}

pub spec fn has_split_for(splits: [Split], precinct: Text, unit: Text) -> Bool {
  any split in splits { split.precinct == precinct and split.units.has(unit) }
}

pub spec fn Split.lists_units_once(self) -> Bool {
  not @units.is_empty() and @units.all_distinct(unit => unit)
}

// Two splits of one precinct have different numbers, and some district has just one of them.
pub spec fn Split.is_apart_from(self, other: Split) -> Bool {
  @precinct != other.precinct
    or (@number != other.number and any id: Text { @districts.has(id) != other.districts.has(id) })
}

pub spec fn are_all_apart(splits: [Split]) -> Bool {
  every at, split in splits {
    every other_at, other in splits { at == other_at or split.is_apart_from(other) }
  }
}

// Returns the splits in order of precinct, and then of their first units. Nothing in the result
// depends on the order in which the areas or their units were added.
pub fn Geography.splits(self) -> List<Split> {
  claim every split in result { @agrees_with(split) }
  claim every precinct, units in @precincts {
    every unit in units { has_split_for(result, precinct, unit) }
  }

  claim every split in result { split.lists_units_once() }
  claim every split in result { split.districts.all_distinct(id => id) }
  claim are_all_apart(result)

  districts_of = areas_by_unit(@districts)
  precincts = ids_in_order(@precincts)
  var splits = List<Split>()
  for at, precinct in precincts {
    invariant every done in precincts[..at] {
      every unit in @precincts[done] { has_split_for(splits, done, unit) }
    }

    invariant every split in splits { precincts[..at].has(split.precinct) }
    invariant are_all_apart(splits)

    // A split's districts are those of its first unit, which has each just once.
    invariant every split in splits {
      split.lists_units_once() and split.districts == areas_at(districts_of, split.units[0])
    }

    splits.append(split_precinct(precinct, @precincts[precinct], districts_of))
  }

  splits
}

fn split_precinct(precinct: Text, units: Set<Text>, districts_of: AreasByUnit) -> List<Split> {
  proved require has_one_order(districts_of)
  claim every split in result { split.lists_units_once() }
  claim are_all_apart(result)
  claim every split in result {
    split.precinct == precinct and every unit in split.units {
      units.has(unit) and split.districts == areas_at(districts_of, unit)
    }
  }

  claim every unit in units { has_split_for(result, precinct, unit) }

  sorted = units.keys().sorted()
  prove every unit: Text { sorted.has(unit) == units.has(unit) }
  proof permutation_distinct(sorted, units.keys(), unit => unit)
  prove sorted.all_distinct(unit => unit)
  groups = group_by_districts(sorted, districts_of).entry_list()

  splits = List.filled_by(groups.size, at => {
    Split { precinct, number: at + 1, districts: groups[at].key, units: groups[at].value }
  })

  prove every at, group in groups {
    splits[at].precinct == precinct
      and splits[at].units == group.value
      and splits[at].districts == group.key
      and splits[at].number == at + 1
  }

  prove every group in groups { group.value.all_distinct(unit => unit) }
  prove every group in groups { not group.value.is_empty() }
  prove every at, split in splits { split.units == groups[at].value and split.lists_units_once() }
  prove every split in splits { split.districts == areas_at(districts_of, split.units[0]) }
  prove splits.all_distinct(split => split.districts)

  splits
}

fn group_by_districts(units: [Text], districts_of: AreasByUnit) -> Map<List<Text>, List<Text>> {
  proved require units.all_distinct(unit => unit)
  claim every _, group in result { group.all_distinct(unit => unit) }

  units.group_by(unit => areas_at(districts_of, unit))
}

internal type AreasByUnit = Map<Text, List<Text>>

internal fn areas_at(index: AreasByUnit, unit: Text) -> List<Text> {
  index.get(unit) else List<Text>()
}

// Units in the same areas have equal lists, so it's enough to compare those.
internal spec fn has_one_order(index: AreasByUnit) -> Bool {
  every unit: Text {
    every other: Text {
      areas_at(index, unit) == areas_at(index, other) or any id: Text {
        areas_at(index, unit).has(id) != areas_at(index, other).has(id)
      }
    }
  }
}

// The index has the units that are in any area, each with just its own areas, once each.
internal spec fn lists_areas(index: AreasByUnit, areas: Areas) -> Bool {
  (every _, ids in index { not ids.is_empty() }) and every unit: Text {
    areas_at(index, unit).all_distinct(id => id)
      and every id: Text { areas_at(index, unit).has(id) == lies_in(unit, areas, id) }
  }
}

// Lists the areas that each unit is in.
internal fn areas_by_unit(areas: Areas) -> AreasByUnit {
  claim has_one_order(result)
  claim lists_areas(result, areas)

  ids = ids_in_order(areas)
  var found = AreasByUnit()
  for at, id in ids {
    invariant every unit: Text {
      areas_at(found, unit) == ids[..at].filter(other => lies_in(unit, areas, other))
    }

    invariant every _, listed in found { not listed.is_empty() }

    add_area(edit found, id, areas[id])
  }

  prove every unit: Text {
    every other: Text {
      if every id: Text {
        areas_at(found, unit).has(id) == areas_at(found, other).has(id)
      } {
        areas_at(found, unit) == areas_at(found, other)
      }
    }
  } by {
    filter_same(ids, id => lies_in(unit, areas, id), id => lies_in(other, areas, id))
  }

  found
}

fn add_area(edit index: AreasByUnit, id: Text, units: Set<Text>) {
  claim if every _, ids in old index { not ids.is_empty() } {
    every _, ids in index { not ids.is_empty() }
  }

  claim every unit: Text {
    areas_at(index, unit)
      == if units.has(unit) { areas_at(old index, unit) + [id] } else { areas_at(old index, unit) }
  }

  for unit in units { index.get_or_insert(unit, []).push(id) }
}

// Sorts as people count, with P2 before P10. The id itself settles a tie, as of P02 and P2.
internal fn ids_in_order(areas: Areas) -> List<Text> {
  claim every id: Text { result.has(id) == areas.has(id) }
  claim result.all_distinct(id => id)

  areas.keys().sorted_by(id => (counting_key(id), id[..]))
}

// Cuts an id into runs of digits and of other bytes. A number is led by how many digits it has, so
// that one of any length compares by its value.
fn counting_key(id: Str) -> List<(Int, List<u8>)> {
  id.bytes.chunks_by(byte => byte.is_digit()).map(run => {
    if not run[0].is_digit() { return (Int.max_value(), copy run) }
    digits = run[run.skip(0, "0")..]
    (digits.size, copy digits)
  })
}
