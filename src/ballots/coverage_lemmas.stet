// Shows that the units which `precinct_problems` picks out are just the overlaps and the gaps.
part of coverage

proof fn shared_units_are_overlaps(
  precincts: Areas,
  precincts_of: AreasByUnit,
  shared: AreasByUnit,
) {
  require lists_areas(precincts_of, precincts)
  require every unit: Text { shared.has(unit) == (areas_at(precincts_of, unit).size > 1) }
  claim shared.is_empty() == overlap_nowhere(precincts)

  if shared.keys().first() is some(unit) {
    ids = areas_at(precincts_of, unit)
    prove ids[0] != ids[1] and lies_in(unit, precincts, ids[0]) and lies_in(unit, precincts, ids[1])
  }
}

proof fn stray_units_are_gaps(
  map: Geography,
  precincts_of: AreasByUnit,
  missing: Areas,
  strays: AreasByUnit,
) {
  require lists_areas(precincts_of, map.precincts), lists_areas(strays, missing)
  require every id: Text {
    every unit: Text {
      lies_in(unit, missing, id)
        == (lies_in(unit, map.districts, id) and areas_at(precincts_of, unit).is_empty())
    }
  }

  claim strays.is_empty() == every _, units in map.districts { covers(map.precincts, units) }

  if strays.keys().first() is some(unit) {
    prove lies_in(unit, missing, areas_at(strays, unit)[0])
  } else {
    prove every id, units in map.districts {
      every unit in units {
        not lies_in(unit, missing, id)
          and not areas_at(precincts_of, unit).is_empty()
          and lies_in(unit, map.precincts, areas_at(precincts_of, unit)[0])
      }
    }
  }
}
