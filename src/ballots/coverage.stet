// Finds gaps and overlaps among the precincts, and among districts that should divide an area.
pub module

part coverage_lemmas

import ./geography {
  Areas, AreasByUnit, Geography, Split, areas_at, areas_by_unit, lies_in, lists_areas,
}
import ./problems { Problem }
import ./split_index { SplitIndex }

// Districts that should cover an area exactly once, as wards do a city. The area is another
// district, or else the whole map.
pub data Division { area: Text? = none, districts: Set<Text> }

pub spec fn overlap_nowhere(areas: Areas) -> Bool {
  every id, units in areas {
    every unit in units {
      every other: Text { other == id or not lies_in(unit, areas, other) }
    }
  }
}

pub spec fn covers(areas: Areas, units: Set<Text>) -> Bool {
  every unit in units {
    any id: Text { lies_in(unit, areas, id) }
  }
}

// No unit is in two precincts, and every unit of a district is in one.
pub spec fn precincts_tile(map: Geography) -> Bool {
  overlap_nowhere(map.precincts)
    and every _, units in map.districts { covers(map.precincts, units) }
}

internal fn precinct_problems(map: Geography) -> List<Problem> {
  claim result.is_empty() == precincts_tile(map)

  precincts_of = areas_by_unit(map.precincts)
  shared = precincts_of.filter((_, precincts) => precincts.size > 1)
  proof shared_units_are_overlaps(map.precincts, precincts_of, shared)
  missing = units_without_precinct(map.districts, precincts_of)
  strays = areas_by_unit(missing)
  proof stray_units_are_gaps(map, precincts_of, missing, strays)

  units_by_areas(shared).map((precincts, units) => Problem.precincts_overlap(precincts, units))
    + units_by_areas(strays).map((districts, units) => Problem.no_precinct(districts, units))
}

fn units_without_precinct(districts: Areas, precincts_of: AreasByUnit) -> Areas {
  claim every id: Text {
    every unit: Text {
      lies_in(unit, result, id)
        == (lies_in(unit, districts, id) and areas_at(precincts_of, unit).is_empty())
    }
  }

  var strays = Areas()
  for id, units in districts {
    strays[id] = units.filter(unit => areas_at(precincts_of, unit).is_empty())
  }

  strays
}

// Gathers the units that are in the same areas, so that they make one problem and not thousands.
fn units_by_areas(areas_of: AreasByUnit) -> Map<List<Text>, List<Text>> {
  claim result.is_empty() == areas_of.is_empty()

  areas_of.keys().sorted().group_by(unit => areas_of[unit])
}

// A split inside the area is in one of the districts, and a split outside it is in none.
pub spec fn Division.fits(self, split: Split) -> Bool {
  is_inside = if @area is some(area) { split.districts.has(area) } else { true }
  split.districts.count(id => @districts.has(id)) == if is_inside { 1 } else { 0 }
}

// All the units of a split are in the same districts, so it's enough to check each split.
internal fn Division.problems(self, id: Text, index: SplitIndex) -> List<Problem> {
  claim result.is_empty() == every split in index.splits { @fits(split) }

  area = @area else return index.splits.filter_map(split => @problem_in(id, split))
  concerned = index.within(Set.of([area]).union(@districts))
  positions = concerned.keys().sorted()
  prove every at, split in index.splits { concerned.has(at) or @fits(split) }
  prove every at: Int { positions.has(at) == concerned.has(at) }
  positions.filter_map(at => @problem_in(id, index.splits[at]))
}

fn Division.problem_in(self, id: Text, split: Split) -> Problem? {
  claim (result is none) == @fits(split)

  holders = split.districts.filter(district => @districts.has(district))
  if @area is some(area) and not split.districts.has(area) {
    return if holders.is_empty() { none } else { :outside_area(id, holders, area, split.place()) }
  }

  match holders.size {
    0 => :gap(id, split.place())
    1 => none
    else => :overlap(id, holders, split.place())
  }
}
