// A jurisdiction's rule for changing which candidate comes first.
pub module

import ./geography { Split }
import ./problems { Problem, Refused }
import ./split_index { SplitIndex }

// The first place in `order` prints the names as they start. At each later place that takes a turn,
// the top name moves to the bottom.
pub data Rotation { by: PlaceKind, order: List<Text>, count: Count = :voting }

pub type PlaceKind = precinct | district

// Which places take a turn: those where someone votes on the contest, or all of them.
pub type Count = voting | all

pub spec fn Rotation.is_at(self, split: Split, place: Text) -> Bool {
  match @by {
    :precinct => split.precinct == place
    :district => split.districts.has(place)
  }
}

// For a contest of `districts`, on a map that has `splits`.
pub spec fn Rotation.takes_turn(self, place: Text, districts: Set<Text>, splits: [Split]) -> Bool {
  @count is :all or any split in splits { split.is_in_any(districts) and @is_at(split, place) }
}

// The split is at one entry of the order, so nothing is left to choose.
pub spec fn Rotation.places_once(self, split: Split) -> Bool {
  any at, place in @order {
    @is_at(split, place)
      and every other_at, other in @order { other_at == at or not @is_at(split, other) }
  }
}

pub spec fn Rotation.places_voters_once(self, districts: Set<Text>, splits: [Split]) -> Bool {
  every split in splits {
    if split.is_in_any(districts) { @places_once(split) }
  }
}

// The split is at just one place in the order, and `steps` places before that one take a turn.
pub spec fn Rotation.gives(
  self,
  steps: Int,
  split: Split,
  districts: Set<Text>,
  splits: [Split],
) -> Bool {
  @places_once(split) and any at, place in @order {
    @is_at(split, place)
      and steps == @order[..at].count(earlier => @takes_turn(earlier, districts, splits))
  }
}

pub spec fn is_rotated(printed: [Text], names: [Text], steps: Int) -> Bool {
  printed.size == names.size
    and every at in 0..names.size { printed[at] == names[(at + steps).floor_mod(names.size)] }
}

internal fn rotated(names: [Text], steps: Size) -> List<Text> {
  claim is_rotated(result, names, steps)
  claim is_permutation(result, names)

  if names.is_empty() { return [] }
  first = steps % names.size
  names[first..] + names[..first]
}

// Returns how far the names move in each split that votes on a contest of `districts`, by the
// split's position. Fails unless each of those splits is at exactly one place in the order.
internal fn Rotation.steps_by_split(
  self,
  jurisdiction: Text,
  districts: Set<Text>,
  index: SplitIndex,
) -> Map<Int, Size> fails Refused {
  proved require @order.all_distinct(place => place)
  claim succeeds == @places_voters_once(districts, index.splits)
  claim if succeeds {
    every at, split in index.splits {
      if split.is_in_any(districts) {
        result.get(at) is some(steps) and @gives(steps, split, districts, index.splits)
      }
    }
  }

  turns = @turns(districts, index)
  voting = index.within(districts)
  var found = Map<Int, Size>(), problems = List<Problem>()
  for at in voting {
    invariant if problems.is_empty() {
      every done, split in index.splits {
        if split.is_in_any(districts) and not _rest.has(done) {
          found.get(done) is some(steps) and @gives(steps, split, districts, index.splits)
        }
      }
    }

    invariant problems.is_empty() or not @places_voters_once(districts, index.splits)

    split = index.splits[at]
    places = @places_of(split).filter(place => turns.has(place))
    if places is [place] {
      prove every other in @order {
        if @is_at(split, other) { places.has(other) }
      }

      prove @places_once(split)
      found[at] = turns[place]
    } else {
      prove places.all_distinct(place => place)
      prove every other: Text {
        places.has(other) == (@is_at(split, other) and @order.has(other))
      }

      prove places.is_empty()
        or (places[0] != places[1] and places.has(places[0]) and places.has(places[1]))
      prove not @places_once(split)
      problems.push(@misplaced(jurisdiction, split, places))
    }
  }

  if not problems.is_empty() { fail Refused { problems } }
  found
}

// Returns how far the names have moved at each place of the order that takes a turn.
fn Rotation.turns(self, districts: Set<Text>, index: SplitIndex) -> Map<Text, Size> {
  claim every place in @order {
    result.has(place) == @takes_turn(place, districts, index.splits)
  }

  claim every place, steps in result {
    any at, listed in @order {
      listed == place
        and steps == @order[..at].count(earlier => @takes_turn(earlier, districts, index.splits))
    }
  }

  voting = @voting_places(districts, index)
  var turns = Map<Text, Size>(), next = 0
  for done, place in @order {
    invariant next == @order[..done].count(earlier => @takes_turn(earlier, districts, index.splits))
    invariant every other: Text {
      turns.has(other)
        == (@order[..done].has(other) and @takes_turn(other, districts, index.splits))
    }

    if @count is :all or voting.has(place) {
      turns[place] = next
      next += 1
    }
  }

  turns
}

fn Rotation.voting_places(self, districts: Set<Text>, index: SplitIndex) -> Set<Text> {
  claim every place: Text {
    result.has(place)
      == any split in index.splits { split.is_in_any(districts) and @is_at(split, place) }
  }

  voting = index.within(districts)
  var places = Set<Text>()
  for at in voting {
    invariant every place in places {
      any split in index.splits { split.is_in_any(districts) and @is_at(split, place) }
    }

    invariant every done, split in index.splits {
      if split.is_in_any(districts) and not _rest.has(done) {
        every place: Text {
          if @is_at(split, place) { places.has(place) }
        }
      }
    }

    places.extend(@places_of(index.splits[at]))
  }

  places
}

fn Rotation.places_of(self, split: Split) -> List<Text> {
  claim every place: Text { result.has(place) == @is_at(split, place) }
  claim if split.districts.all_distinct(id => id) { result.all_distinct(place => place) }

  match @by {
    :precinct => [split.precinct]
    :district => split.districts
  }
}

// The problem with a split that's at none of the order's places, or at several.
fn Rotation.misplaced(self, jurisdiction: Text, split: Split, places: [Text]) -> Problem {
  match @by {
    :precinct => :precinct_not_in_order(jurisdiction, split.precinct)
    :district if places.is_empty() => :no_district_in_order(jurisdiction, split.place())
    :district => :districts_in_order_overlap(jurisdiction, places, split.place())
  }
}
