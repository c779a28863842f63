// Finds the splits in some districts without visiting the rest, since most contests and divisions
// cover a small part of the map.
import ./geography { Split }

pub type SplitIndex { pub readonly splits: List<Split>, by_district: Map<Text, List<Int>> }
  claim indexes(@by_district, @splits)
  claim every split in @splits { split.districts.all_distinct(id => id) }

spec fn indexes(by_district: Map<Text, List<Int>>, splits: [Split]) -> Bool {
  every id: Text {
    every at: Int {
      (by_district.get(id) is some(found) and found.has(at))
        == (0 <= at < splits.size and splits[at].districts.has(id))
    }
  }
}

pub fn SplitIndex.new(take splits: List<Split>) -> SplitIndex {
  proved require every split in splits { split.districts.all_distinct(id => id) }
  claim result.splits == old splits

  var by_district = Map<Text, List<Int>>()
  for at, split in splits { add_split(edit by_district, at, split.districts) }

  SplitIndex { splits, by_district }
}

fn add_split(edit by_district: Map<Text, List<Int>>, at: Int, districts: [Text]) {
  claim every id: Text {
    every other: Int {
      (by_district.get(id) is some(found) and found.has(other))
        == (((old by_district).get(id) is some(had) and had.has(other))
          or (other == at and districts.has(id)))
    }
  }

  for id in districts { by_district.get_or_insert(id, []).push(at) }
}

// Returns the positions of the splits that are in any of these districts.
pub fn SplitIndex.within(self, districts: Set<Text>) -> Set<Int> {
  claim every at: Int {
    result.has(at) == (0 <= at < @splits.size and @splits[at].is_in_any(districts))
  }

  var found = Set<Int>()
  for id in districts {
    invariant every at in found { 0 <= at < @splits.size and @splits[at].is_in_any(districts) }
    invariant every done in districts {
      _rest.has(done) or every at, split in @splits {
        if split.districts.has(done) { found.has(at) }
      }
    }

    if @by_district.get(id) is some(positions) { found.extend(positions) }
  }

  found
}
