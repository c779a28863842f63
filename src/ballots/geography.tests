import ./helpers { areas }

fn splits_of(precincts: Str, districts: Str) -> List<Text> {
  Geography { precincts: areas(precincts), districts: areas(districts) }.splits()
    .map(split => "{split.id()} in {split.districts.join("+")}: {split.units.join(" ")}")
}

test "a precinct breaks only where a district's boundary crosses it" {
  expect splits_of("P1: a b; P2: c d e", "county: a b c d e; city: a b c")
    == ["P1.1 in city+county: a b", "P2.1 in city+county: c", "P2.2 in county: d e"]
}

test "units in the same districts are one split, even with others between them" {
  expect splits_of("P1: a b c", "east: a c; west: b") == ["P1.1 in east: a c", "P1.2 in west: b"]
}

test "units in no district are a split too" {
  expect splits_of("P1: a b", "city: b") == ["P1.1 in : a", "P1.2 in city: b"]
}

test "an empty map has no splits" { expect splits_of(each("", "P1:"), "") == [] }

test "the order of the input doesn't matter" {
  expect splits_of("P1: a b c; P2: d", "x: a b d; y: b c")
    == splits_of("P2: d; P1: c b a", "y: c b; x: d b a")
}

test "ids are sorted as people count" {
  expect ids_in_order(areas("P10:; Oak:; P2:; 100000000000000000000:; P02:; 9:; P2a:; P:"))
    == ["9", "100000000000000000000", "Oak", "P", "P02", "P2", "P2a", "P10"]
}
