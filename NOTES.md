# Notes

## Open questions about the spec
- **Does a precinct that doesn't vote on a contest use up a turn of its rotation?** By default it doesn't, since a contest in every second precinct could then always start with the same name. A jurisdiction whose law says otherwise can choose `"count": "all"`.
- **May a district reach past the precincts, or past the area that it helps to divide?** We report both, as we do gaps and overlaps. The first would leave voters with no ballot, and the second would give a city's contest to voters outside it. So a county has to trim statewide districts to its own map.
- **Who orders the contests?** The election does, in one list for all ballots. A jurisdiction's rules only order candidates.

## Rules that must always hold
1. Every voter is in exactly one split, with those of their precinct who share all the same districts.
2. A split gets each contest for its districts exactly once, and no others.
3. A contest's names are ordered and rotated by its own jurisdiction's rule, and no name is lost or repeated.
4. Splits share a style when their contests and candidate order both match, and only then.
5. No style is issued while there's a gap or an overlap among the precincts, or among districts that are meant to divide an area.
6. Style numbers don't depend on the order of the map's rows. Given the previous run, an unchanged ballot keeps its number, and no number passes to a different ballot.
