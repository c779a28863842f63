# Notes

## Open questions about the spec
- Should a line break in a map file's header be refused too? It's allowed, so if the header is `district,unit,"` and the next row is `school,203,"`, that row becomes a column's name, and is lost.

## Rules that must always hold
1. Every voter is in exactly one split, with those of their precinct who share all the same districts.
2. A split gets each contest for its districts exactly once, and no others. In a primary, each of its groups gets just those that are nonpartisan or its own party's, and never another party's.
3. A contest's names are ordered and rotated by its own jurisdiction's rule, and no name is lost or repeated. Party doesn't affect that order.
4. Splits, and the groups of a primary, share a style when their contests and candidate order both match, and only then.
5. No style is issued while there's a gap or an overlap among the precincts, or among districts that are meant to divide an area.
6. Style numbers don't depend on the order of the map's rows. Given the previous run, a ballot that looks the same keeps its number, and no number passes to one that looks different. That holds whichever groups get the ballot, and whether or not either run is a primary.
7. Every style has a contest and a split, and an election with none of the mistakes that README.md and these notes list isn't refused.
8. The text, the CSV, the JSON and `style_for` all give a voter the same style. In a primary, `style_for` fails without one of the groups, and never guesses.
9. No style is issued while the map has a district that the election doesn't name.
10. Listing a district in `other_districts` changes no split, ballot or number.
11. A primary's plan lists each split exactly once for each group: the election's parties, and then `unaffiliated`.
12. A precinct's part of a run lists every voter of that precinct, with the same style and ballot as in the whole run, and no other voter.
13. No row of a map file is lost inside an ignored column: below the header, a cell there can't hold a CR or an LF.

## Other rules that a user would notice
- Divisions are optional, so a district needn't be in one.
- A jurisdiction's rotation names its districts even if no contest uses it. A district with no units, which only a map that's built in code can have, has to be named too.
- A district can't reach past the precincts, or past the area that it helps to divide. So a county has to trim statewide districts to its own map.
- The election orders the contests, in one list for all ballots. A jurisdiction's rules only order candidates.
- By default, a precinct that doesn't vote on a contest uses no turn of its rotation. Otherwise a contest in every second precinct could always start with the same name.
- A split with no contests gets no style, and nor does a group that has none in a split. It's listed under "No ballot", and its CSV rows have an empty style.
- In a primary, a split is listed once under each style that it uses, with the groups that get it, in party order. The text's first line counts it once. A unit's CSV rows in one listing go in party order.
- An election whose `parties` is empty isn't a primary. Outside a primary, everyone in a split has one ballot, so `style_for` ignores any group that it's given.
- Every district breaks a precinct, even one with no contest. Split numbers, as in P2.3, follow the splits' first units by byte order, and `--previous` doesn't keep them.
- A ballot is its contests' ids, titles and names, in order, as a reader sees them. So a corrected spelling takes a new number, and so does a ballot that comes back after a run without it.
- A precinct's part is never taken as the previous plan, which would break rule 6. It's refused even for a run with the same `--precinct`, or on a map with only that precinct.
- If `--format` is given more than once, only the last counts.
- A precinct with no units, which only a map that's built in code can have, isn't in the plan, so `for_precinct` doesn't know it.
- Precincts and districts are sorted as people count, with P2 before P10. Ids are otherwise compared exactly, including case and leading zeros.
- CSV ids are trimmed, and can't be blank. Two in one column can't differ only in their spaces, hidden characters or how an accent was typed.
- A CSV header's case, other columns and repeated rows are ignored, but a row that repeats the header's names is refused.
- JSON can't have an unknown field, or repeat a district or a party in a list. `parties` can't be null, which might mean either everyone or nobody.
- A contest's `parties` can't be empty, or name `unaffiliated` or a party that the election doesn't list. Those ids match exactly. The election's parties can't be blank, or look the same as each other or as `unaffiliated`, which is judged as for names.
- A contest is refused if it would be on no ballot, repeats an id or a name, or has a blank id, title or name. That goes by what a reader sees, so extra spaces, hidden characters and how an accent was typed don't count, and nor does a name's case: two names in one contest that differ only in case are refused. What's accepted is printed as it was typed.
- Each split that votes on a rotating contest has to be at exactly one place in the order, even if the contest has no names to rotate. An order can't repeat a place, or name one that isn't on the map.
- Sort names are compared part by part, at their commas, ignoring case, spaces, periods, plain hyphens, the apostrophes ' and ’, and commas at the end. A missing sort name, an empty part (as in `", Zed"`), a tie or a letter that's outside the alphabet, such as an accented one, is refused. An alphabet can't repeat a letter.
- Only a contest's first unusable sort name is reported. It's reported as not matching the name only if it has no empty part and no letter outside the alphabet. Ties are looked for last.
- Sorting doesn't ignore hidden characters. So an ASCII control character inside a surname, unless it's a kind of space, keeps the sort name from matching.
- Problems come in two rounds. Those with the map, the divisions and the election's own lists, including all about parties, come first, and then those with laying out each contest. The first round has a line for each district that isn't named, in the usual order of districts.
- If a candidate's name has a slash, as a ticket's may, the text report gives each of that contest's names its own line.
- The text report and the messages show a control character as U+FFFD. CSV and JSON are for programs, so they have ids as they are, with no marks against a spreadsheet's formulas.
