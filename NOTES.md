# Notes

## Rules that must always hold
1. Every voter is in exactly one split, with those of their precinct who share all the same districts. A primary's plan lists each split exactly once for each group: the election's parties, and then `unaffiliated`.
2. A split gets each contest for its districts exactly once, and no others. In a primary, each of its groups gets just those that are nonpartisan or its own party's, and never another party's.
3. A contest's names are ordered and rotated by its own jurisdiction's rule, and no name is lost or repeated. Party doesn't affect that order.
4. Splits, and the groups of a primary, share a style when their contests and candidate order both match, and only then. Every style has a contest and a split.
5. No style is issued while there's a gap or an overlap among the precincts, or among districts that are meant to divide an area.
6. No style is issued while the map has a district that the election doesn't name. Listing a district in `other_districts` changes no split, ballot or number.
7. An election with none of the mistakes that README.md and these notes list isn't refused.
8. Style numbers don't depend on the order of the map's rows. Given the previous run, a ballot that looks the same keeps its number, and no number passes to one that looks different. That holds whichever groups get the ballot, and whether or not either run is a primary.
9. The text, the CSV, the JSON and `style_for` all give a voter the same style. In a primary, `style_for` fails without one of the groups, and never guesses.
10. A precinct's part of a run lists every voter of that precinct, with the same style and ballot as in the whole run, and no other voter.
11. No row of a map file is lost inside an ignored column: below the header, a cell there can't hold a CR or an LF.

## Other rules that a user would notice
- **Texts look the same** if they differ only in extra spaces, hidden characters or how an accent was typed, and a text in which nothing shows is blank. No id in a map file, contest's id, title, name or party can be blank. No two can look the same among one column's ids, the contests' ids, one contest's names, or the parties and `unaffiliated`. Case doesn't tell names or parties apart there. What's accepted is printed as it was typed.
- **Ids** are trimmed in a map file, and are otherwise compared exactly, including case and leading zeros. Precincts and districts are sorted as people count, with P2 before P10.
- **A map file's** repeated rows are ignored, and so is the case of A to Z in its header and in the name of the column that `read_areas` is asked for. A row that repeats the header's names is refused.
- **JSON** can't have an unknown field, or repeat a district or a party in a list. `parties` can't be null, which might mean either everyone or nobody.
- **A district** can't reach past the precincts, or past the area that it helps to divide, so a county has to trim statewide districts to its own map. A rotation names its districts even if no contest uses it, but a precinct with the same id doesn't name one. Each of `other_districts` has to be on the map, and may be named elsewhere too.
- **An area with no units** can only be in a map that's built in code. Such a district still has to be named. Such a precinct isn't in the plan, so `for_precinct` doesn't know it.
- **Splits** are numbered in each precinct, as in P2.3, by the byte order of their first units. Every district breaks a precinct, even one with no contest.
- **A contest** is refused if it would be on no ballot, or if its `parties` is empty, or names `unaffiliated` or a party that the election doesn't list. A party needn't have a contest.
- **Sort names** are compared part by part, at their commas, in an alphabet that can't repeat a letter. Sorting ignores case (by Unicode's default rules, whatever the language), spaces, periods, plain hyphens, the apostrophes ' and ’, and commas at the end, but not hidden characters. The first part has to appear unbroken in the name, once both have lost what sorting ignores and the name has lost its commas, unless what's left of the name isn't ASCII. Only a contest's first unusable sort name is reported, for the first of these that applies: it's missing or has an empty part (as in `", Zed"`), it has a letter outside the alphabet (such as an accented one), or it doesn't match the name. Ties are refused too, and are looked for last.
- **A rotation's order** can't repeat a place, or name one that isn't on the map. Each split that votes on its contest has to be at exactly one place, even if the contest has no names to rotate.
- **Voters with no contests** get no style. They're listed under "No ballot", and their CSV rows have an empty style.
- **In a primary,** party order is the election's `parties` and then `unaffiliated`. A split's new styles are numbered in that order, and a listing's groups (`parties` in the JSON) and a unit's CSV rows in one listing follow it. The text's first line counts a split once, however often it's listed.
- **A ballot** is its contests' ids, titles and names, in order. A change of case or spelling, an added accent or a space that splits a word takes a new number, and so does a ballot that comes back after a run without it. A previous plan whose numbers contradict each other, or that has two ballots that look the same, is refused as damaged.
- **A precinct's part** keeps the whole run's split ids and order, and a mistake anywhere in the files stops it. Its JSON ends with a `precinct` field, and is refused as the previous plan even for a run with the same `--precinct`, or on a map with only that precinct.
- **Problems** come in two rounds. Those with the map, the divisions and the election's own lists, including all about parties, come first, and then those with laying out each contest. The first round has a line for each district that isn't named, in the usual order of districts.
- **The text report** gives each of a contest's names its own line if one has a slash, as a ticket's may. It and the messages show a control character as U+FFFD, while the CSV and the JSON have ids as they are.
- **An option that's repeated** is a wrong option if it's `--precinct` or `--previous`, even with the same value. Of several `--format`s, the last counts.
