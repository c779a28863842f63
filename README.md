# Ballot styles

Works out which ballot each voter gets. From precincts and districts, given as sets of map units, it derives the precinct splits, gives each its contests, orders and rotates the candidates, and numbers the distinct ballots. It's a Stet library, in src/ballots/, with a small command.

## The command

    stet release -o out/ballot-styles
    out/ballot-styles example/election.json example/precincts.csv example/districts.csv

That prints [example/styles.txt](example/styles.txt), which begins:

    5 styles for 6 splits

    Style 1
      Split P1.1 (2 units in city, county, ward-1)
      Sheriff [sheriff]: Ann Lee / Cy Park / Bo Diaz

`--format csv` prints each map unit's precinct, split and style, to join with a voter file. `--format json` prints everything.

It exits with 1 if the files have a gap, an overlap or another mistake, and then lists those and prints no styles. It exits with 2 for a wrong option, an unknown `--precinct` or a file that it can't read or parse, and with 3 if output was lost. Giving `--precinct` or `--previous` more than once is a wrong option, even with the same value.

### The files
The precincts are CSV with the columns `precinct,unit`, and the districts with `district,unit`. There's a row for each unit of each area. Precincts can't overlap, and have to cover every district.

Other columns are ignored, and may have commas and quotes. But below the header, **a line break in an ignored column is refused,** with exit 2, since two ditto marks (`"`) look like one cell that holds the rows between them. A line break in an id or in the header isn't refused, so a quote that's left open in the header can still hide the first rows.

The election is JSON, as in [example/election.json](example/election.json):

| Field | What it holds |
|-|-|
| `contests` | A list, in ballot order. Each has an `id`, a `title`, a `jurisdiction`, the `districts` that vote on it, and `candidates`, which a ballot question leaves out. A candidate has a `name`, and a `sort_name` such as `"Lee, Ann"` if names are sorted. In a primary, a contest may have `parties`. |
| `parties` | An optional list of ids, in order. If it has any, the election is a [primary](#primaries). |
| `jurisdictions` | Each jurisdiction's `names` and `rotation`, by its id. |
| `divisions` | Optional. Districts that should cover an area exactly once, as in `"wards": {"area": "city", "districts": ["ward-1", "ward-2"]}`. With no `area`, they divide the whole map. **Districts are only checked against each other if you list them here.** A rotation's districts are checked too, but only where someone votes on its contests. |
| `other_districts` | An optional list of districts with nothing on the ballot this time. It may also hold ones that are named elsewhere, so you can keep one list from election to election. Each has to be on the map. Listing a district changes no split, ballot or number, and it still breaks precincts. |

**The election has to name every district on the map,** so a misspelled one is refused. A district is named if a contest lists it, if a division has it as its area or as one of its districts, if it's in the order of a rotation by district, or if it's in `other_districts`. Ids match exactly, and a precinct with the same id doesn't count.

    district School (1 unit) is on the map, but the election doesn't name it: correct its rows, or add it to other_districts

**Two slips can't be known from the files:** a row that's missing from a district in no division, and one that's given to another real district. Unless that leaves a gap or an overlap in a division or a rotation, the run succeeds, and those voters get the wrong contests.

A jurisdiction first puts the names in a starting order:

| `names` | Order |
|-|-|
| `"as_listed"`, the default | As the contest lists them |
| `"alphabetical"` | By `sort_name`, A to Z |
| `{"alphabet": "RWQOJMVAHBSGZXNTCIEKUPDYFL"}` | By `sort_name`, in an alphabet that was drawn by lot |

Where names are sorted, **a sort name's first part has to appear, unbroken, in the candidate's name.** Both lose what sorting ignores (case, spaces, periods, plain hyphens and apostrophes), and the name loses its commas. So Zoe Lee can be sorted as `Lee, Zoe`, but not as `Lee Zoe`.

    contest sheriff can't sort Zoe Young, since its sort_name "Diaz, Bo" doesn't match the name

That check has limits:
- **A wrong sort name can still pass,** and no output shows sort names, so proofread them in the election's file. Only the first part is checked, and it may be anywhere in the name, so `Lee, Ann` passes for Zoe Lee, and for Kathleen Young.
- A name that still has a character outside ASCII isn't checked at all, so that Núñez can be sorted as Nunez. A hidden character, such as a zero-width space, counts too.
- Any other name can't be respelled: St. John can't be sorted as Saint John.

Case is dropped from sort names and alphabets by Unicode's default rules, whatever the language, so I counts as i, and ß as ss. **Turkish alphabets, and ones with ß, aren't supported.** An alphabet with ß, or with both I and İ, is refused for a repeated letter. A Turkish one in lower case is accepted, but sorts a capital I as i and not as ı.

Then it rotates the names. The first place in `order` has the starting order, and at each later one the top name moves to the bottom.

| `rotation` | Names advance |
|-|-|
| left out | Never |
| `{"by": "precinct", "order": ["P3", "P1", "P2"]}` | At each listed precinct that votes on the contest |
| `{"by": "district", "order": ["ward-2", "ward-1"]}` | At each listed district where someone votes on it |
| either, with `"count": "all"` | At each listed place, whether it votes on the contest or not |

### Primaries
Give the election its `parties`, such as `["DEM", "REP"]`, and give each party's contest the `parties` whose voters vote on it. A contest without that field is nonpartisan, and is for everyone in its districts. [example/primary.json](example/primary.json) is a primary on the same map:

    out/ballot-styles example/primary.json example/precincts.csv example/districts.csv

That prints [example/primary-styles.txt](example/primary-styles.txt), which has:

    Style 6
      Split P2.2 (1 unit in city, county, school, ward-2) for unaffiliated
      Split P2.3 (1 unit in county, school) for REP, unaffiliated
      School Bond [bond]

The groups are the parties and then `unaffiliated`, who get only the nonpartisan contests. That's *party order*. Each split has a ballot for each group that has a contest there, and groups whose ballots match share a style. A party needn't have any contest, and party doesn't affect rotation.

A split is listed under each style that it uses, and under "No ballot" if need be, with the groups that the listing is for. In the JSON, those are the split's `parties`. The CSV has the columns `unit,precinct,split,party,style`, with a row for each unit and group, so join it with a voter file by both.

A contest can only name parties that the election lists, spelled exactly, and has to name at least one if it has the field. No party's id can be blank, or look like another's or like `unaffiliated`, whatever its case.

**A party's contest whose `parties` was forgotten can't be told from a nonpartisan one.** The run succeeds, and every group gets that contest. So proofread the ballots of `unaffiliated`.

### Stable numbers
Styles are numbered from 1 by precinct, then split, then party order, however the rows are sorted. Once numbers are in use, keep the JSON, and pass it to the next run:

    out/ballot-styles example/election.json example/precincts.csv example/districts.csv --format json > first.json
    out/ballot-styles example/election.json example/precincts.csv example/districts.csv --format json --previous first.json > second.json

An unchanged ballot keeps its number, whichever groups now get it, and whether or not either run is a primary. A new or changed one gets a number that was never used.

A ballot is unchanged if its contests' ids, titles and names differ only in extra spaces, hidden characters or how an accent was typed. It's printed as it's now typed. A change of case, an added accent or a space that splits a word takes a new number. A previous plan with two ballots that look the same is refused as damaged.

The command keeps no record of its own, and trusts `--previous`. So always pass the latest run, since an older one would give its next numbers out again. And write to a new file, since the shell empties the output before the command starts.

### One precinct
`--precinct ID` prints only that precinct's part of the run, in any format, with `--previous`, and in a primary:

    out/ballot-styles example/election.json example/precincts.csv example/districts.csv --precinct P4

That prints [example/precinct-styles.txt](example/precinct-styles.txt):

    1 style for 1 split in precinct P4

    Style 5
      Split P4.1 (1 unit in county)
      Sheriff [sheriff]: Bo Diaz / Ann Lee / Cy Park

It has the precinct's splits, with a ballot or without, and the styles that they use. Numbers, split ids, ballots, groups and order are those of the whole run, so the numbers may have gaps. The id has to match exactly. The whole run is still worked out first, so a mistake anywhere in the files stops it as usual.

A precinct's JSON ends with a `precinct` field that names it. **`--previous` refuses such a file,** and exits with 1, since the other precincts' ballots would lose their numbers. So after each correction, save the JSON of a run without `--precinct`, even if you only reprint one precinct.

## The library
Copy src/ballots/ into your project, and add the line `folder src/ballots restricted` to your package.stet. It uses no files, clock or network. [example/demo.stet](example/demo.stet) is a whole program that builds an election and looks up a voter's ballot.

| Call | Job |
|-|-|
| `plan.generate(election, map, previous)` | Returns a `Plan` of styles and their splits, or fails with `Refused { problems }`. `previous` is optional |
| `Plan.style_for(unit, group)` | Finds a voter's style. In a primary, it fails with `UnknownGroup` unless `group` is a party or `"unaffiliated"`. Otherwise `group` is optional, and ignored |
| `Plan.for_precinct(id)` | Returns one precinct's part, as a `Plan` whose `precinct` is set, or fails with `UnknownPrecinct` |
| `Numbering.of(plan)` | Makes a `previous` from an earlier plan. It refuses a precinct's part |
| `Geography.splits()` | Derives the splits alone |
| `input.read_areas`, `read_election`, `read_plan` | Parse the files' text. `read_areas` is told which column has the areas, and ignores the case of A to Z in that name, as in the header |
| `report.as_text`, `as_csv`, `as_json` | Write a plan. If the map may be empty, pass `election.is_primary()` to `as_csv` too, for its header |

## What's proved, and what's tested
The proofs are about the library, and take the election and the map as it's given them. Reading the files, the text report and the command, with its options, are only tested. No proof can tell that the files are right: a misspelled precinct, for one, is taken for another precinct, unless a rotation by precinct catches it.

**Proved of every plan** that `generate` returns (see plan.stet, primary.stet and proved.stet):
- Every unit is listed exactly once, or in a primary once for each group. Its split has the unit's own precinct, and exactly its districts.
- Two units share a split if they share a precinct and all their districts, and only then. No split is empty.
- A split's ballot has each contest for its districts once, in the election's order, and no others. In a primary, a group gets only those that are nonpartisan or its own party's, so `unaffiliated` gets only the nonpartisan ones.
- In a primary, `style_for` fails unless it's given one of the election's groups. Outside a primary, each split is listed for everyone.
- A contest's names start in the order that its own jurisdiction's rule gives: as listed, from A to Z, or by the drawn alphabet. Sorted names never tie, and none is sorted by an empty part, as in `", Zed"`, or by a sort name that was found not to match it.
- The names are then rotated by that rule, whatever the voter's party, and none is lost or repeated. Each split that votes on a rotating contest has exactly one place in the rotation's order, so there's never a choice of who comes first.
- No two styles have the same number, or ballots that look the same. A style has at least one contest and one split, and its splits all have its ballot.
- No unit is in two precincts, and every unit of a district is in a precinct. The districts of each division that you list cover its area exactly once, and nothing outside it.
- The election names every district on the map. So if a map gets styles, and a misspelled row then brings in a new district id, that map is refused.
- A ballot that looks the same as one of the previous plan's has that one's number. Any other gets that plan's `next_number` or a higher one. `next_number` never goes down, and is above every number in use. So no number passes to a ballot that looks different, as long as each run is given the latest plan.
- The plan can be the next run's previous one: `Numbering.of` never refuses it.

**Proved of refusals** (see `is_sound` in plan.stet): `generate` returns a plan if all of these hold, and refuses otherwise. The one exception is a previous plan whose `next_number` is so near 2^63 that the numbers could run out.
- The precincts and the divisions have no gap or overlap, and the election names every district on the map.
- Each district, precinct and jurisdiction that the election names exists.
- A contest that has `parties` names at least one, and only ones that the election lists. No party looks blank, or like another or `unaffiliated`.
- No contest's id, title or candidate's name is blank. Nothing repeats among the contests' ids, a contest's names, an alphabet's letters or a rotation's places.
- Someone votes on each contest, and its names can be sorted if they have to be. If it rotates, each of its splits has exactly one place in the order.

Both lists rely on three jobs that are **only tested.** A slip in one could put names in the wrong order, let a repeated name through, wrongly keep or retire a number, or refuse a good election:
- Reading the letters from a sort name or a drawn alphabet: cutting the name at its commas, and dropping case, spaces and punctuation.
- Telling whether a sort name matches its candidate's name.
- Telling which ids, titles, names and parties look blank, or look the same.

**Proved of a precinct's part** (see plan.stet, numbering.stet and proved.stet):
- `for_precinct` returns all of that precinct's splits and no others, unchanged and in the same order. Each keeps its groups, style number and ballot, or still has no ballot. No style is left without a split.
- It fails if no split has exactly that precinct id, and only then.
- In a plan that `generate` returned, every precinct that has a unit has a part. The part lists each of the precinct's units exactly once, or in a primary once for each group, and no other unit.
- A part can't be the next run's previous plan: `Numbering.of` always refuses it.

**Proved of the CSV, the JSON and lookups,** for any plan (see report.stet and plan.stet):
- The CSV is a header and then one row for each unit that the plan lists, or for each unit and group, with its precinct, split and style number. Whether the header has a party column, and how a split's id is spelled, as in P2.3, are only tested.
- The JSON holds the whole plan, unchanged. That `--previous` reads it back is only tested.
- `style_for` returns a style that lists the unit for the voter's group, or for everyone. It returns none only if the plan lists that voter with no ballot. It fails if the plan doesn't list the voter, and only then.

The proofs assume the claims of Stet's own libraries, and say nothing of a run that panics, runs out of memory or never ends.

**Only tested:**
- Against a slow model, on generated elections with drawn alphabets and shuffled orders: the order of the map's rows changes nothing, nor does listing more districts in `other_districts`, new styles are numbered in precinct order, and the CSV leads each unit to its ballot after numbers have been retired.
- Against the same model, on generated primaries: new styles are numbered by precinct, split and party order, a split is listed once under each of its styles with its groups in party order, and the text's first line counts it once. Over saved runs, primaries or not, each unit and group gets the model's number, even if the election is typed again for each run.
- Against the same model, for a precinct's part: the text's first line counts just what's printed, and the CSV has the whole run's header.
- On generated elections: a refusal has a line for each district that isn't named, in the usual order.
- On generated names: the letters that are read from sort names and alphabets, which sort names match their names, which names and ids look the same, which retyped ballots keep their numbers, and that the text report shows where each name ends.
- On generated map files: ids that look the same, a second header, and other columns, including that no row is lost inside one. The first is checked as a file is read, so a map that you build in code has its ids compared exactly.
- On generated plans, with groups or without, gaps in their numbers and ids that need quotes: the text report agrees with the CSV, the JSON and `style_for`, and the JSON reads back.
- By examples: which problems a refusal lists and how they're worded, the order of precincts and districts, that styles are listed by number, how a precinct's splits are numbered, the rest of reading the files, including plans from before primaries, and the command.
- At size: test/large.py checks every ballot of a county with 90,000 units and 10,000 styles, for which a run takes one or two seconds. A state with 520,000 units and 57,000 styles took 8 to 14 seconds, and up to 2.7 GB. The script also runs the map as a primary with four groups, and checks one precinct's part of it. The primary gives the county 27,000 styles in about two seconds, and gave the state 155,000 in 14 to 20 seconds, with up to 5 GB. Each rotating contest walks its jurisdiction's whole order. So with a contest for each precinct and `"count": "all"`, 5,000 precincts took under a second, but 20,000 took 18 seconds.
