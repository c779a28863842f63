# Ballot styles

This program tells election staff which ballot each voter gets. You give it a map of precincts and districts, and a list of contests and candidates. It works out the distinct ballots, numbers them, and says who votes on each. It's a Stet library with a small command.

Four terms are used throughout:
- A **map unit** is a small piece of ground that no boundary crosses, such as a census block. Each precinct and each district is a set of map units.
- A **split** is the part of a precinct whose voters share all the same districts. P2.3 is the third split of precinct P2.
- A **style** is one distinct ballot, with its contests and candidates in order. Splits whose ballots match share a style.
- **Rotation** changes which candidate comes first from one place to the next, so that nobody always has the top of the ballot.

## A first run
From the top of this repository, build the command and run it on the example:

    stet release -o out/ballot-styles
    out/ballot-styles example/election.json example/precincts.csv example/districts.csv

It prints each style with its splits and its ballot. The sheriff's candidates rotate from precinct to precinct.

    5 styles for 6 splits

    Style 1
      Split P1.1 (2 units in city, county, ward-1)
      Sheriff [sheriff]: Ann Lee / Cy Park / Bo Diaz

    Style 2
      Split P2.1 (1 unit in city, county, ward-2)
      Sheriff [sheriff]: Cy Park / Bo Diaz / Ann Lee
      City Council, Ward 2 [council-2]: Eve Stone / Dev Rao

    Style 3
      Split P2.2 (1 unit in city, county, school, ward-2)
      Sheriff [sheriff]: Cy Park / Bo Diaz / Ann Lee
      City Council, Ward 2 [council-2]: Eve Stone / Dev Rao
      School Bond [bond]

    Style 4
      Split P2.3 (1 unit in county, school)
      Sheriff [sheriff]: Cy Park / Bo Diaz / Ann Lee
      School Bond [bond]

    Style 5
      Split P3.1 (2 units in county)
      Split P4.1 (1 unit in county)
      Sheriff [sheriff]: Bo Diaz / Ann Lee / Cy Park

Add `--format csv` to print each map unit's precinct, split and style, which you can join with a voter file. Add `--format json` to print the whole result, which is called a *plan*.

If the files have a gap, an overlap or another mistake, the command lists the problems, prints no styles and exits with 1. It exits with 2 for a wrong option, an unknown `--precinct` or a file that it can't read or parse, and with 3 if output was lost. Some mistakes can't be detected, so read [Limits](#limits) before you print ballots.

## The files
The two map files are CSV, with a row for each unit of each precinct or district. One has the columns `precinct,unit`, and the other has `district,unit`. Other columns are ignored. Precincts can't overlap, and they have to cover every district.

The election is a JSON file, like [example/election.json](example/election.json).

| Field | What it holds |
|-|-|
| `contests` | It lists the contests in ballot order. Each has an `id`, a `title`, a `jurisdiction`, the `districts` that vote on it, and its `candidates`, which a ballot question leaves out. A candidate has a `name`, and also a `sort_name` such as `"Lee, Ann"` if names are sorted. |
| `jurisdictions` | It gives each jurisdiction's rules, `names` and `rotation`, under its id. |
| `divisions` | This optional field names districts that should cover an area exactly once, as in `"wards": {"area": "city", "districts": ["ward-1", "ward-2"]}`. With no `area`, they divide the whole map. |
| `other_districts` | This optional list names the districts that have nothing on the ballot this time. |
| `parties` | This optional list makes the election a [primary](#primaries), unless it's empty. |

The election has to name every district on the map, so that a misspelled one is refused. It can do so in a contest, a division, a rotation by district or `other_districts`.

A jurisdiction first puts each contest's names in a starting order.

| `names` | The starting order |
|-|-|
| `"as_listed"`, the default | Names stay as the contest lists them. |
| `"alphabetical"` | Names go by `sort_name`, from A to Z. |
| `{"alphabet": "RWQOJMVAHBSGZXNTCIEKUPDYFL"}` | Names go by `sort_name`, in an alphabet that was drawn by lot. |

The part of a sort name before its first comma has to appear in the candidate's name, apart from case, spaces and punctuation. So Zoe Lee can be sorted as `Lee, Zoe`, but not as `Lee Zoe`.

The jurisdiction then rotates the names. The first place that takes a turn has the starting order, and at each later turn the top name moves to the bottom.

| `rotation` | Which places take a turn |
|-|-|
| left out | None does, so the names never move. |
| `{"by": "precinct", "order": ["P3", "P1", "P2"]}` | Each listed precinct does, if it votes on the contest. |
| `{"by": "district", "order": ["ward-2", "ward-1"]}` | Each listed district does, if someone there votes on it. |
| either, with `"count": "all"` | Each listed place does, whether it votes on the contest or not. |

## Keeping style numbers after a correction
Styles are numbered from 1, in order of precinct and then split. Once the numbers are in use, save each run's JSON and pass it to the next run:

    out/ballot-styles example/election.json example/precincts.csv example/districts.csv --format json > first.json
    out/ballot-styles example/election.json example/precincts.csv example/districts.csv --format json --previous first.json > second.json

A ballot keeps its number if it looks the same, so extra spaces, hidden characters and how an accent was typed don't count. A new or changed ballot gets a number that was never used. Write to a new file each time, since the shell empties the output file before the command starts.

## Printing one precinct
`--precinct ID` prints just that precinct's splits and the styles that they use, in any format. The numbers and ballots are those of the whole run. This command prints [example/precinct-styles.txt](example/precinct-styles.txt):

    out/ballot-styles example/election.json example/precincts.csv example/districts.csv --precinct P4

`--previous` refuses one precinct's JSON, since the other precincts' ballots would lose their numbers. So after each correction, also save the JSON of a run without `--precinct`.

## Primaries
Give the election its `parties`, such as `["DEM", "REP"]`, and give each party's contest the `parties` whose voters vote on it. A contest without that field is nonpartisan. This command prints [example/primary-styles.txt](example/primary-styles.txt):

    out/ballot-styles example/primary.json example/precincts.csv example/districts.csv

The voters of a split fall into *groups*: one for each party, and then `unaffiliated`, who get only the nonpartisan contests. Groups whose ballots match share a style. A split is listed under each style that it uses, with the groups that get that style. The CSV has a `party` column and a row for each unit and group, so join it with a voter file by both.

## Limits
The program can't tell that the files are true. With each mistake below, the run can succeed with no warning.

**Proofread the map for these:**
- Districts are only checked against each other if you list them in `divisions`, or in a rotation where someone votes on its contests. In any other district, a row that's missing, or given to another real district, gives its voters the wrong contests.
- A unit that's lost from both map files isn't a gap. Its voters are in no split.
- A misspelled precinct becomes a precinct of its own, unless a rotation by precinct catches it.
- A line break is allowed in the header, for a spreadsheet's wrapped headings, so **a stray quote in the header can hide the first rows.** It's allowed in an id too. Any other cell with a line break is refused, since two ditto marks (`"`) would hide the rows between them.

**Proofread the election for these:**
- An office whose `candidates` is forgotten passes for a ballot question.
- A party's contest whose `parties` is forgotten goes to every group, so read the ballots of `unaffiliated`.
- A contest that's pasted under two ids is voted on twice.
- Names that differ only in the kind of apostrophe or hyphen, or in a look-alike letter such as a Cyrillic А, are both printed.
- A wrong sort name can pass, and no output shows sort names. Only the first part is checked, so `Lee, Ann` passes for Zoe Lee, and for Kathleen Young. A name with a letter outside ASCII isn't checked at all, so that Núñez can be sorted as Nunez. Nor is one with a hidden character such as a zero-width space.
- Turkish alphabets aren't supported. One in lower case is accepted, but it sorts a capital I as i and not as ı.

**Take care with the results:**
- The command keeps no record of its own. If `--previous` is left out, or isn't the latest run, one number can go to two ballots.
- A split's id can pass to other voters between runs, even with `--previous`. That matters if a poll book is loaded by split.
- A spreadsheet may take the CSV's ids for formulas or numbers. It may work out a precinct named `=1+1`, or read splits 7.1 and 7.10 as one.

**Some input is refused, or is slow:**
- An alphabet can't have ß, or both I and İ. A name that's all in ASCII can't be respelled, so St. John can't be sorted as Saint John.
- Divisions that wrongly lack their `area` are refused at great length, in messages that don't mention `area`.
- Each use of `--precinct` takes as long as a whole run. To print every precinct, call `Plan.for_precinct` in the library.
- A county of 90,000 units takes one to three seconds. A state of 520,000 has taken up to 14 seconds and 2.7 GB, or about 20 seconds and 5 GB as a primary. With `"count": "all"` and a contest for each precinct, 5,000 precincts took under a second, but 20,000 took 18 seconds.

[NOTES.md](NOTES.md) has the finer rules.

## The library
Copy src/ballots/ into your project, and add the line `folder src/ballots restricted` to your package.stet. The library uses no files, clock or network. [example/demo.stet](example/demo.stet) is a whole program that builds an election and looks up a voter's ballot.

| Call | What it does |
|-|-|
| `plan.generate(election, map, previous)` | It returns a `Plan` of styles and their splits, or fails with `Refused { problems }`. `previous` is optional. |
| `Plan.style_for(unit, group)` | It finds a voter's style. In a primary, it fails with `UnknownGroup` unless `group` is a party or `"unaffiliated"`. Otherwise `group` is optional, and is ignored. |
| `Plan.for_precinct(id)` | It returns one precinct's part, as a `Plan` whose `precinct` is set, or fails with `UnknownPrecinct`. |
| `Numbering.of(plan)` | It makes a `previous` from an earlier plan, and refuses a precinct's part. |
| `Geography.splits()` | It derives the splits alone. A plan has each as a `Listing`, which adds the groups that it's for, as `parties`. |
| `input.read_areas`, `read_election`, `read_plan` | They parse the files' text. `read_areas` is told which column has the areas. |
| `report.as_text`, `as_csv`, `as_json` | They write a plan. If the map may be empty, also pass `election.is_primary()` to `as_csv`, for its header. |

## What's proved, and what's only tested
`stet prove` checks the proofs, which hold for every election and map that the library is given. They assume the claims of Stet's own libraries, and say nothing of a run that panics, runs out of memory or never ends. Most of the claims are in generate.stet, proved.stet, plan.stet and report.stet, in src/ballots/.

**These are proved:**
- Every map unit is listed exactly once, or in a primary once for each group, in a split that has its own precinct and districts. Two units share a split just when they share a precinct and all their districts.
- A voter gets each contest for their districts once, in the election's order, and gets no others. In a primary, they get only the nonpartisan contests and their own party's.
- Each contest's names are ordered and rotated by its own jurisdiction's rule, whatever the voter's party. No name is lost or repeated, and there's never a choice of who comes first.
- No two styles have the same number, or ballots that look the same. Every style has a contest and a split.
- No style is issued if the precincts or a division have a gap or an overlap, or if the map has a district that the election doesn't name.
- An election is also refused if it names something that doesn't exist, has a blank or repeated contest id, candidate or party, has a contest that nobody votes on, or can't be sorted or rotated without a guess. One that passes all the checks, which `is_sound` in generate.stet lists, always gets its styles, unless its style numbers would come near 2^63.
- Any whole plan can be the next run's previous one. A ballot that looks the same then keeps its number, and no number that was ever used passes to a different ballot, as long as each run is given the latest plan.
- A precinct's part has all of that precinct's voters and no others, with the numbers and ballots of the whole run. It's never accepted as a previous plan.
- The CSV has one row for each unit, or each unit and group, with its style's number. The JSON holds the whole plan. `style_for` answers as the plan lists the voter, and in a primary it never guesses their group.

**The proofs rely on three jobs that are only tested.** A slip in one could put names in the wrong order, let a repeated name through, wrongly keep or retire a number, or refuse a good election. The jobs are reading the letters of a sort name or an alphabet, telling whether a sort name matches its candidate's name, and telling which texts look blank or look the same.

**These are only tested too,** by `stet test --scripts`:
- The command and its options, the reading of all its files, the text report and the wording of problems are tested on examples, and in part on generated input. So are the CSV's choice of header and the spelling of a split's id.
- Generated elections and primaries are compared with a slow model. That tests the order in which styles are numbered and listed, and that neither the order of the map's rows nor listing more of its districts in `other_districts` changes the result.
- test/large.py runs the built command on a county of 90,000 units, and checks every voter's ballot.

The library's tests are beside its modules, and the command's are in src/command_tests/.
