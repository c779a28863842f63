# Reviews

## 2027-01-06, at 57d391f
**No bug found.**

### What was tried
- 2,100 random elections and primaries, in chains of three runs with `--previous`, against a separately written model. Ballots, rotation, shared styles, kept numbers and `--precinct` all agreed, with ids that had commas, quotes and line breaks. Each was refused once a gap or an overlap was put in.
- Odd files: byte-order marks, CRLF and CR, other encodings, a file given twice or swapped, both map files cut at every byte, repeated, null and unknown JSON fields, and a previous plan that was empty, cut short, partial or piped in. Also odd options, a full disk, and names with prefixes, suffixes and other alphabets.
- A caller of the library: `style_for` on a whole primary and on a part, with wrong and missing groups, a part of a part, and an empty precinct.
- Size: a primary with 4,000 precincts, seven groups and a contest of 135 names took 7 to 10 seconds, and 3.4 GB. One with 9,000 precincts and 27,000 contests took 5 seconds, or 13 with `"count": "all"`.

### For the owner to decide
None of these breaks a stated rule, but each could hurt a user, and each run exits with 0 and no warning. The edits are to the files in example/.

Gaps that README.md or NOTES.md names, worst first:
1. **A lost row takes a contest from its voters,** if its district is in no division. Cut the last line, `school,203`, off districts.csv, or change it to `county,203`, and unit 203 loses the bond. Without `county,302`, unit 302 has no ballot at all.
2. **A party's contest goes to everyone if its `parties` is forgotten.** Take that field off `sheriff-d` in primary.json, and REP and unaffiliated voters get it too.
3. **An old or forgotten `--previous` gives one number to two ballots.** Correct Ann Lee to Ann Lea and then to Anne Lee, passing the first run's JSON both times, and both of P1's new ballots are style 6. With no `--previous`, the corrected ballot is style 1, as the old one was.
4. **A split's id can pass to other voters, even with `--previous`.** Remove `school,202`, and P2.2, which was unit 202, is now unit 203, with another style. That matters if a poll book is loaded by split.
5. **A Turkish alphabet in lower case is accepted, and sorts wrongly.** It puts ipek before Işık.
6. **`--precinct P1 --precinct P4` prints only P4.**
7. **The CSV isn't safe in a spreadsheet.** A precinct `=1+1` is written as it is. And precinct 7's first and tenth splits are `7.1` and `7.10`, which are one number there.

Gaps that neither named:

8. **A misspelled precinct becomes a precinct of its own,** unless a rotation by precinct catches it. Remove the county's rotation, and change `P3,302` to `p3,302`. Then `--precinct P3` lists only unit 301. A misspelled district is refused, but there's no such check for precincts.
9. **Ditto marks in an ignored column swallow a row.** Give districts.csv a `note` column, and end it with the rows `school,202,"` and `school,203,"`. That's valid CSV for one row with a two-line note, so unit 203 loses the bond.
10. **A candidate can be listed twice with different apostrophes.** `Eve O'Neil` and `Eve O’Neil` are both printed in a contest whose names are as listed. The same goes for two kinds of hyphen, or a Cyrillic А for a Latin one.
11. **An office whose `candidates` is forgotten passes for a ballot question.** Sheriff is then printed with no names.

## 2027-01-06, second review, at 8c9df67
**One small bug, in the library.** None was found in the command, or in any ballot or number.

### The bug
**`input.read_areas` refuses a good file if the column that it's asked for has a capital letter.**
- Input: `input.read_areas("Ward,unit\nW1,101\n", "Ward")`. The same happens with a Census name, as in `read_areas("VTDST20,unit\n001,101\n", "VTDST20")`.
- Right answer: one area, W1, with unit 101. The function's comment asks only that the header name `unit` and `area_column`, which it does, letter for letter. NOTES.md adds that a header's case is ignored.
- What it did: it failed with `Malformed`, and the untrue message `the header has no column named Ward`. Asking for `"ward"` reads the same text. The command isn't affected.

### What was tried
This review looked where the first didn't.
- README.md's instructions: the release command in a new clone, and src/ballots/ copied into a new project, where the demo runs and the claims prove without proofs/.
- Library callers: the readers with other column names, and `for_precinct` on each of 4,500 precincts, whose CSV rows together were just the whole run's.
- `--previous` with plans of 1.1 to 1.4 GB, which read back, even with escapes, CRLF and a byte-order mark. Also plans that were edited by hand, with numbers near 2^53 and 2^63.
- Every Unicode character, in names through the JSON and `--previous`, and in ids through the CSV. Precinct ids that look like options or split ids.
- About 35 wrong shapes of rules and divisions, keys repeated by way of an escape, rows of totals or blanks, and Greek, Czech, Hawaiian and Yoruba letters.
- Lopsided and mistaken maps of up to 360,000 units: one precinct with 100,000 splits, 9,000 jurisdictions, 20 parties, swapped columns and no unit matching. Each took under 4 seconds, but for gap 16.
- Output to a slow pipe that doesn't block, a closed or read-only descriptor and a file with a size limit, and signals during a run. Lost output never exited with 0.

### For the owner to decide
These add to the first review's gaps, and none breaks a stated rule. Unless it says otherwise, each is an edit to the files in example/, and exits with 0 and no warning.

12. **A wrong `sort_name` gives another candidate the top place, and no output shows sort names.** Replace the name Bo Diaz with Zoe Young, leaving `"Diaz, Bo"`, and Young is first in P3, where the order should be A to Z. A forgotten comma does it too: `"Leeds, Al"` comes before `"Lee Zoe"`.
13. **A contest that's pasted twice under two ids is voted on twice.** Copy `sheriff` as `sheriff2`, and every ballot has two Sheriff contests with the same names. Ids that differ only in case pass too.
14. **A change that nobody can see retires style numbers.** Put a space after `Ann Lee`, and with `--previous`, styles 1 to 5 become 6 to 10. So does typing the é of José as two characters in place of one. Ballots that were already printed then have retired numbers, though they read the same.
15. **A unit that's lost from both map files isn't a gap.** Remove every row for unit 102, as a filter on one source table would, and its voters are in no split and no CSV row. There's no list of units to check against.
16. **Divisions that all lack their `area` are refused at great length.** Take it off the 72 cities of test/large.py, and the messages run to 707,000 lines and 110 MB, none of which mentions `area`. With 1,000 such divisions and 360,000 units, they took 65 seconds and 6.8 GB of output.
17. **Printing every precinct with the command repeats the whole run each time.** In test/large.py's primary, one precinct takes 2.2 seconds, so all 4,500 would take nearly three hours. A library caller wrote them all in 5 seconds.
