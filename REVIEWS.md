# Reviews

## 2027-01-06, at 57d391f
**No bug found.**

### What was tried
- 2,100 random elections and primaries, in chains of three runs with `--previous`, against a separately written model. Ballots, rotation, shared styles, kept numbers and `--precinct` all agreed, with ids that had commas, quotes and line breaks. Each was refused once a gap or an overlap was put in.
- Odd files: byte-order marks, CRLF and CR, other encodings, a file given twice or swapped, both map files cut at every byte, repeated, null and unknown JSON fields, and a previous plan that was empty, cut short, partial or piped in. Also odd options, a full disk, and names with prefixes, suffixes and other alphabets.
- A caller of the library: `style_for` on a whole primary and on a part, with wrong and missing groups, a part of a part, and an empty precinct.
- Size: a primary with 4,000 precincts, seven groups and a contest of 135 names took 7 to 10 seconds, and 3.4 GB. One with 9,000 precincts and 27,000 contests took 5 seconds, or 13 with `"count": "all"`.

### For the owner to decide
None of these breaks a stated rule, but each could hurt a user, and each run exits with 0 and no warning. The edits are to the files in example/.

Gaps that README.md or NOTES.md names, worst first:
1. **A lost row takes a contest from its voters,** if its district is in no division. Cut the last line, `school,203`, off districts.csv, or change it to `county,203`, and unit 203 loses the bond. Without `county,302`, unit 302 has no ballot at all.
2. **A party's contest goes to everyone if its `parties` is forgotten.** Take that field off `sheriff-d` in primary.json, and REP and unaffiliated voters get it too.
3. **An old or forgotten `--previous` gives one number to two ballots.** Correct Ann Lee to Ann Lea and then to Anne Lee, passing the first run's JSON both times, and both of P1's new ballots are style 6. With no `--previous`, the corrected ballot is style 1, as the old one was.
4. **A split's id can pass to other voters, even with `--previous`.** Remove `school,202`, and P2.2, which was unit 202, is now unit 203, with another style. That matters if a poll book is loaded by split.
5. **A Turkish alphabet in lower case is accepted, and sorts wrongly.** It puts ipek before Işık.
6. **`--precinct P1 --precinct P4` prints only P4.**
7. **The CSV isn't safe in a spreadsheet.** A precinct `=1+1` is written as it is. And precinct 7's first and tenth splits are `7.1` and `7.10`, which are one number there.

Gaps that neither named:

8. **A misspelled precinct becomes a precinct of its own,** unless a rotation by precinct catches it. Remove the county's rotation, and change `P3,302` to `p3,302`. Then `--precinct P3` lists only unit 301. A misspelled district is refused, but there's no such check for precincts.
9. **Ditto marks in an ignored column swallow a row.** Give districts.csv a `note` column, and end it with the rows `school,202,"` and `school,203,"`. That's valid CSV for one row with a two-line note, so unit 203 loses the bond.
10. **A candidate can be listed twice with different apostrophes.** `Eve O'Neil` and `Eve O’Neil` are both printed in a contest whose names are as listed. The same goes for two kinds of hyphen, or a Cyrillic А for a Latin one.
11. **An office whose `candidates` is forgotten passes for a ballot question.** Sheriff is then printed with no names.
