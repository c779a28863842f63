#!/usr/bin/env python3
"""Runs the built program, $PROGRAM, on a map the size of a very large county, and checks the ballot
of every unit. The map is a square grid, and an argument sets its side: 720 is about a large state."""
import csv
import gc
import json
import os
import subprocess
import sys
import time

gc.disable()  # Nothing here has cycles, and looking for them takes much of the time.

side = int(sys.argv[1]) if len(sys.argv) > 1 else 300
units = [(x, y) for x in range(side) for y in range(side)]

# Each layer tiles the map with districts of one width and height, which cut across the precincts.
layers = {"county": (side, side), "congress": (101, 97), "senate": (131, 73), "assembly": (67, 83),
          "school": (31, 37), "water": (53, 47), "city": (34, 38), "ward": (17, 19)}


def precinct_of(x, y):
    return f"P{x // 4}-{y // 5}"


def districts_of(x, y):
    return [f"{name}-{x // width}-{y // height}" for name, (width, height) in layers.items()]


def write_areas(path, column, rows):
    with open(path, "w") as file:
        file.write(f"{column},unit\n")
        file.writelines(f"{area},{x}-{y}\n" for area, x, y in rows)


def run(*options):
    start = time.monotonic()
    result = subprocess.run([os.environ["PROGRAM"], "election.json", "precincts.csv", "districts.csv", *options],
                            capture_output=True, text=True)
    print(f"{' '.join(options)}: {time.monotonic() - start:.1f} s")
    return result


precincts_in = {}
wards_in = {}
for x, y in units:
    *others, city, ward = districts_of(x, y)
    wards_in.setdefault(city, set()).add(ward)
    for district in [*others, city, ward]:
        precincts_in.setdefault(district, set()).add(precinct_of(x, y))

order = sorted(precincts_in["county-0-0"], reverse=True)
contests = [{"id": f"{district}/{seat}", "title": "Office", "jurisdiction": "county", "districts": [district],
             "candidates": [{"name": f"Candidate {n}"} for n in range(2 + (at + seat) % 7)]}
            for at, district in enumerate(precincts_in) for seat in range(15 if district == "county-0-0" else 1)]
divisions = {city: {"area": city, "districts": sorted(wards)} for city, wards in wards_in.items()}
divisions["congress"] = {"districts": [name for name in precincts_in if name.startswith("congress")]}
election = {"divisions": divisions, "contests": contests,
            "jurisdictions": {"county": {"rotation": {"by": "precinct", "order": order}}}}
with open("election.json", "w") as file:
    json.dump(election, file)
write_areas("precincts.csv", "precinct", ((precinct_of(x, y), x, y) for x, y in units))
write_areas("districts.csv", "district", ((name, x, y) for x, y in units for name in districts_of(x, y)))

first = run("--format", "json")
assert first.returncode == 0, first.stderr

# Retire every other number, so that a style's number isn't its position in the list.
plan = json.loads(first.stdout)
plan["next_number"] *= 2
for style in plan["styles"]:
    style["number"] *= 2
with open("first.json", "w") as file:
    json.dump(plan, file)
ballots = {style["number"]: [(contest["id"], contest["candidates"]) for contest in style["ballot"]]
           for style in plan["styles"]}
assert len({repr(ballot) for ballot in ballots.values()}) == len(ballots)
print(f"{len(units)} units, {len(order)} precincts, {len(contests)} contests, {len(ballots)} styles")

table = run("--format", "csv", "--previous", "first.json")
rows = list(csv.DictReader(table.stdout.splitlines()))
style_of = {row["unit"]: int(row["style"]) for row in rows}
assert len(rows) == len(style_of) == len(units)

turns = {district: {precinct: turn for turn, precinct in enumerate(sorted(precincts, reverse=True))}
         for district, precincts in precincts_in.items()}
contests_in = {}
for at, contest in enumerate(contests):
    contests_in.setdefault(contest["districts"][0], []).append(at)


def full_ballot(x, y):
    expected = []
    for at in sorted(at for district in districts_of(x, y) for at in contests_in[district]):
        names = [candidate["name"] for candidate in contests[at]["candidates"]]
        top = turns[contests[at]["districts"][0]][precinct_of(x, y)] % len(names)
        expected.append((contests[at]["id"], names[top:] + names[:top]))
    return expected


for x, y in units:
    assert ballots[style_of[f"{x}-{y}"]] == full_ballot(x, y), (x, y)

split_count = len({row["split"] for row in rows})
heading = "{:,} styles for {:,} splits\n"
assert run("--format", "text").stdout.startswith(heading.format(len(ballots), split_count))

# Run it again as a primary. DEM has every party contest, so its ballots keep their numbers, and LIB has none.
# The party contests' titles are typed again, which retires no number.
for at, contest in enumerate(contests):
    if at % 3:
        contest["parties"] = ["DEM", "REP"][:at % 3]
        contest["title"] = "Of\u200bfice "
with open("election.json", "w") as file:
    json.dump({**election, "parties": ["REP", "LIB", "DEM"]}, file)
groups = ["REP", "LIB", "DEM", "unaffiliated"]
groups_of = {contest["id"]: contest.get("parties", groups) for contest in contests}

primary = run("--format", "json", "--previous", "first.json")
with open("primary.json", "w") as file:
    file.write(primary.stdout)
ballots = {style["number"]: [(contest["id"], contest["candidates"]) for contest in style["ballot"]]
           for style in json.loads(primary.stdout)["styles"]}
assert len({repr(ballot) for ballot in ballots.values()}) == len(ballots)
print(f"{len(groups)} groups, {len(ballots)} styles")

rows = list(csv.DictReader(run("--format", "csv", "--previous", "primary.json").stdout.splitlines()))
group_style = {(row["unit"], row["party"]): int(row["style"]) for row in rows}
assert len(rows) == len(group_style) == len(units) * len(groups)
for x, y in units:
    full = full_ballot(x, y)
    assert group_style[f"{x}-{y}", "DEM"] == style_of[f"{x}-{y}"], (x, y)
    for group in groups:
        own = [contest for contest in full if group in groups_of[contest[0]]]
        assert ballots[group_style[f"{x}-{y}", group]] == own, (x, y, group)

assert run("--format", "text").stdout.startswith(heading.format(len(ballots), split_count))

# One precinct has just its rows of that run. Its id begins others, such as P4-30, and wards cut it in four.
own = run("--format", "csv", "--previous", "primary.json", "--precinct", "P4-3")
assert own.returncode == 0, own.stderr
assert list(csv.DictReader(own.stdout.splitlines())) == [row for row in rows if row["precinct"] == "P4-3"]

# One wrong row among them all stops the run.
with open("districts.csv", "a") as file:
    file.write("ward-1-0,0-0\n")
refused = run("--format", "text")
assert (refused.returncode, refused.stdout) == (1, ""), refused.returncode
assert refused.stderr == (
    "ballot-styles: overlap: districts ward-0-0, ward-1-0 of division city-0-0 share unit 0-0 of precinct P0-0\n"
    "ballot-styles: found 1 problem, so no styles were issued\n"), refused.stderr

# So does one misspelled row, in a district that's in no division.
write_areas("districts.csv", "district",
            ((name.capitalize() if (name, x, y) == ("school-0-0", 0, 0) else name, x, y)
             for x, y in units for name in districts_of(x, y)))
refused = run("--format", "text")
assert (refused.returncode, refused.stdout) == (1, ""), refused.returncode
assert refused.stderr == (
    "ballot-styles: district School-0-0 (1 unit) is on the map, but the election doesn't name it: "
    "correct its rows, or add it to other_districts\n"
    "ballot-styles: found 1 problem, so no styles were issued\n"), refused.stderr
