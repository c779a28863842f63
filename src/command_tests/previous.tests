// Tests of --previous, which keeps style numbers from one run to the next.
import json
import server/scenarios { CommandResult, run_command, write_file }
import ../main { with_example, with_files }
import ./inputs {
  bond, by_precinct, dem_governor, election_json, example_election, example_styles, five_precincts,
  judge, refusal, rep_governor, rotated_election, sheriff, three_precincts, two_precincts,
}

test "after a correction, only the ballots that changed get new numbers" with scenarios {
  with_example(() => {
    write_file("first", run_command("e p d --format json").stdout)
    write_file("e", example_election.replace("Dev Rao", "Devi Rao"))
    report = run_command("e p d --previous first").stdout
    expect report.lines().filter(line => line.starts_with("Style")).join(", ")
      == "Style 1, Style 4, Style 5, Style 6, Style 7"
  })
}

test "once numbers are retired, the CSV still has the numbers of the report" with scenarios {
  with_example(() => {
    write_file("first", run_command("e p d --format json").stdout)
    write_file("e", example_election.replace("Dev Rao", "Devi Rao"))
    expect run_command("e p d --previous first --format csv").stdout == """
      unit,precinct,split,style
      101,P1,P1.1,1
      102,P1,P1.1,1
      203,P2,P2.3,4
      301,P3,P3.1,5
      302,P3,P3.1,5
      401,P4,P4.1,5
      201,P2,P2.1,6
      202,P2,P2.2,7

      """
  })
}

test "each run's JSON carries the numbers on, so a ballot that comes back gets a new one"
    with scenarios {
  with_example(() => {
    write_file("first", run_command("e p d --format json").stdout)
    write_file("changed", example_election.replace("Dev Rao", "Devi Rao"))
    write_file("second", run_command("changed p d --format json --previous first").stdout)
    third = json.parse(run_command("e p d --format json --previous second").stdout)
    expect third.at("styles").items().map(style => style.at("number").int()) == [1, 4, 5, 8, 9]
    expect third.at("next_number").int() == 10
  })
}

test "a space after a name retires no number" with scenarios {
  with_example(() => {
    write_file("first", run_command("e p d --format json").stdout)
    write_file("e", example_election.replace("Ann Lee", "Ann Lee "))
    expect run_command("e p d --previous first")
      == CommandResult { stdout: example_styles.replace("Ann Lee", "Ann Lee ") }
  })
}

test "a retyped ballot is printed as it's now typed, and keeps its number unless its case changes"
    with scenarios {
  (title, number) = each(("School  Bond", 2), ("School bond", 3))
  election = election_json([sheriff.replace("Bo", "Jos\u{e9}"), bond], by_precinct("P1 P2"))
  retyped_sheriff = sheriff
    .replace("Bo", "Jose\u{301}")
    .replace("Sheriff", "Sher\u{200b}iff")
    .replace("Ann Lee", "Ann  Lee ")
  corrected =
    election_json([retyped_sheriff, bond.replace("School Bond", title)], by_precinct("P1 P2"))
  with_files(election, two_precincts("school: 201 202"), () => {
    write_file("first", run_command("e p d --format json").stdout)
    write_file("e", corrected)
    expect run_command("e p d --previous first") == CommandResult {
      stdout: """
        2 styles for 2 splits

        Style 1
          Split P1.1 (2 units in county)
          Sher\u{200b}iff [sheriff]: Ann  Lee  / Jose\u{301} Diaz

        Style {number}
          Split P2.1 (2 units in county, school)
          Sher\u{200b}iff [sheriff]: Jose\u{301} Diaz / Ann  Lee\u{20}
          {title} [bond]

        """,
    }
  })
}

test "a plan that was saved before primaries keeps its numbers in one" with scenarios {
  election = election_json([dem_governor, judge, bond], parties: `["DEM"]`)
  with_files(election, two_precincts("school: 202"), () => {
    write_file(
      "first",
      `{"styles": [{"number": 1, "ballot": [{"id": "judge", "title": "Judge", "candidates": ["Flo Kim", "Gus Orr"]}], "splits": [{"precinct": "P1", "number": 1, "districts": ["county"], "units": ["101", "102"]}, {"precinct": "P2", "number": 1, "districts": ["county"], "units": ["201"]}]}, {"number": 2, "ballot": [{"id": "judge", "title": "Judge", "candidates": ["Flo Kim", "Gus Orr"]}, {"id": "bond", "title": "School Bond", "candidates": []}], "splits": [{"precinct": "P2", "number": 2, "districts": ["county", "school"], "units": ["202"]}]}], "without_ballot": [], "next_number": 3}`,
    )
    expect run_command("e p d --previous first") == CommandResult {
      stdout: """
        4 styles for 3 splits

        Style 1
          Split P1.1 (2 units in county) for unaffiliated
          Split P2.1 (1 unit in county) for unaffiliated
          Judge [judge]: Flo Kim / Gus Orr

        Style 2
          Split P2.2 (1 unit in county, school) for unaffiliated
          Judge [judge]: Flo Kim / Gus Orr
          School Bond [bond]

        Style 3
          Split P1.1 (2 units in county) for DEM
          Split P2.1 (1 unit in county) for DEM
          Governor [gov-d]: Ann Lee / Bo Diaz
          Judge [judge]: Flo Kim / Gus Orr

        Style 4
          Split P2.2 (1 unit in county, school) for DEM
          Governor [gov-d]: Ann Lee / Bo Diaz
          Judge [judge]: Flo Kim / Gus Orr
          School Bond [bond]

        """,
    }
  })
}

test "a primary's unchanged ballots keep their numbers when the party order changes"
    with scenarios {
  election = election_json([dem_governor, rep_governor, bond], parties: `["DEM", "REP"]`)
  without_wu = rep_governor.replace(`, {"name": "Ed Wu"}`, "")
  corrected = election_json([dem_governor, without_wu, bond], parties: `["REP", "DEM"]`)
  with_files(election, two_precincts("school: 202"), () => {
    write_file("first", run_command("e p d --format json").stdout)
    write_file("e", corrected)
    expect run_command("e p d --format csv --previous first") == CommandResult {
      stdout: """
        unit,precinct,split,party,style
        101,P1,P1.1,DEM,1
        102,P1,P1.1,DEM,1
        201,P2,P2.1,DEM,1
        202,P2,P2.2,DEM,3
        202,P2,P2.2,unaffiliated,5
        101,P1,P1.1,REP,6
        102,P1,P1.1,REP,6
        201,P2,P2.1,REP,6
        202,P2,P2.2,REP,7
        101,P1,P1.1,unaffiliated,
        102,P1,P1.1,unaffiliated,
        201,P2,P2.1,unaffiliated,

        """,
    }
  })
}

test "after a correction, a precinct's styles are numbered as in the whole run" with scenarios {
  with_files(rotated_election, five_precincts, () => {
    write_file("first", run_command("e p d --format json").stdout)
    write_file("e", rotated_election.replace("Bond", "Levy"))
    expect run_command("e p d --previous first --precinct P2") == CommandResult {
      stdout: """
        3 styles for 3 splits in precinct P2

        Style 2
          Split P2.1 (1 unit in city, county)
          Sheriff [sheriff]: Bo Diaz / Cy Park / Ann Lee
          Mayor [mayor]: Eve Stone / Dev Rao

        Style 6
          Split P2.2 (1 unit in city, county, school)
          Sheriff [sheriff]: Bo Diaz / Cy Park / Ann Lee
          Mayor [mayor]: Eve Stone / Dev Rao
          School Levy [bond]

        Style 7
          Split P2.3 (1 unit in county, school)
          Sheriff [sheriff]: Bo Diaz / Cy Park / Ann Lee
          School Levy [bond]

        """,
    }
  })
}

test "a precinct's JSON names it, and can't be the previous run" with scenarios {
  options = each("", "--precinct P10", "--precinct P2", "--precinct p2")
  with_files(rotated_election, five_precincts, () => {
    expected = `{"styles":[{"number":1,"ballot":[{"id":"sheriff","title":"Sheriff","candidates":["Ann Lee","Bo Diaz","Cy Park"]}],"splits":[{"precinct":"P10","number":1,"districts":["county"],"units":["401"]}]}],"without_ballot":[],"next_number":6,"precinct":"P10"}`
    first = run_command("e p d --format json --precinct P10")
    expect first == CommandResult { stdout: "{json.pretty(expected)}\n" }
    write_file("first", first.stdout)
    expect run_command("e p d --previous first {options}") == refusal(
      "the previous plan has only precinct P10, so other ballots would lose their numbers: use the whole run's plan"
    )
  })
}

test "a saved part is refused, even if it has every style of the run" with scenarios {
  with_files(election_json([sheriff]), three_precincts, () => {
    write_file(
      "first",
      `{"styles": [{"number": 1, "ballot": [{"id": "sheriff", "title": "Sheriff", "candidates": ["Ann Lee", "Bo Diaz"]}], "splits": [{"precinct": "P1", "number": 1, "districts": ["county"], "units": ["101"]}]}], "without_ballot": [], "next_number": 2, "precinct": "P1"}`,
    )
    expect run_command("e p d --previous first") == refusal(
      "the previous plan has only precinct P1, so other ballots would lose their numbers: use the whole run's plan"
    )
  })
}

test "a saved plan with two ballots that look the same is damaged" with scenarios {
  with_files(election_json([sheriff]), three_precincts, () => {
    write_file(
      "first",
      `{"styles": [{"number": 1, "ballot": [{"id": "sheriff", "title": "Sheriff", "candidates": ["Ann Lee", "Bo Diaz"]}], "splits": [{"precinct": "P1", "number": 1, "districts": ["county"], "units": ["101"]}]}, {"number": 2, "ballot": [{"id": "sheriff", "title": "Sheriff", "candidates": ["Ann  Lee", "Bo Diaz"]}], "splits": [{"precinct": "P2", "number": 1, "districts": ["county"], "units": ["201"]}]}], "without_ballot": [], "next_number": 3}`,
    )
    expect run_command("e p d --previous first") == refusal(
      "the previous plan is damaged: its number 2 is out of range, or it or its ballot is repeated"
    )
  })
}

test "an empty previous file doesn't pass for a first run" with scenarios {
  with_example(() => {
    write_file("first", "")
    result = run_command("e p d --previous first")
    expect result.exit_code == 2 and result.stdout == ""
  })
}
