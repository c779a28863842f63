// Tests of what the command prints, in each format.
import json
import server/scenarios { CommandResult, run_command, start_command, write_file }
import ../main { with_example, with_files }
import ./inputs {
  election_json, elm_plan, example_districts, example_election, example_styles, map_files,
  three_precincts,
}

test "each format has the splits with no ballot too" with scenarios {
  election = `{"jurisdictions": {"city": {}}, "contests": [{"id": "m", "title": "Mayor", "jurisdiction": "city", "districts": ["city"], "candidates": [{"name": "B"}, {"name": "A"}]}]}`

  // The precinct's id needs quotes in CSV.
  map = map_files(`"Elm, North": 1 2`, "city: 2")
  with_files(election, map, () => {
    expect run_command("e p d").stdout == """
      1 style for 2 splits

      Style 1
        Split Elm, North.2 (1 unit in city)
        Mayor [m]: B / A

      No ballot
        Split Elm, North.1 (1 unit in no district)

      """
    expect run_command("e p d --format csv").stdout == """
      unit,precinct,split,style
      2,"Elm, North","Elm, North.2",1
      1,"Elm, North","Elm, North.1",

      """
    expect json.parse(run_command("e p d --format json").stdout).root().tree()
      == json.parse(elm_plan).root().tree()
  })
}

test "each name has its own line if one has a slash" with scenarios {
  governor = `{"id": "gov", "title": "Governor", "jurisdiction": "county", "districts": ["county"], "candidates": [{"name": "Lee / Diaz"}, {"name": "Stone"}]}`
  with_files(election_json([governor]), three_precincts, () => {
    expect run_command("e p d") == CommandResult {
      stdout: """
        1 style for 3 splits

        Style 1
          Split P1.1 (1 unit in county)
          Split P2.1 (1 unit in county)
          Split P3.1 (1 unit in county)
          Governor [gov]:
            Lee / Diaz
            Stone

        """,
    }
  })
}

test "a line break in a name can't add a line to the report" with scenarios {
  with_example(() => {
    write_file("e", example_election.replace("Ann Lee", `Ann\nLee`))
    expect run_command("e p d")
      == CommandResult { stdout: example_styles.replace("Ann Lee", "Ann\u{fffd}Lee") }
  })
}

test "a line break in an id can't add a line to the messages" with scenarios {
  with_example(() => {
    write_file("d", example_districts + "school,\"9\n9\"\n")
    expect run_command("e p d").stderr.lines()[0]
      == "ballot-styles: gap: no precinct has unit 9\u{fffd}9 (in school)"
  })
}

test "lost output is a failure" with scenarios {
  with_example(() => {
    process = start_command("e p d")
    process.close_output()
    expect process.wait_for_exit(1m) == 3
  })
}
