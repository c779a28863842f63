// Tests of --precinct, which prints one precinct's part of a run.
import server/scenarios { CommandResult, run_command, write_file }
import ../main { format_names, with_example, with_files }
import ./inputs {
  bond, by_precinct, election_json, example_districts, example_precincts, five_precincts, mayor,
  rotated_election, three_way_sheriff,
}

test "a precinct's styles have the whole run's numbers and rotation" with scenarios {
  with_files(rotated_election, five_precincts, () => {
    expect run_command("e p d --precinct P2") == CommandResult {
      stdout: """
        3 styles for 3 splits in precinct P2

        Style 2
          Split P2.1 (1 unit in city, county)
          Sheriff [sheriff]: Bo Diaz / Cy Park / Ann Lee
          Mayor [mayor]: Eve Stone / Dev Rao

        Style 3
          Split P2.2 (1 unit in city, county, school)
          Sheriff [sheriff]: Bo Diaz / Cy Park / Ann Lee
          Mayor [mayor]: Eve Stone / Dev Rao
          School Bond [bond]

        Style 4
          Split P2.3 (1 unit in county, school)
          Sheriff [sheriff]: Bo Diaz / Cy Park / Ann Lee
          School Bond [bond]

        """,
    }
  })
}

test "a shared style is printed without the other precinct's splits" with scenarios {
  with_files(rotated_election, five_precincts, () => {
    expect run_command("e p d --precinct P10") == CommandResult {
      stdout: """
        1 style for 1 split in precinct P10

        Style 1
          Split P10.1 (1 unit in county)
          Sheriff [sheriff]: Ann Lee / Bo Diaz / Cy Park

        """,
    }

    expect run_command("e p d --format csv --precinct P1") == CommandResult {
      stdout: """
        unit,precinct,split,style
        101,P1,P1.1,1
        102,P1,P1.1,1

        """,
    }
  })
}

test "a precinct with no contests isn't a failure" with scenarios {
  with_files(rotated_election, five_precincts, () => {
    expect run_command("e p d --precinct P11") == CommandResult {
      stdout: """
        0 styles for 1 split in precinct P11

        No ballot
          Split P11.1 (1 unit in no district)

        """,
    }
  })
}

test "a precinct's part of a primary has every group" with scenarios {
  dem_sheriff = three_way_sheriff.replace(`"candidates"`, `"parties": ["DEM"], "candidates"`)
  rep_mayor = mayor.replace(`"candidates"`, `"parties": ["REP"], "candidates"`)
  election = election_json(
    [dem_sheriff, rep_mayor, bond],
    by_precinct("P1 P2 P3 P10"),
    parties: `["DEM", "REP"]`,
  )
  with_files(election, five_precincts, () => {
    expect run_command("e p d --precinct P2") == CommandResult {
      stdout: """
        5 styles for 3 splits in precinct P2

        Style 2
          Split P2.1 (1 unit in city, county) for DEM
          Sheriff [sheriff]: Bo Diaz / Cy Park / Ann Lee

        Style 3
          Split P2.1 (1 unit in city, county) for REP
          Mayor [mayor]: Eve Stone / Dev Rao

        Style 4
          Split P2.2 (1 unit in city, county, school) for DEM
          Split P2.3 (1 unit in county, school) for DEM
          Sheriff [sheriff]: Bo Diaz / Cy Park / Ann Lee
          School Bond [bond]

        Style 5
          Split P2.2 (1 unit in city, county, school) for REP
          Mayor [mayor]: Eve Stone / Dev Rao
          School Bond [bond]

        Style 6
          Split P2.2 (1 unit in city, county, school) for unaffiliated
          Split P2.3 (1 unit in county, school) for REP, unaffiliated
          School Bond [bond]

        No ballot
          Split P2.1 (1 unit in city, county) for unaffiliated

        """,
    }

    expect run_command("e p d --format csv --precinct P10") == CommandResult {
      stdout: """
        unit,precinct,split,party,style
        401,P10,P10.1,DEM,1
        401,P10,P10.1,REP,
        401,P10,P10.1,unaffiliated,

        """,
    }
  })
}

test "an id that isn't exactly a precinct's is named, and nothing is printed" with scenarios {
  id = each("p2", "P", " P2", "P2.1", "")
  format = each(format_names)
  with_files(rotated_election, five_precincts, () => {
    expect run_command("e p d --format {format} --precinct '{id}'") == CommandResult {
      exit_code: 2,
      stderr: "ballot-styles: precinct \"{id}\" isn't on the map\n",
    }
  })
}

test "a run that fails does so in the same way for any precinct, known or not" with scenarios {
  (command, exit_code) = each(("e p gap", 1), ("e p missing", 2))
  id = each("P1", "p2")
  with_example(() => {
    write_file("gap", example_districts + "school,999\n")
    whole = run_command(command)
    expect whole.exit_code == exit_code
    expect run_command("{command} --precinct {id}") == whole
  })
}

test "a line break in a precinct's id can't add a line to the heading" with scenarios {
  with_example(() => {
    write_file("p", example_precincts + "\"P\n5\",501\n")
    expect run_command("e p d --precinct 'P\n5'").stdout.lines()[0]
      == "0 styles for 1 split in precinct P\u{fffd}5"
  })
}
