// Tests of elections that have parties.
import json
import server/scenarios { CommandResult, run_command, write_file }
import ../main { format_names, with_example, with_files }
import ./inputs {
  bond, by_precinct, dem_governor, election_json, example_election, judge, map_files, refusal,
  rep_governor, two_precincts,
}

const committee: Str = `{"id": "committee", "title": "Party Committee", "jurisdiction": "county", "districts": ["school"], "parties": ["DEM"], "candidates": [{"name": "Hal Fox"}]}`

const senate: Str = `{"id": "senate-r", "title": "State Senate", "jurisdiction": "county", "districts": ["school"], "parties": ["REP"], "candidates": [{"name": "Ida Roy"}]}`

test "each group of a primary gets its own contests, rotated as anyone's are" with scenarios {
  contests = [dem_governor, judge, rep_governor, bond]
  election = election_json(contests, by_precinct("P1 P2"), parties: `["REP", "DEM"]`)
  with_files(election, two_precincts("school: 202"), () => {
    expect run_command("e p d") == CommandResult {
      stdout: """
        9 styles for 3 splits

        Style 1
          Split P1.1 (2 units in county) for REP
          Judge [judge]: Flo Kim / Gus Orr
          Governor [gov-r]: Cy Park / Di Ross / Ed Wu

        Style 2
          Split P1.1 (2 units in county) for DEM
          Governor [gov-d]: Ann Lee / Bo Diaz
          Judge [judge]: Flo Kim / Gus Orr

        Style 3
          Split P1.1 (2 units in county) for unaffiliated
          Judge [judge]: Flo Kim / Gus Orr

        Style 4
          Split P2.1 (1 unit in county) for REP
          Judge [judge]: Gus Orr / Flo Kim
          Governor [gov-r]: Di Ross / Ed Wu / Cy Park

        Style 5
          Split P2.1 (1 unit in county) for DEM
          Governor [gov-d]: Bo Diaz / Ann Lee
          Judge [judge]: Gus Orr / Flo Kim

        Style 6
          Split P2.1 (1 unit in county) for unaffiliated
          Judge [judge]: Gus Orr / Flo Kim

        Style 7
          Split P2.2 (1 unit in county, school) for REP
          Judge [judge]: Gus Orr / Flo Kim
          Governor [gov-r]: Di Ross / Ed Wu / Cy Park
          School Bond [bond]

        Style 8
          Split P2.2 (1 unit in county, school) for DEM
          Governor [gov-d]: Bo Diaz / Ann Lee
          Judge [judge]: Gus Orr / Flo Kim
          School Bond [bond]

        Style 9
          Split P2.2 (1 unit in county, school) for unaffiliated
          Judge [judge]: Gus Orr / Flo Kim
          School Bond [bond]

        """,
    }
  })
}

test "a primary's CSV has a row for each unit and group, with a ballot or without" with scenarios {
  election = election_json([dem_governor, bond, rep_governor], parties: `["REP", "LIB", "DEM"]`)
  with_files(election, two_precincts("school: 202"), () => {
    expect run_command("e p d --format csv") == CommandResult {
      stdout: """
        unit,precinct,split,party,style
        101,P1,P1.1,REP,1
        102,P1,P1.1,REP,1
        201,P2,P2.1,REP,1
        101,P1,P1.1,DEM,2
        102,P1,P1.1,DEM,2
        201,P2,P2.1,DEM,2
        202,P2,P2.2,REP,3
        202,P2,P2.2,LIB,4
        202,P2,P2.2,unaffiliated,4
        202,P2,P2.2,DEM,5
        101,P1,P1.1,LIB,
        101,P1,P1.1,unaffiliated,
        102,P1,P1.1,LIB,
        102,P1,P1.1,unaffiliated,
        201,P2,P2.1,LIB,
        201,P2,P2.1,unaffiliated,

        """,
    }
  })
}

test "groups whose ballots match share a style, in one split or across splits" with scenarios {
  shared_governor = dem_governor.replace(`["DEM"]`, `["DEM-crossover", "DEM"]`)
  election =
    election_json([shared_governor, committee, senate], parties: `["DEM", "DEM-crossover", "REP"]`)
  with_files(election, two_precincts("school: 202"), () => {
    expect run_command("e p d") == CommandResult {
      stdout: """
        3 styles for 3 splits

        Style 1
          Split P1.1 (2 units in county) for DEM, DEM-crossover
          Split P2.1 (1 unit in county) for DEM, DEM-crossover
          Split P2.2 (1 unit in county, school) for DEM-crossover
          Governor [gov-d]: Ann Lee / Bo Diaz

        Style 2
          Split P2.2 (1 unit in county, school) for DEM
          Governor [gov-d]: Ann Lee / Bo Diaz
          Party Committee [committee]: Hal Fox

        Style 3
          Split P2.2 (1 unit in county, school) for REP
          State Senate [senate-r]: Ida Roy

        No ballot
          Split P1.1 (2 units in county) for REP, unaffiliated
          Split P2.1 (1 unit in county) for REP, unaffiliated
          Split P2.2 (1 unit in county, school) for unaffiliated

        """,
    }
  })
}

test "in a primary's JSON, each listed split ends with its groups" with scenarios {
  election = election_json([dem_governor], parties: `["DEM", "LIB"]`)
  with_files(election, map_files("P1: 101", "county: 101"), () => {
    expected = `{"styles":[{"number":1,"ballot":[{"id":"gov-d","title":"Governor","candidates":["Ann Lee","Bo Diaz"]}],"splits":[{"precinct":"P1","number":1,"districts":["county"],"units":["101"],"parties":["DEM"]}]}],"without_ballot":[{"precinct":"P1","number":1,"districts":["county"],"units":["101"],"parties":["LIB","unaffiliated"]}],"next_number":2}`
    expect run_command("e p d --format json")
      == CommandResult { stdout: "{json.pretty(expected)}\n" }
  })
}

test "a misspelled party is refused, and so is one that looks like unaffiliated" with scenarios {
  misspelled = dem_governor.replace("DEM", "Dem")
  election = election_json([misspelled, rep_governor, bond], parties: `["DEM", "REP"]`)
  with_files(election, two_precincts("school: 202"), () => {
    expect run_command("e p d")
      == refusal(`contest gov-d names party "Dem", which the election doesn't list`)
    write_file("e", election_json([dem_governor, bond], parties: `["DEM", "Unaffiliated"]`))
    expect run_command("e p d")
      == refusal(`party "Unaffiliated" looks the same as the group "unaffiliated"`)
  })
}

test "an election whose list of parties is empty isn't a primary" with scenarios {
  command = "e p d --format {each(format_names)}"
  with_example(() => {
    expected = run_command(command).stdout
    write_file("e", example_election.replace(`"divisions"`, `"parties": [], "divisions"`))
    expect run_command(command) == CommandResult { stdout: expected }
  })
}

test "a primary's CSV has its party column even if the map is empty" with scenarios {
  with_files(election_json([], parties: `["DEM"]`), map_files("", ""), () => {
    expect run_command("e p d --format csv")
      == CommandResult { stdout: "unit,precinct,split,party,style\n" }
  })
}
