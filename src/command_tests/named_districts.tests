// Tests that the election has to name every district on the map.
import server/scenarios { CommandResult, run_command, write_file }
import ../main { with_example, with_files }
import ./inputs {
  bond, by_precinct, election_json, example_districts, refusal, sheriff, two_precincts,
}

fn unnamed(id: Str, units: Str = "1 unit") -> Text {
  "district {id} ({units}) is on the map, but the election doesn't name it: correct its rows, or add it to other_districts"
}

test "a misspelled district can't take a contest from its voters" with scenarios {
  (id, typed, unit) =
    each(("school", "School", 203), ("school", "shcool", 203), ("county", "County", 401))
  with_example(() => {
    write_file("d", example_districts.replace("{id},{unit}", "{typed},{unit}"))
    expect run_command("e p d") == refusal(unnamed(typed))
  })
}

test "a district that the election doesn't name is refused, with a contest or without"
    with scenarios {
  (districts, id) =
    each(("school: 201; School: 202", "School"), ("school: 201 202; fire: 102", "fire"))
  with_files(election_json([sheriff, bond]), two_precincts(districts), () => {
    expect run_command("e p d") == refusal(unnamed(id))
  })
}

test "a precinct doesn't name a district that has its id" with scenarios {
  election = election_json([sheriff, bond], by_precinct("P1 P2"))
  with_files(election, two_precincts("school: 201 202; P1: 101 102"), () => {
    expect run_command("e p d") == refusal(unnamed("P1", "2 units"))
  })
}

test "a division or a rotation is enough to name a district" with scenarios {
  election = election_json(
    [sheriff],
    `{"rotation": {"by": "district", "order": ["house-2", "house-1"]}}`,
    divisions: `{"wards": {"area": "city", "districts": ["ward-1", "ward-2"]}}`,
  )
  map = two_precincts("city: 101 102; ward-1: 101; ward-2: 102; house-1: 101 102 201; house-2: 202")
  with_files(election, map, () => {
    expect run_command("e p d --format csv") == CommandResult {
      stdout: """
        unit,precinct,split,style
        101,P1,P1.1,1
        102,P1,P1.2,1
        201,P2,P2.1,1
        202,P2,P2.2,2

        """,
    }
  })
}

test "one of other_districts still breaks precincts, and may have a contest" with scenarios {
  election = election_json([sheriff, bond], other_districts: `["fire", "school"]`)
  with_files(election, two_precincts("school: 201 202; fire: 102"), () => {
    expect run_command("e p d") == CommandResult {
      stdout: """
        2 styles for 3 splits

        Style 1
          Split P1.1 (1 unit in county)
          Split P1.2 (1 unit in county, fire)
          Sheriff [sheriff]: Ann Lee / Bo Diaz

        Style 2
          Split P2.1 (2 units in county, school)
          Sheriff [sheriff]: Ann Lee / Bo Diaz
          School Bond [bond]

        """,
    }
  })
}

test "each of other_districts has to be on the map" with scenarios {
  election = election_json([sheriff, bond], other_districts: `["water"]`)
  with_files(election, two_precincts("school: 201 202"), () => {
    expect run_command("e p d")
      == refusal("other_districts names district water, which isn't on the map")
  })
}

test "a misspelling of one of other_districts is refused" with scenarios {
  election = election_json([sheriff, bond], other_districts: `["fire-01"]`)
  with_files(election, two_precincts("school: 201 202; fire-01: 101; fire-1: 102"), () => {
    expect run_command("e p d --format csv") == refusal(unnamed("fire-1"))
  })
}
