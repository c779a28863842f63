// Tests of sorting candidates by their sort names.
import server/scenarios { CommandResult, run_command, write_file }
import ../main { with_example, with_files }
import ./inputs { election_json, example_election, map_files, refusal }

test "a sort name that was left over from another candidate is refused" with scenarios {
  with_example(() => {
    write_file("e", example_election.replace("Bo Diaz", "Zoe Young"))
    expect run_command("e p d") == refusal(
      `contest sheriff can't sort Zoe Young, since its sort_name "Diaz, Bo" doesn't match the name`
    )
  })
}

test "sort names aren't checked where names go as listed" with scenarios {
  with_example(() => {
    write_file(
      "e",
      example_election.replace("Bo Diaz", "Zoe Young").replace("alphabetical", "as_listed"),
    )
    expect run_command("e p d --precinct P3").stdout.ends_with(": Ann Lee / Zoe Young / Cy Park\n")
  })
}

test "names start in a drawn alphabet's order, and then rotate" with scenarios {
  trustee = `{"id": "trustee", "title": "Trustee", "jurisdiction": "county", "districts": ["school"], "candidates": [{"name": "Al Adams", "sort_name": "Adams, Al"}, {"name": "Dev Rao", "sort_name": "Rao, Dev"}, {"name": "Di Ross", "sort_name": "Ross, Di"}]}`
  rules = `{"names": {"alphabet": "RWQOJMVAHBSGZXNTCIEKUPDYFL"}, "rotation": {"by": "precinct", "order": ["P1", "P2", "P3"], "count": "all"}}`
  map = map_files("P1: 101; P2: 201; P3: 301", "school: 101 301")
  with_files(election_json([trustee], rules), map, () => {
    expect run_command("e p d") == CommandResult {
      stdout: """
        2 styles for 3 splits

        Style 1
          Split P1.1 (1 unit in school)
          Trustee [trustee]: Di Ross / Dev Rao / Al Adams

        Style 2
          Split P3.1 (1 unit in school)
          Trustee [trustee]: Al Adams / Di Ross / Dev Rao

        No ballot
          Split P2.1 (1 unit in no district)

        """,
    }
  })
}
