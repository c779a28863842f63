// Tests of sorting candidates by their sort names.
import server/scenarios { run_command, write_file }
import ../main { with_example }
import ./inputs { example_election, refusal }

test "a sort name that was left over from another candidate is refused" with scenarios {
  with_example(() => {
    write_file("e", example_election.replace("Bo Diaz", "Zoe Young"))
    expect run_command("e p d") == refusal(
      `contest sheriff can't sort Zoe Young, since its sort_name "Diaz, Bo" doesn't match the name`
    )
  })
}

test "sort names aren't checked where names go as listed" with scenarios {
  with_example(() => {
    write_file(
      "e",
      example_election.replace("Bo Diaz", "Zoe Young").replace("alphabetical", "as_listed"),
    )
    expect run_command("e p d --precinct P3").stdout.ends_with(": Ann Lee / Zoe Young / Cy Park\n")
  })
}
