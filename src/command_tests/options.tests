// Tests of which options may be repeated.
import server/scenarios { CommandResult, run_command, write_file }
import ../main { with_example }
import ./inputs { elm_plan, example_districts, example_styles }

table Given | option: Str  | value: Str {
  p1        | "--precinct" | "P1"
  p4        | "--precinct" | "P4"
  first     | "--previous" | "first"
  second    | "--previous" | "second"
  as_csv    | "--format"   | "csv"
  as_json   | "--format"   | "json"
}

test "a second --precinct or --previous doesn't hide the first" with scenarios {
  (option, first, second) = each(("--precinct", "P1", "P4"), ("--previous", "missing", "first"))
  with_example(() => {
    write_file("first", run_command("e p d --format json").stdout)
    result = run_command("e p d --format csv {option} {first} {option} {second}")
    expect result.exit_code == 2 and result.stdout == "" and result.stderr.contains(option)
  })
}

// Each option may be joined to its value, and may come before the files.
test "a command is refused just when it repeats --precinct or --previous" (
  options: [(Given, Bool, Bool); 3],
) with scenarios {
  var command = "e p d"
  for (given, is_joined, is_early) in options {
    typed = "{given.option}{if is_joined { "=" } else { " " }}{given.value}"
    command = if is_early { "{typed} {command}" } else { "{command} {typed}" }
  }

  with_example(() => {
    for path in ["first", "second"] { write_file(path, elm_plan) }
    result = run_command(command)
    if ["--precinct", "--previous"].first_where(name => command.count(name) > 1) is some(repeated) {
      expect result.exit_code == 2 and result.stdout == ""
      expect result.stderr.contains("{repeated} can only be given once")
    } else {
      expect result.exit_code == 0
    }
  })
}

test "the last --format counts, and doesn't hide another option's repeat" with scenarios {
  earlier = each("csv", "pdf")
  with_example(() => {
    command = "e p d --format {earlier} --format text"
    expect run_command(command) == CommandResult { stdout: example_styles }
    expect run_command("{command} --precinct P1 --precinct P2").exit_code == 2
  })
}

test "a value or a file that's named like an option doesn't repeat it" with scenarios {
  with_example(() => {
    write_file("--previous", run_command("e p d --format json").stdout)
    write_file("--precinct", example_districts)
    expect run_command("e p --previous=--previous --precinct P4 -- --precinct")
      == run_command("e p d --precinct P4")
    expect run_command("e p d --precinct P1 --format -- --format csv --precinct P4").exit_code == 2
  })
}
