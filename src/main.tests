// These tests run the real main on a simulated machine.
import json
import random
import server/scenarios { CommandResult, run_command, start_command, write_file }
import ./command_tests/inputs {
  MapFiles, example_districts, example_election, example_map, example_precincts, example_styles,
  refusal,
}

pub const format_names = Format.all.map(format => "{format.name}")

// Runs a test's commands on a machine that has the files e, p and d.
pub fn with_files(election: Str, map: MapFiles, scene: fn()) {
  files: List<(Str, [u8])> = [("e", election), ("p", map.precincts), ("d", map.districts)]
  scenarios.run(main, autostart: false, files: files, scene)
}

pub fn with_example(scene: fn()) { with_files(example_election, example_map, scene) }

test "the example's styles are printed" with scenarios {
  with_example(() => {
    expect run_command("e p d") == CommandResult { stdout: example_styles }
  })
}

const small_plan: Str = """
  \{"styles": [\{"number": 1,
                "ballot": [\{"id": "m", "title": "Mayor", "candidates": ["B", "A"]}],
                "splits": [\{"precinct": "Elm, North", "number": 2, "districts": ["city"], "units": ["2"]}]}],
   "without_ballot": [\{"precinct": "Elm, North", "number": 1, "districts": [], "units": ["1"]}],
   "next_number": 2}
  """

// Only part of the precinct votes, and its id needs quotes in CSV.
fn write_small_election() {
  write_file("p", "precinct,unit\n\"Elm, North\",1\n\"Elm, North\",2\n")
  write_file("d", "district,unit\ncity,2\n")
  write_file(
    "e",
    `{"jurisdictions": {"city": {}}, "contests": [{"id": "m", "title": "Mayor", "jurisdiction": "city", "districts": ["city"], "candidates": [{"name": "B"}, {"name": "A"}]}]}`,
  )
}

test "each format has the splits with no ballot too" with scenarios {
  with_example(() => {
    write_small_election()
    expect run_command("e p d").stdout == """
      1 style for 2 splits

      Style 1
        Split Elm, North.2 (1 unit in city)
        Mayor [m]: B / A

      No ballot
        Split Elm, North.1 (1 unit in no district)

      """
    expect run_command("e p d --format csv").stdout == """
      unit,precinct,split,style
      2,"Elm, North","Elm, North.2",1
      1,"Elm, North","Elm, North.1",

      """
    expect json.parse(run_command("e p d --format json").stdout).root().tree()
      == json.parse(small_plan).root().tree()
  })
}

fn shuffle_rows(text: Str, seed: u64) -> Text {
  var lines = text.lines(), rng = random.new(seed)
  rng.shuffle(edit lines[1..])
  lines.join("\n")
}

test "the order of the files' rows changes no output" (seed: u64, format: Format) with scenarios {
  with_example(() => {
    command = "e p d --format {format.name}"
    expected = run_command(command).stdout
    write_file("p", shuffle_rows(example_precincts, seed))
    write_file("d", shuffle_rows(example_districts, seed))
    expect run_command(command) == CommandResult { stdout: expected }
  })
}

test "every gap and overlap is reported, and no style is printed" with scenarios {
  with_example(() => {
    write_file("d", example_districts.replace("ward-1,101", "ward-1,201") + "school,999\n")
    expect run_command("e p d") == CommandResult {
      exit_code: 1,
      stderr: """
        ballot-styles: gap: no precinct has unit 999 (in school)
        ballot-styles: gap: no district of division wards has unit 101 of precinct P1
        ballot-styles: overlap: districts ward-1, ward-2 of division wards share unit 201 of precinct P2
        ballot-styles: found 3 problems, so no styles were issued

        """,
    }
  })
}

test "a file that can't be read is named" with scenarios {
  with_example(() => {
    expect run_command("e p x")
      == CommandResult { exit_code: 2, stderr: "ballot-styles: x: no such file or folder\n" }
    expect run_command("e d p") == CommandResult {
      exit_code: 2,
      stderr: "ballot-styles: d: the header has no column named precinct\n",
    }
  })
}

test "a line break in a name can't add a line to the report" with scenarios {
  with_example(() => {
    write_file("e", example_election.replace("Ann Lee", `Ann\nLee`))
    expect run_command("e p d")
      == CommandResult { stdout: example_styles.replace("Ann Lee", "Ann\u{fffd}Lee") }
  })
}

test "a line break in an id can't add a line to the messages" with scenarios {
  with_example(() => {
    write_file("d", example_districts + "school,\"9\n9\"\n")
    expect run_command("e p d").stderr.lines()[0]
      == "ballot-styles: gap: no precinct has unit 9\u{fffd}9 (in school)"
  })
}

test "lost output is a failure" with scenarios {
  with_example(() => {
    process = start_command("e p d")
    process.close_output()
    expect process.wait_for_exit(1m) == 3
  })
}

table InputFile | path: Str | text: Str {
  election      | "e"       | example_election
  precincts     | "p"       | example_precincts
  districts     | "d"       | example_districts
}

// Changes one byte of a file, or cuts the file there.
test "damaged input gives styles or a message, and never both or a crash" (
  file: InputFile,
  position: u16,
  new_byte: u8?,
) with scenarios {
  var damaged = copy file.text.bytes
  at = Int(position) % damaged.size
  if new_byte is some(byte) { damaged[at] = byte } else { damaged.truncate(at) }
  with_example(() => {
    write_file(file.path, damaged)
    result = run_command("e p d")
    expect result.exit_code <= 2
    expect result.stdout.is_empty() == (result.exit_code != 0)
    expect result.stderr.is_empty() == (result.exit_code == 0)
  })
}

// Gives a map file a `note` column, which is empty but for the last rows.
fn with_notes(file: Str, notes: [Str]) -> Text {
  lines = file.lines()
  var text = "{lines[0]},note\n"
  for line in lines[1..lines.size - notes.size] { text.add("{line},\n") }
  for at, line in lines.last_items(notes.size) { text.add("{line},{notes[at]}\n") }
  text
}

test "ditto marks can't swallow a row of either map file" with scenarios {
  (file, line) = each((InputFile.districts, 18), (InputFile.precincts, 8))
  with_example(() => {
    write_file(file.path, with_notes(file.text, ["checked", `"`, `"`]))
    expect run_command("e p d") == CommandResult {
      exit_code: 2,
      stderr: "ballot-styles: {file.path}: line {line}: a cell in an ignored column has a line break, so it may hide a row: look for a ditto mark or a stray quote\n",
    }
  })
}

test "a note may have commas, and ditto marks as a spreadsheet writes them" with scenarios {
  file = each(InputFile.districts, InputFile.precincts)
  with_example(() => {
    noted = with_notes(file.text, [`"Elm St, north"`, `""""`, `""""`])
    write_file(file.path, noted.replace("\n", "\r\n"))
    expect run_command("e p d") == CommandResult { stdout: example_styles }
  })
}

test "a sort name that was left over from another candidate is refused" with scenarios {
  with_example(() => {
    write_file("e", example_election.replace("Bo Diaz", "Zoe Young"))
    expect run_command("e p d") == refusal(
      `contest sheriff can't sort Zoe Young, since its sort_name "Diaz, Bo" doesn't match the name`
    )
  })
}

test "sort names aren't checked where names go as listed" with scenarios {
  with_example(() => {
    write_file(
      "e",
      example_election.replace("Bo Diaz", "Zoe Young").replace("alphabetical", "as_listed"),
    )
    expect run_command("e p d --precinct P3").stdout.ends_with(": Ann Lee / Zoe Young / Cy Park\n")
  })
}

test "a second --precinct or --previous doesn't hide the first" with scenarios {
  (option, first, second) = each(("--precinct", "P1", "P4"), ("--previous", "missing", "first"))
  with_example(() => {
    write_file("first", run_command("e p d --format json").stdout)
    result = run_command("e p d --format csv {option} {first} {option} {second}")
    expect result.exit_code == 2 and result.stdout == "" and result.stderr.contains(option)
  })
}

table Given | option: Str  | value: Str {
  p1        | "--precinct" | "P1"
  p4        | "--precinct" | "P4"
  first     | "--previous" | "first"
  second    | "--previous" | "second"
  as_csv    | "--format"   | "csv"
  as_json   | "--format"   | "json"
}

// Each option may be joined to its value, and may come before the files.
test "a command is refused just when it repeats --precinct or --previous" (
  options: [(Given, Bool, Bool); 3],
) with scenarios {
  var command = "e p d"
  for (given, is_joined, is_early) in options {
    typed = "{given.option}{if is_joined { "=" } else { " " }}{given.value}"
    command = if is_early { "{typed} {command}" } else { "{command} {typed}" }
  }

  with_example(() => {
    for path in ["first", "second"] { write_file(path, small_plan) }
    result = run_command(command)
    if ["--precinct", "--previous"].first_where(name => command.count(name) > 1) is some(repeated) {
      expect result.exit_code == 2 and result.stdout == ""
      expect result.stderr.contains("{repeated} can only be given once")
    } else {
      expect result.exit_code == 0
    }
  })
}

test "the last --format counts, and doesn't hide another option's repeat" with scenarios {
  earlier = each("csv", "pdf")
  with_example(() => {
    command = "e p d --format {earlier} --format text"
    expect run_command(command) == CommandResult { stdout: example_styles }
    expect run_command("{command} --precinct P1 --precinct P2").exit_code == 2
  })
}

test "a value or a file that's named like an option doesn't repeat it" with scenarios {
  with_example(() => {
    write_file("--previous", run_command("e p d --format json").stdout)
    write_file("--precinct", example_districts)
    expect run_command("e p --previous=--previous --precinct P4 -- --precinct")
      == run_command("e p d --precinct P4")
    expect run_command("e p d --precinct P1 --format -- --format csv --precinct P4").exit_code == 2
  })
}
