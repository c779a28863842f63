// Tests of reading the files, and of refusing a map that has a gap or an overlap.
import random
import sim
import server/scenarios { CommandResult, run_command, write_file }
import ../main { format_names, with_example, with_files }
import ./inputs {
  MapFiles, election_json, example_districts, example_election, example_precincts, example_styles,
  map_files, refusal, sheriff, three_precincts,
}

table InputFile | path: Str | text: Str {
  election      | "e"       | example_election
  precincts     | "p"       | example_precincts
  districts     | "d"       | example_districts
}

fn shuffle_rows(text: Str, seed: u64) -> Text {
  var lines = text.lines(), rng = random.new(seed)
  rng.shuffle(edit lines[1..])
  lines.join("\n")
}

// Gives a map file a `note` column, which is empty but for the last rows.
fn with_notes(file: Str, notes: [Str]) -> Text {
  lines = file.lines()
  var text = "{lines[0]},note\n"
  for line in lines[1..lines.size - notes.size] { text.add("{line},\n") }
  for at, line in lines.last_items(notes.size) { text.add("{line},{notes[at]}\n") }
  text
}

test "the order of the files' rows changes no output" (seed: u64) with scenarios {
  format = sim.one_of(format_names)
  with_example(() => {
    command = "e p d --format {format}"
    expected = run_command(command).stdout
    write_file("p", shuffle_rows(example_precincts, seed))
    write_file("d", shuffle_rows(example_districts, seed))
    expect run_command(command) == CommandResult { stdout: expected }
  })
}

test "every gap and overlap is reported, and no style is printed" with scenarios {
  with_example(() => {
    write_file("d", example_districts.replace("ward-1,101", "ward-1,201") + "school,999\n")
    expect run_command("e p d") == CommandResult {
      exit_code: 1,
      stderr: """
        ballot-styles: gap: no precinct has unit 999 (in school)
        ballot-styles: gap: no district of division wards has unit 101 of precinct P1
        ballot-styles: overlap: districts ward-1, ward-2 of division wards share unit 201 of precinct P2
        ballot-styles: found 3 problems, so no styles were issued

        """,
    }
  })
}

test "an overlap alone stops the run" with scenarios {
  wards = `{"wards": {"area": "county", "districts": ["ward-1", "ward-2"]}}`
  map = map_files(
    "P1: 101; P2: 201; P3: 301",
    "county: 101 201 301; ward-1: 101 201; ward-2: 201 301",
  )
  with_files(election_json([sheriff], divisions: wards), map, () => {
    expect run_command("e p d") == refusal(
      "overlap: districts ward-1, ward-2 of division wards share unit 201 of precinct P2"
    )
  })
}

test "a file that can't be read is named" with scenarios {
  with_example(() => {
    expect run_command("e p x")
      == CommandResult { exit_code: 2, stderr: "ballot-styles: x: no such file or folder\n" }
    expect run_command("e d p") == CommandResult {
      exit_code: 2,
      stderr: "ballot-styles: d: the header has no column named precinct\n",
    }
  })
}

// Changes one byte of a file, or cuts the file there.
test "damaged input gives styles or a message, and never both or a crash" (
  file: InputFile,
  position: u16,
  new_byte: u8?,
) with scenarios {
  var damaged = copy file.text.bytes
  at = Int(position) % damaged.size
  if new_byte is some(byte) { damaged[at] = byte } else { damaged.truncate(at) }
  with_example(() => {
    write_file(file.path, damaged)
    result = run_command("e p d")
    expect result.exit_code <= 2
    expect result.stdout.is_empty() == (result.exit_code != 0)
    expect result.stderr.is_empty() == (result.exit_code == 0)
  })
}

test "ditto marks can't swallow a row of either map file" with scenarios {
  (file, line) = each((InputFile.districts, 18), (InputFile.precincts, 8))
  with_example(() => {
    write_file(file.path, with_notes(file.text, ["checked", `"`, `"`]))
    expect run_command("e p d") == CommandResult {
      exit_code: 2,
      stderr: "ballot-styles: {file.path}: line {line}: a cell in an ignored column has a line break, so it may hide a row: look for a ditto mark or a stray quote\n",
    }
  })
}

test "a note may have commas, and ditto marks as a spreadsheet writes them" with scenarios {
  file = each(InputFile.districts, InputFile.precincts)
  with_example(() => {
    noted = with_notes(file.text, [`"Elm St, north"`, `""""`, `""""`])
    write_file(file.path, noted.replace("\n", "\r\n"))
    expect run_command("e p d") == CommandResult { stdout: example_styles }
  })
}

test "a row's blank id is reported before a line break in its note" with scenarios {
  districts = "district,unit,note\ncounty,101,\n,201,\"two\nlines\"\ncounty,301,\n"
  with_files(election_json([sheriff]), MapFiles { ..three_precincts, districts }, () => {
    expect run_command("e p d")
      == CommandResult { exit_code: 2, stderr: "ballot-styles: d: line 3: the district is blank\n" }
  })
}

test "a header may have a wrapped heading, and its columns in any order and case" with scenarios {
  precincts = "Unit,\"Voters\n2026\",PRECINCT\n101,40,P1\n201,35,P2\n301,52,P3\n"
  with_files(election_json([sheriff]), MapFiles { ..three_precincts, precincts }, () => {
    expect run_command("e p d --format json --format csv") == CommandResult {
      stdout: "unit,precinct,split,style\n101,P1,P1.1,1\n201,P2,P2.1,1\n301,P3,P3.1,1\n",
    }
  })
}
