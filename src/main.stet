// The command, which only reads files and prints. The library in ballots/ does the rest.
import cli
import io
import printf
import ballots/geography { Geography }
import ballots/input
import ballots/numbering { Numbering }
import ballots/plan { UnknownPrecinct, generate }
import ballots/problems { Refused }
import ballots/report

// Works out an election's ballot styles, and prints them with their precinct splits.
data Options {
  election: cli.File,      // the contests and rules, as JSON
  precincts: cli.File,     // CSV with the columns precinct and unit
  districts: cli.File,     // CSV with the columns district and unit
  format: Format = :text,  // text to proofread, csv for each unit's style, or json for everything
  previous: cli.File?,     // the last run's JSON output, whose style numbers are kept
  precinct: Text?,         // print only this precinct's splits, and the styles that they use
}

type Format = text | csv | json

Options is cli.Cli {
  election as "ELECTION",
  precincts as "PRECINCTS",
  districts as "DISTRICTS",
  format as "--format",
  precinct as "--precinct ID"
}

// std/cli keeps an option's last value, and its `reject_repeats` would refuse a second --format
// too. Once it has accepted the command line, whatever looks like an option before `--` is one.
fn is_repeated(option: Str) -> Bool {
  args = Env.args()
  end = args.find_where(arg => arg == "--") else args.size
  args[..end].count(arg => arg == option or arg.starts_with("{option}=")) > 1
}

type Unreadable { message: Text }

fn read_file<T: Owned>(file: cli.File, parse: fn(Str) -> T fails input.Malformed) -> T {
  text = io.read_text(file.path()) catch e { fail Unreadable { message: e.unquoted() } }
  parse(text) catch e { fail Unreadable { message: "{file.text()}: {e.message}" } }
}

fn run(options: Options) -> Text {
  election = read_file(options.election, input.read_election)
  map = Geography {
    precincts: read_file(options.precincts, text => input.read_areas(text, "precinct")),
    districts: read_file(options.districts, text => input.read_areas(text, "district")),
  }

  previous = match options.previous {
    some(file) => Numbering.of(read_file(file, input.read_plan))
    none => Numbering()
  }

  // Rotation and numbering depend on the other precincts, so the whole run comes first.
  var plan = generate(election, map, previous)
  if options.precinct is some(id) { plan = plan.for_precinct(id) }
  match options.format {
    :text => report.as_text(plan)
    :csv => report.as_csv(plan, election.is_primary())
    :json => report.as_json(plan)
  }
}

fn complain(message: Str) {
  io.print_error("ballot-styles: {printf.replace_control_chars(message)}")
}

fn main() -> u8 {
  options = cli.read<Options>("ballot-styles") catch e { return cli.report(e) }
  for option in ["--precinct", "--previous"] {
    if is_repeated(option) {
      complain("{option} can only be given once")
      return 2
    }
  }

  output = run(options) catch failure {
    match failure {
      Refused(refused) => {
        for problem in refused.problems { complain(problem.text()) }
        complain(
          "found {refused.problems.size.with_noun("problem", "problems")}, so no styles were issued"
        )
        return 1
      }
      Unreadable(unreadable) => {
        complain(unreadable.message)
        return 2
      }
      UnknownPrecinct(unknown) => {
        complain("precinct \"{unknown.precinct}\" isn't on the map")
        return 2
      }
    }
  }

  io.write_stdout(output) catch e {
    complain("the output is incomplete: {e}")
    return 3
  }

  0
}
