// Runs the real main on a simulated machine. The tests that do so are in command_tests/, by topic.
import server/scenarios { CommandResult, run_command }
import ./command_tests/inputs { MapFiles, example_election, example_map, example_styles }

pub const format_names = Format.all.map(format => "{format.name}")

// Runs a test's commands on a machine that has the files e, p and d.
pub fn with_files(election: Str, map: MapFiles, scene: fn()) {
  files: List<(Str, [u8])> = [("e", election), ("p", map.precincts), ("d", map.districts)]
  scenarios.run(main, autostart: false, files: files, scene)
}

pub fn with_example(scene: fn()) { with_files(example_election, example_map, scene) }

test "the example's styles are printed" with scenarios {
  with_example(() => {
    expect run_command("e p d") == CommandResult { stdout: example_styles }
  })
}
