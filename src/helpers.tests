// For the tests that run the real main on a simulated machine.
import io
import server/scenarios { CommandResult, main_host, read_file_bytes, run_command, write_file }
import ./main as tool

pub fn with_tool(scene: fn()) { scenarios.run(tool.main, autostart: false, scene) }

pub const log_header = "event,trial,participant,data\n"
pub const export_header = "trial,participant,data\n"

// There are few enough that generated events often name the same one.
pub type Person = Int where 0 <= it <= 9

// A log's rows, in which participants 1 to 4 have a trial each.
pub const four_trials = "trial,1,1,a\ntrial,2,2,b\ntrial,3,3,c\ntrial,4,4,d\n"

// Runs a command that has to succeed, and returns what it printed.
pub fn output_of(arguments: Str) -> Text {
  result = run_command(arguments)
  expect result.exit_code == 0 and result.stderr == ""
  result.stdout
}

// Ingests a log of these rows.
pub fn send(folder: Str, rows: Str, options: Str = "") -> CommandResult {
  run_command("ingest {folder} - {options}", input: log_header + rows)
}

pub fn failure(message: Str) -> CommandResult {
  CommandResult { exit_code: 1, stderr: "sample: {message}\n" }
}

pub const before_advice = "a withdrawal is stuck on damage; put that right, and run again"

// The failure of a command that's refused until these others have been run again.
pub fn stuck(advice: Str) -> CommandResult { failure("{before_advice} {advice}") }

pub fn report_of(folder: Str) -> Text {
  output_of("status {folder}") + output_of("export {folder}")
}

pub fn names_in(folder: Path) -> List<Text> {
  main_host().run_function(() => io.list_names(folder))
}

pub fn bytes_of(path: Str) -> List<u8> { read_file_bytes(path) else panic("the file exists") }

// The first version made this folder, by the commands of the test "two feeds and a
// withdrawal" in main.tests. Don't make it again.
const old_sample = embed "old_sample/"

pub fn write_old_sample(folder: Str) {
  for (name, contents) in old_sample { write_file("{folder}/{name}", contents) }
}
