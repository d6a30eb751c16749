// For the tests that run the real main on a simulated machine.
import io
import server/scenarios {
  CommandResult, main_host, read_file, read_file_bytes, run_command, write_file,
}

// Runs a command that has to succeed, and returns what it printed.
pub fn output_of(arguments: Str) -> Text {
  result = run_command(arguments)
  expect result.exit_code == 0 and result.stderr == ""
  result.stdout
}

pub fn failure(message: Str) -> CommandResult {
  CommandResult { exit_code: 1, stderr: "sample: {message}\n" }
}

pub fn report_of(folder: Str) -> Text {
  output_of("status {folder}") + output_of("export {folder}")
}

pub fn names_in(folder: Path) -> List<Text> {
  main_host().run_function(() => io.list_names(folder))
}

// Damages a byte, or puts it right again.
pub fn invert_byte(path: Str, at: Int) {
  var contents = read_file_bytes(path) else panic("init made it")
  contents[at] = ~contents[at]
  write_file(path, contents)
}

// Expects that the sample in d exports nothing, on account of this participant.
pub fn expect_no_export(participant: Int) {
  write_file("x.csv", "old")
  for options in ["", "--out x.csv", "--limit 1", "--limit 1 --out x.csv"] {
    result = run_command("export d {options}")
    expect result.exit_code == 1 and result.stdout == ""
    expect result.stderr.contains("participant {participant}'s withdrawal")
  }

  expect read_file("x.csv") == "old"
}
