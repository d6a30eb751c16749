// These tests run the real main on a simulated machine. The sample in d meets damage, and the one
// in calm gets the same commands without any.
import tasks
import server/scenarios { CommandResult, HostProcess, run_command, start_command }
import ./helpers { failure, invert_byte, names_in, output_of, report_of }
import ./main as tool

with scenarios

fn with_tool(scene: fn()) { scenarios.run(tool.main, autostart: false, scene) }

const header = "event,trial,participant,data\n"
const stuck = "a withdrawal is stuck on damage; put that right, and run again"

fn send(folder: Str, rows: Str, options: Str = "") -> CommandResult {
  run_command("ingest {folder} - {options}", input: header + rows)
}

fn start_live_log() -> HostProcess {
  live = start_command("ingest d -")
  type_and_pause(live, header)
  live
}

fn type_and_pause(live: HostProcess, rows: Str) {
  live.type_text(rows)
  _ = tasks.sleep(1s)
}

fn make_four_trials(folder: Str) {
  _ = output_of("init {folder} --size 4 --seed 1")
  expect send(folder, "trial,1,1,a\ntrial,2,2,b\ntrial,3,3,c\ntrial,4,4,d\n").exit_code == 0
}

test "a withdraw that gets stuck while a log is being resent doesn't stop that log" {
  with_tool(() => {
    make_four_trials("d")
    invert_byte("d/sample.pages", 4100)
    expect send("d", "withdrawal,,1,\n").exit_code == 1
    invert_byte("d/sample.pages", 4100)

    live = start_live_log()
    expect run_command("withdraw d 3").exit_code == 1
    for row in ["withdrawal,,1,\n", "withdrawal,,2,\n"] { type_and_pause(live, row) }
    live.close_input()
    expect live.wait_for_exit(1s) == 0

    expect run_command("export d") == failure("{stuck} participant 3's withdrawal")
    _ = output_of("withdraw d 3")
    expect output_of("export d") == "trial,participant,data\n4,4,d\n"
  })
}
