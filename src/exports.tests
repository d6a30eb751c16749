// The tests of exports, whole and then limited, through the real main on a simulated machine. See
// also fairness.tests, and backups.tests for exports that meet old rows.
import sim
import unix
import server/scenarios {
  CommandResult, check_all_or_nothing, main_host, power_loss, read_file, read_file_bytes,
  run_command, set_disk_fault, start_command, write_file,
}
import ./helpers {
  Person, bytes_of, export_header, failure, names_in, output_of, report_of, send, with_tool,
}
import ./layout { replace_slots, toggle }

with scenarios

test "an export can be saved, but not over the sample" {
  with_tool(() => {
    _ = output_of("init s --size 3")
    expect output_of("export s") == export_header
    _ = output_of("feed s --until 10")
    expect output_of("export s --out a.csv") == ""
    expect read_file("a.csv") == output_of("export s")
    expect run_command("export s --out s/state")
      == failure("--out can't be inside the sample's folder")
  })
}

test "a link can't lead an export into the sample's folder, even to a new name" {
  target: Path = each("s/state", "s/new.csv")
  with_tool(() => {
    _ = output_of("init s --size 3")
    main_host().run_function(() => file_details.make_symlink(target, "latest.csv"))
    expect run_command("export s --out latest.csv")
      == failure("--out can't be inside the sample's folder")
  })
}

test "an export that has no room for its copy says so, and prints nothing" {
  with_tool(() => {
    _ = output_of("init s --size 3")
    _ = output_of("feed s --until 3")
    set_disk_fault(:full)
    expect run_command("export s") == failure(
      "there's no room for the export's temporary copy: s/.export-copy~: the disk is full"
    )
  })
}

test "wherever a printed export is killed, it leaves no trial behind" {
  (operation, loses_power) = (each(1..=60), each(false, true))
  with_tool(() => {
    _ = output_of("init s --size 3")
    _ = output_of("feed s --until 3")
    (names, whole) = (names_in("s"), output_of("export s"))

    (_, killed) = sim.pause_at_file_operation(
      operation,
      1m,
      () => run_command("export s"),
      caller => sim.kill(caller),
    )

    expect killed is none or operation < 60  // So every operation has had its turn.
    if loses_power { power_loss() }
    expect names_in("s").all(name => names.has(name) or read_file("s/{name}") == "")
    expect output_of("export s") == whole and names_in("s") == names
  })
}

test "wherever a saved export is told to stop, it ends at once and leaves its file old or whole" {
  signal: unix.SignalKind = each(:int, :term, :hup, :quit)
  (before, operation) = (each(none, some("old")), each(1..=50))
  with_tool(() => {
    _ = output_of("init s --size 3")
    _ = output_of("feed s --until 3")
    whole = output_of("export s")
    write_file("out/other", "")
    if before is some(text) { write_file("out/x.csv", text) }

    export = start_command("export s --out out/x.csv")
    (exit_code, signaled) = sim.pause_at_file_operation(
      operation,
      1m,
      () => export.wait_for_exit(1s),
      _ => export.signal(signal),
    )

    expect signaled is none or operation < 50  // So every operation has had its turn.
    expect names_in("out").all(name => name is "other" | "x.csv")
    expect export.stderr() == ""
    if read_file("out/x.csv") == whole {
      expect exit_code == 0 or exit_code == Int(signal.exit_code())
    } else {
      expect read_file("out/x.csv") == before and exit_code == Int(signal.exit_code())
    }
  })
}

test "whenever its folder is renamed, an export that has opened it goes on" {
  operation = each(2..=60)
  with_tool(() => {
    _ = output_of("init s --size 3")
    _ = output_of("feed s --until 3")
    whole = output_of("export s")

    (printed, _) = sim.pause_at_file_operation(
      operation,
      1m,
      () => output_of("export s"),
      _ => main_host().run_function(() => io.rename("s", "moved")),
    )

    expect printed == whole
  })
}

test "a limit that the sample doesn't exceed gives the whole export" {
  log = """
    event,trial,participant,data
    trial,1,8,task=stroop
    trial,2,4,"first line
    second line"
    trial,3,8,task=flanker
    trial,4,6,"said ""left"", then right"
    trial,5,4,
    withdrawal,,8,

    """
  whole = export_header + """
    2,4,"first line
    second line"
    4,6,"said ""left"", then right"
    5,4,

    """
  with_tool(() => {
    expect output_of("init q --size 5 --seed 2") == ""
    expect output_of("export q --limit 3") == export_header
    expect run_command("ingest q -", input: log) == CommandResult {
      stdout: "size 5\nseed 2\narrivals 5\nrefused 0\n"
        + "withdrawals 1\npopulation 3\nsampled 3\nunpaired 2\nskipped 0\n",
    }

    for limit in [3, 1_000_000, 1 << 56] { expect output_of("export q --limit {limit}") == whole }
    expect output_of("export q --limit 4 --out few.csv") == "" and read_file("few.csv") == whole
    expect output_of("export q") == whole
  })
}

test "a limit that init wouldn't take as a size is a wrong command line" {
  limit = each("0", "-1", "72057594037927937", "99999999999999999999", "1.5", "all", "")
  with_tool(() => {
    _ = output_of("init q --size 5 --seed 2")
    result = run_command("export q --limit {limit}")
    expect result.exit_code == 2 and result.stdout == "" and result.stderr.contains("limit")
  })
}

type Few = Int where 1 <= it <= 12

// Data as it's written in both a log and an export.
table Cell  | csv: Str {
  plain     | "task=stroop"
  empty     | ""
  quoted    | `"said ""left"", then right"`
  two_lines | "\"first line\n1,2,second line\""
}

test "a limited export is that many of the whole export's rows, in order" (
  seed: Int,
  size: Few,
  limit: Few,
  trials: List<(Person, Cell)>,
  leaver: Person,
) {
  rows = List.filled_by(trials.size, at => "{at + 1},{trials[at].0},{trials[at].1.csv}\n")
  events = rows.map(row => "trial,{row}").join("") + "withdrawal,,{leaver},\n"
  with_tool(() => {
    _ = output_of("init s --size {size} --seed {seed}")
    expect send("s", events).exit_code == 0
    (whole, few) = (output_of("export s"), output_of("export s --limit {limit}"))

    sampled = rows_in(whole, rows)
    picked = sampled.filter(row => few.contains("\n{row}"))
    expect picked.size == min(limit, sampled.size) and few == export_header + picked.join("")
    expect output_of("export s --limit {limit} --out x.csv") == "" and read_file("x.csv") == few
  })
}

// Returns those of the rows that an export has, in its order.
fn rows_in(export: Str, rows: [Text]) -> List<Text> {
  found = rows.filter_map(row => (try export.find_bytes("\n{row}"), row))
  found.sorted().map(((_, row)) => row)
}

// They wouldn't be if picking used the same draws that chose the trials' slots.
test "the picks are spread evenly over the whole export" (seed: Int) {
  with_tool(() => {
    _ = output_of("init s --size 400 --seed {seed}")
    _ = output_of("feed s --until 4000")
    picked = Set.of(output_of("export s --limit 200").lines())
    first_half = output_of("export s").lines()[1..=200].count(row => picked.has(row))
    expect 70 <= first_half <= 130  // six standard deviations
  })
}

test "a limited export changes no file, and another folder with the same events repeats it" {
  with_tool(() => {
    for folder in ["s", "colleague"] { _ = output_of("init {folder} --size 40 --seed 3") }
    for until in [30, 60, 90] {
      _ = output_of("feed s --until {until} --active 3 --withdraw-every 25 --batch 20")
      before = files_in("s")
      expect output_of("export s --limit 7") == output_of("export s --limit 7")
      _ = output_of("export s --limit 5 --out x.csv")
      expect files_in("s") == before
    }

    _ = output_of("feed colleague --until 90 --active 3 --withdraw-every 25")
    expect report_of("s") == report_of("colleague")
    expect output_of("export s --limit 7") == output_of("export colleague --limit 7")
  })
}

fn files_in(folder: Path) -> List<(Text, List<u8>?)> {
  names_in(folder).map(name => (name, read_file_bytes("{folder}/{name}")))
}

test "whatever fails, a limited export is saved whole or not at all" {
  with_tool(() => {
    _ = output_of("init s --size 5")
    _ = output_of("feed s --until 9")
    write_file("x.csv", "old")
    check_all_or_nothing("export s --limit 2 --out x.csv")
  })
}

fn expect_damaged(problem: Str) {
  write_file("x.csv", "old")
  for options in ["--limit 1", "--limit 3", "--limit 1 --out x.csv"] {
    expect run_command("export s {options}") == failure("s/sample.pages is damaged: {problem}")
  }

  expect read_file("x.csv") == "old"
}

test "damage to any trial fails a limited export, whether or not it would be picked" {
  row = each(0..3)
  with_tool(() => {
    _ = output_of("init s --size 3")
    _ = output_of("feed s --until 3")
    toggle("s", :row(:slots, row))
    expect_damaged("row {row} doesn't match its checksum")
  })
}

test "a limited export fails if the slots have more or fewer trials than were counted" {
  (emptied, full) = each(("s", "other"), ("other", "s"))
  with_tool(() => {
    for (folder, person) in [(emptied, 1), (full, 2)] {
      _ = output_of("init {folder} --size 3")
      rows = List.filled_by(3, at => "trial,{at + 1},{person},a\n").join("")
      expect send(folder, rows).exit_code == 0
    }

    _ = output_of("withdraw {emptied} 1")
    replace_slots("s", bytes_of("other/sample.pages"))
    expect_damaged("it doesn't have the number of trials that the state file says")
  })
}

test "an export needs the rows of those who withdrew, but not everyone else's" {
  row = each(0..3)
  with_tool(() => {
    _ = output_of("init s --size 3")
    expect send("s", "trial,1,1,a\ntrial,2,2,b\ntrial,3,3,c\nwithdrawal,,2,\n").exit_code == 0
    toggle("s", :row(:participants, row))
    expect run_command("export s")
      == if row == 1 {
        failure("s/participants.pages is damaged: row 1 doesn't match its checksum")
      } else {
        CommandResult { stdout: "{export_header}1,1,a\n3,3,c\n" }
      }
  })
}
