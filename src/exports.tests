// These tests run limited exports through the real main, on a simulated machine.
import server/scenarios {
  CommandResult, check_all_or_nothing, read_file, read_file_bytes, run_command, write_file,
}
import ./helpers {
  bytes_of, export_header, failure, four_trials, names_in, output_of, report_of, send, with_tool,
}
import ./layout { TableFile, first_row_at, toggle }

with scenarios

test "a limit that the sample doesn't exceed gives the whole export" {
  log = """
    event,trial,participant,data
    trial,1,8,task=stroop
    trial,2,4,"first line
    second line"
    trial,3,8,task=flanker
    trial,4,6,"said ""left"", then right"
    trial,5,4,
    withdrawal,,8,

    """
  whole = export_header + """
    2,4,"first line
    second line"
    4,6,"said ""left"", then right"
    5,4,

    """
  with_tool(() => {
    expect output_of("init q --size 5 --seed 2") == ""
    expect output_of("export q --limit 3") == export_header
    expect run_command("ingest q -", input: log) == CommandResult {
      stdout: "size 5\nseed 2\narrivals 5\nrefused 0\n"
        + "withdrawals 1\npopulation 3\nsampled 3\nunpaired 2\nskipped 0\n",
    }

    for limit in [3, 1_000_000, 1 << 56] { expect output_of("export q --limit {limit}") == whole }
    expect output_of("export q --limit 4 --out few.csv") == "" and read_file("few.csv") == whole
    expect output_of("export q") == whole
  })
}

test "a limit that init wouldn't take as a size is a wrong command line" {
  limit = each("0", "-1", "72057594037927937", "99999999999999999999", "1.5", "all", "")
  with_tool(() => {
    _ = output_of("init q --size 5 --seed 2")
    result = run_command("export q --limit {limit}")
    expect result.exit_code == 2 and result.stdout == "" and result.stderr.contains("limit")
  })
}

type Few = Int where 1 <= it <= 12
type Person = Int where 0 <= it <= 9

// Data as it's written in both a log and an export.
table Cell  | csv: Str {
  plain     | "task=stroop"
  empty     | ""
  quoted    | `"said ""left"", then right"`
  two_lines | "\"first line\n1,2,second line\""
}

test "a limited export is that many of the whole export's rows, in order" (
  seed: Int,
  size: Few,
  limit: Few,
  trials: List<(Person, Cell)>,
  leaver: Person,
) {
  rows = List.filled_by(trials.size, at => "{at + 1},{trials[at].0},{trials[at].1.csv}\n")
  events = rows.map(row => "trial,{row}").join("") + "withdrawal,,{leaver},\n"
  with_tool(() => {
    _ = output_of("init s --size {size} --seed {seed}")
    expect send("s", events).exit_code == 0
    (whole, few) = (output_of("export s"), output_of("export s --limit {limit}"))

    sampled = rows_in(whole, rows)
    picked = sampled.filter(row => few.contains("\n{row}"))
    expect picked.size == min(limit, sampled.size) and few == export_header + picked.join("")
    expect output_of("export s --limit {limit} --out x.csv") == "" and read_file("x.csv") == few
  })
}

// Returns those of the rows that an export has, in its order.
fn rows_in(export: Str, rows: [Text]) -> List<Text> {
  found = rows.filter_map(row => (try export.find_bytes("\n{row}"), row))
  found.sorted().map(((_, row)) => row)
}

// They wouldn't be if picking used the same draws that chose the trials' slots.
test "the picks are spread evenly over the whole export" (seed: Int) {
  with_tool(() => {
    _ = output_of("init s --size 400 --seed {seed}")
    _ = output_of("feed s --until 4000")
    picked = Set.of(output_of("export s --limit 200").lines())
    first_half = output_of("export s").lines()[1..=200].count(row => picked.has(row))
    expect 70 <= first_half <= 130  // six standard deviations
  })
}

test "a limited export changes no file, and another folder with the same events repeats it" {
  with_tool(() => {
    for folder in ["s", "colleague"] { _ = output_of("init {folder} --size 40 --seed 3") }
    for until in [30, 60, 90] {
      _ = output_of("feed s --until {until} --active 3 --withdraw-every 25 --batch 20")
      before = files_in("s")
      expect output_of("export s --limit 7") == output_of("export s --limit 7")
      _ = output_of("export s --limit 5 --out x.csv")
      expect files_in("s") == before
    }

    _ = output_of("feed colleague --until 90 --active 3 --withdraw-every 25")
    expect report_of("s") == report_of("colleague")
    expect output_of("export s --limit 7") == output_of("export colleague --limit 7")
  })
}

fn files_in(folder: Path) -> List<(Text, List<u8>?)> {
  names_in(folder).map(name => (name, read_file_bytes("{folder}/{name}")))
}

test "whatever fails, a limited export is saved whole or not at all" {
  with_tool(() => {
    _ = output_of("init s --size 5")
    _ = output_of("feed s --until 9")
    write_file("x.csv", "old")
    check_all_or_nothing("export s --limit 2 --out x.csv")
  })
}

fn expect_damaged(problem: Str) {
  write_file("x.csv", "old")
  for options in ["--limit 1", "--limit 3", "--limit 1 --out x.csv"] {
    expect run_command("export s {options}") == failure("s/sample.pages is damaged: {problem}")
  }

  expect read_file("x.csv") == "old"
}

test "damage to any trial fails a limited export, whether or not it would be picked" {
  row = each(0..3)
  with_tool(() => {
    _ = output_of("init s --size 3")
    _ = output_of("feed s --until 3")
    toggle("s", :row(:slots, row))
    expect_damaged("row {row} doesn't match its checksum")
  })
}

// Gives the sample in s all the slots of another sample.pages, and leaves its stamp.
fn replace_slots(other: [u8]) {
  write_file("s/sample.pages", bytes_of("s/sample.pages")[..first_row_at] + other[first_row_at..])
}

test "a limited export fails if the slots have more or fewer trials than were counted" {
  (emptied, full) = each(("s", "other"), ("other", "s"))
  with_tool(() => {
    for (folder, person) in [(emptied, 1), (full, 2)] {
      _ = output_of("init {folder} --size 3")
      rows = List.filled_by(3, at => "trial,{at + 1},{person},a\n").join("")
      expect send(folder, rows).exit_code == 0
    }

    _ = output_of("withdraw {emptied} 1")
    replace_slots(bytes_of("other/sample.pages"))
    expect_damaged("it doesn't have the number of trials that the state file says")
  })
}

const every_kind: List<Text> = [
  "",
  "--limit 1",
  "--limit 4",
  "--out x.csv",
  "--limit 1 --out x.csv",
]

test "a page of slots from before a withdrawal can't bring its trial back" {
  later = each("", "trial,5,5,e\n")
  with_tool(() => {
    _ = output_of("init s --size 4 --seed 1")
    expect send("s", four_trials).exit_code == 0
    backup = bytes_of("s/sample.pages")
    _ = output_of("withdraw s 1")
    expect send("s", later).exit_code == 0
    (right, whole) = (bytes_of("s/sample.pages"), output_of("export s"))

    replace_slots(backup)
    write_file("x.csv", "old")
    for options in every_kind {
      expect run_command("export s {options}")
        == failure("s/sample.pages is damaged: row 0 has a trial that was withdrawn")
    }

    expect read_file("x.csv") == "old"
    write_file("s/sample.pages", right)
    expect output_of("export s") == whole
  })
}

type Step = trial(Person) | withdrawal(Person)

// Returns the steps as a log's rows. Each trial's data says whose it is.
fn rows_of(steps: [Step], edit arrivals: Int) -> Text {
  var rows = ""
  for step in steps {
    match step {
      :trial(person) => {
        arrivals += 1
        rows.add("trial,{arrivals},{person},by {person}.\n")
      }
      :withdrawal(person) => rows.add("withdrawal,,{person},\n")
    }
  }

  rows
}

// Puts back from a backup those of a file's first rows that are marked, and leaves its stamp.
fn restore_rows(file: TableFile, backup: [u8], is_old: [Bool]) {
  var contents = bytes_of("s/{file.file_name}")
  for row in 0..is_old.size {
    (from, to) = (file.row_at(row), file.row_at(row + 1))
    if is_old[row] { contents[from..to].copy_from(backup[from..to]) }
  }

  write_file("s/{file.file_name}", contents)
}

test "whichever rows come from a backup, an export fails if any trial in the slots was withdrawn" (
  seed: Int,
  earlier: List<Step>,
  later: List<Step>,
  leaver: Person,
  old_slots: [Bool; 4],
  old_participants: [Bool; 10]?,
) {
  first = List.filled_by(10, person => Step.trial(person)) + earlier
  second = [Step.withdrawal(leaver)] + later
  withdrawn = List
    .filled_by(10, person => person)
    .filter(person => { (first + second).has(:withdrawal(person)) })

  with_tool(() => {
    _ = output_of("init s --size 4 --seed {seed}")
    var arrivals = 0
    expect send("s", rows_of(first, edit arrivals)).exit_code == 0
    (slots, participants) = (bytes_of("s/sample.pages"), bytes_of("s/participants.pages"))
    expect send("s", rows_of(second, edit arrivals)).exit_code == 0

    restore_rows(:slots, slots, old_slots)
    if old_participants is some(is_old) { restore_rows(:participants, participants, is_old) }

    if withdrawn.any(person => bytes_of("s/sample.pages").contains("by {person}.")) {
      for options in every_kind {
        result = run_command("export s {options}")
        expect result.exit_code == 1 and result.stdout == "" and result.stderr.contains("damaged")
      }

      expect read_file("x.csv") is none
    } else if old_participants is none {
      expect run_command("export s").exit_code == 0
    }
  })
}

test "an export needs the rows of those who withdrew, but not everyone else's" {
  row = each(0..3)
  with_tool(() => {
    _ = output_of("init s --size 3")
    expect send("s", "trial,1,1,a\ntrial,2,2,b\ntrial,3,3,c\nwithdrawal,,2,\n").exit_code == 0
    toggle("s", :row(:participants, row))
    expect run_command("export s")
      == if row == 1 {
        failure("s/participants.pages is damaged: row 1 doesn't match its checksum")
      } else {
        CommandResult { stdout: "{export_header}1,1,a\n3,3,c\n" }
      }
  })
}

// Trial 2 takes the only slot, and then the old slot lacks a sampled trial or has an extra one.
test "a withdrawal that meets slots from a backup is stuck, and can be finished after a repair" {
  (later, leaver) = each(("withdrawal,,1,\ntrial,2,2,b\n", 2), ("trial,2,2,b\nwithdrawal,,2,\n", 1))
  with_tool(() => {
    _ = output_of("init s --size 1 --seed 2")
    expect send("s", "trial,1,1,a\n").exit_code == 0
    backup = bytes_of("s/sample.pages")
    expect send("s", later).exit_code == 0
    right = bytes_of("s/sample.pages")
    expect not right.contains(backup[first_row_at..TableFile.slots.row_at(1)])

    replace_slots(backup)
    problem = "it doesn't have the number of trials that the state file says"
    expect run_command("withdraw s {leaver}") == failure("s/sample.pages is damaged: {problem}")
    write_file("s/sample.pages", right)
    expect run_command("export s").exit_code == 1

    _ = output_of("withdraw s {leaver}")
    expect output_of("export s") == export_header
  })
}

test "whichever slots come from a backup, later events succeed or report damage" (
  seed: Int,
  later: List<Step>,
  old_slots: [Bool; 4],
  last: List<Step>,
) {
  with_tool(() => {
    _ = output_of("init s --size 4 --seed {seed}")
    var arrivals = 0
    first = List.filled_by(5, person => Step.trial(person)) + [Step.withdrawal(0)]
    expect send("s", rows_of(first, edit arrivals)).exit_code == 0
    backup = bytes_of("s/sample.pages")
    expect send("s", rows_of(later, edit arrivals)).exit_code == 0
    restore_rows(:slots, backup, old_slots)

    everyone = List.filled_by(10, person => Step.withdrawal(person))
    result = send("s", rows_of(last + everyone, edit arrivals))
    expect result.exit_code == 0 or (result.exit_code == 1 and result.stderr.contains("damaged"))
  })
}
