// These tests put part of a backup into a sample, and run the real main on a simulated machine.
import server/scenarios { read_file, run_command, write_file }
import ./helpers {
  Person, bytes_of, export_header, failure, four_trials, output_of, send, with_tool,
}
import ./layout { TableFile, first_row_at, replace_slots }

with scenarios

test "a file from before a withdrawal can't bring its trials back" {
  file = each("state", "sample.pages", "participants.pages", "placements.pages")
  with_tool(() => {
    _ = output_of("init s --size 3")
    _ = output_of("feed s --until 3 --active 1")
    backup = bytes_of("s/{file}")
    _ = output_of("withdraw s 1")

    write_file("s/{file}", backup)
    blamed = if file == "state" { "participants.pages" } else { file }
    expect run_command("export s")
      == failure("s/{blamed} is damaged: it isn't from the same commit as the state file")
  })
}

const every_kind: List<Text> = [
  "",
  "--limit 1",
  "--limit 4",
  "--out x.csv",
  "--limit 1 --out x.csv",
]

test "a page of slots from before a withdrawal can't bring its trial back" {
  later = each("", "trial,5,5,e\n")
  with_tool(() => {
    _ = output_of("init s --size 4 --seed 1")
    expect send("s", four_trials).exit_code == 0
    backup = bytes_of("s/sample.pages")
    _ = output_of("withdraw s 1")
    expect send("s", later).exit_code == 0
    (right, whole) = (bytes_of("s/sample.pages"), output_of("export s"))

    replace_slots("s", backup)
    write_file("x.csv", "old")
    for options in every_kind {
      expect run_command("export s {options}")
        == failure("s/sample.pages is damaged: row 0 has a trial that was withdrawn")
    }

    expect read_file("x.csv") == "old"
    write_file("s/sample.pages", right)
    expect output_of("export s") == whole
  })
}

type LogStep = trial(Person) | withdrawal(Person)

// Returns the steps as a log's rows. Each trial's data says whose it is.
fn rows_of(steps: [LogStep], edit arrivals: Int) -> Text {
  var rows = ""
  for step in steps {
    match step {
      :trial(person) => {
        arrivals += 1
        rows.add("trial,{arrivals},{person},by {person}.\n")
      }
      :withdrawal(person) => rows.add("withdrawal,,{person},\n")
    }
  }

  rows
}

// Puts back from a backup those of a file's first rows that are marked, and leaves its stamp.
fn restore_rows(file: TableFile, backup: [u8], is_old: [Bool]) {
  var contents = bytes_of("s/{file.file_name}")
  for row in 0..is_old.size {
    (from, to) = (file.row_at(row), file.row_at(row + 1))
    if is_old[row] { contents[from..to].copy_from(backup[from..to]) }
  }

  write_file("s/{file.file_name}", contents)
}

test "whichever rows come from a backup, an export fails if any trial in the slots was withdrawn" (
  seed: Int,
  earlier: List<LogStep>,
  later: List<LogStep>,
  leaver: Person,
  old_slots: [Bool; 4],
  old_participants: [Bool; 10]?,
) {
  first = List.filled_by(10, person => LogStep.trial(person)) + earlier
  second = [LogStep.withdrawal(leaver)] + later
  withdrawn = List
    .filled_by(10, person => person)
    .filter(person => { (first + second).has(:withdrawal(person)) })

  with_tool(() => {
    _ = output_of("init s --size 4 --seed {seed}")
    var arrivals = 0
    expect send("s", rows_of(first, edit arrivals)).exit_code == 0
    (slots, participants) = (bytes_of("s/sample.pages"), bytes_of("s/participants.pages"))
    expect send("s", rows_of(second, edit arrivals)).exit_code == 0

    restore_rows(:slots, slots, old_slots)
    if old_participants is some(is_old) { restore_rows(:participants, participants, is_old) }

    if withdrawn.any(person => bytes_of("s/sample.pages").contains("by {person}.")) {
      for options in every_kind {
        result = run_command("export s {options}")
        expect result.exit_code == 1 and result.stdout == "" and result.stderr.contains("damaged")
      }

      expect read_file("x.csv") is none
    } else if old_participants is none {
      expect run_command("export s").exit_code == 0
    }
  })
}

// Trial 2 takes the only slot, and then the old slot lacks a sampled trial or has an extra one.
test "a withdrawal that meets slots from a backup is stuck, and can be finished after a repair" {
  (later, leaver) = each(("withdrawal,,1,\ntrial,2,2,b\n", 2), ("trial,2,2,b\nwithdrawal,,2,\n", 1))
  with_tool(() => {
    _ = output_of("init s --size 1 --seed 2")
    expect send("s", "trial,1,1,a\n").exit_code == 0
    backup = bytes_of("s/sample.pages")
    expect send("s", later).exit_code == 0
    right = bytes_of("s/sample.pages")
    expect not right.contains(backup[first_row_at..TableFile.slots.row_at(1)])

    replace_slots("s", backup)
    problem = "it doesn't have the number of trials that the state file says"
    expect run_command("withdraw s {leaver}") == failure("s/sample.pages is damaged: {problem}")
    write_file("s/sample.pages", right)
    expect run_command("export s").exit_code == 1

    _ = output_of("withdraw s {leaver}")
    expect output_of("export s") == export_header
  })
}

test "whichever slots come from a backup, later events succeed or report damage" (
  seed: Int,
  later: List<LogStep>,
  old_slots: [Bool; 4],
  last: List<LogStep>,
) {
  with_tool(() => {
    _ = output_of("init s --size 4 --seed {seed}")
    var arrivals = 0
    first = List.filled_by(5, person => LogStep.trial(person)) + [LogStep.withdrawal(0)]
    expect send("s", rows_of(first, edit arrivals)).exit_code == 0
    backup = bytes_of("s/sample.pages")
    expect send("s", rows_of(later, edit arrivals)).exit_code == 0
    restore_rows(:slots, backup, old_slots)

    everyone = List.filled_by(10, person => LogStep.withdrawal(person))
    result = send("s", rows_of(last + everyone, edit arrivals))
    expect result.exit_code == 0 or (result.exit_code == 1 and result.stderr.contains("damaged"))
  })
}
