// These tests run the real main on a simulated machine.
import sim
import server/scenarios {
  CommandResult, check_all_or_nothing, check_concurrent, count_files_containing, main_host,
  power_loss, run_command, start_command, write_file,
}
import ./helpers { failure, log_header, output_of, report_of, send, with_tool, write_old_sample }
import ./made_up

with scenarios

fn bad_row(line: Int, problem: Str) -> CommandResult {
  failure("line {line}: {problem}; any later withdrawals weren't applied")
}

test "overlapping logs, a gap and a half-written row" {
  longest = "é".repeat(53)
  with_tool(() => {
    _ = output_of("init r --size 6 --seed 1")
    write_file(
      "day1.csv",
      log_header + """
        trial,1,42,"task=stroop, response_ms=512"
        trial,2,7,"said ""left"", then right"
        trial,3,42,task=flanker
        trial,4,0," café
        second line "
        trial,5,9,task=n-back
        trial,6,7,
        trial,7,9,task=stroop
        withdrawal,,42,
        trial,8,42,too late

        """,
    )
    expect output_of("ingest r day1.csv")
      == "size 6\nseed 1\narrivals 8\nrefused 1\n"
        + "withdrawals 1\npopulation 5\nsampled 4\nunpaired 2\nskipped 0\n"

    day2 = "\u{feff}{log_header}" + """
      trial,6,7,
      withdrawal,,9,
      trial,7,9,task=stroop
      withdrawal,,42,
      trial,8,42,too late
      trial,9,11,{longest}
      trial,10,9,too late
      trial,11,9223372036854775807,=1+1
      trial,11,5,not compared
      trial,12,12,task=flanker


      """
    expect run_command("ingest r - --batch 2", input: day2.replace("\n", "\r\n")) == CommandResult {
      stdout: "size 6\nseed 1\narrivals 12\nrefused 2\n"
        + "withdrawals 2\npopulation 6\nsampled 5\nunpaired 1\nskipped 4\n",
    }

    day3 =
      "trial,13,13,before the gap\nwithdrawal,,12,\ntrial,15,13,after the gap\nwithdrawal,,7,\n"
    expect send("r", day3) == bad_row(4, "expected trial 14, so this row would leave a gap")
    expect send("r", "trial,14,13,whole\ntrial,15,13,half writ")
      == bad_row(3, "the last row has no line ending, and may be half written")
    expect run_command("feed r --until 100 --withdraw-every 1")
      == failure("that folder has real trials")
    expect output_of("status r")
      == "size 6\nseed 1\narrivals 14\nrefused 2\n"
        + "withdrawals 3\npopulation 7\nsampled 6\nunpaired 0\n"
    expect output_of("export r") == """
      trial,participant,data
      11,9223372036854775807,=1+1
      2,7,"said ""left"", then right"
      13,13,before the gap
      4,0," café
      second line "
      9,11,{longest}
      6,7,

      """
  })
}

test "a second header stops a log, and all that came before it is kept" {
  log = """
    "event",trial,participant,data
    trial,1,7,a
    "trial","02","008",b
    trial,3,9,c
    trial,4,7,d
    trial,5,8,e
    trial,6,9,f
    withdrawal,,007,
    trial,7,10,g
    trial,8,7,late
    trial,9,10,h
    trial,10,8,i
    event,trial,participant,data
    withdrawal,,8,

    """
  with_tool(() => {
    expect output_of("init t --size 4 --seed 3") == ""
    expect run_command("ingest t -", input: log)
      == bad_row(13, "the event isn't trial or withdrawal")

    // None of these changes the sample.
    expect output_of("init t --size 4 --seed 3") == ""
    expect run_command("init t --size 5 --seed 3")
      == failure("that folder has a sample already, of size 4 and seed 3")
    expect run_command("export t --out t/state")
      == failure("--out can't be inside the sample's folder")

    expect output_of("status t")
      == "size 4\nseed 3\narrivals 10\nrefused 1\n"
        + "withdrawals 1\npopulation 7\nsampled 4\nunpaired 0\n"
    expect output_of("export t --limit 2") == "trial,participant,data\n10,8,i\n2,8,b\n"
    expect output_of("export t") == "trial,participant,data\n10,8,i\n2,8,b\n3,9,c\n6,9,f\n"
  })
}

// Returns the rows of a log that has a feed's events.
fn rows_of_feed(seed: Int, until: Size) -> List<Text> {
  plan = made_up.Plan { until, active: 9, withdraw_every: 15 }
  var events = made_up.Feed.new(seed, plan, 0), rows = List<Text>()
  while events.next() is some(event) {
    rows.push(match event {
      :trial(trial) => "trial,{trial.number},{trial.participant},{trial.data}\n"
      :withdrawal(participant) => "withdrawal,,{participant},\n"
    })
  }

  rows
}

// Makes an empty sample in s, and one in `fed` that has had the feed of `rows_of_feed`.
fn make_empty_and_fed(seed: Int, until: Size) {
  for folder in ["s", "fed"] { _ = output_of("init {folder} --size 12 --seed {seed}") }
  _ = output_of("feed fed --until {until} --active 9 --withdraw-every 15")
}

type Batch = Int where it >= 10

test "a log of a feed's events gives that feed's sample, however it's split and resent" (
  seed: Int,
  pieces: [(u8, u8); 3],
  batch: Batch,
) {
  rows = rows_of_feed(seed, 100)
  with_tool(() => {
    make_empty_and_fed(seed, 100)
    var sent = 0
    for at, (start, more) in pieces {
      from = start % (sent + 1)
      to = if at == pieces.size - 1 { rows.size } else { sent + more % 50 }
      repeats = rows[from..sent].count(row => row.starts_with("trial"))
      result = send("s", rows[from..to].join(""), "--batch {batch}")
      expect result == CommandResult { stdout: "{output_of("status s")}skipped {repeats}\n" }
      sent = to
    }

    expect report_of("s") == report_of("fed")
  })
}

test "whatever fails, sending a log again gives the sample of one that wasn't interrupted" {
  with_tool(() => {
    make_empty_and_fed(1, 40)
    write_file("log.csv", log_header + rows_of_feed(1, 40).join(""))
    _ = simulate(() => run_command("ingest s log.csv --batch 30"))
    _ = output_of("ingest s log.csv")
    power_loss()
    expect report_of("s") == report_of("fed")
  })
}

test "whatever fails, a folder's kind is saved with its first trial" {
  with_tool(() => {
    _ = output_of("init s --size 3")
    log = "{log_header}trial,1,1,a\n"
    check_all_or_nothing("ingest s -", input: log, reads: ["feed s --until 0", "export s"])
  })
}

test "an ingest and another command at once act as if one ran after the other" {
  other = each("ingest s -", "withdraw s 1", "feed s --until 3")
  with_tool(() => {
    _ = output_of("init s --size 3")
    check_concurrent(
      "ingest s -",
      other,
      reads: ["status s", "export s"],
      first_input: "{log_header}trial,1,1,a\ntrial,2,2,b\n",
      second_input: "{log_header}trial,1,1,a\n",
    )
  })
}

test "the first bad row is the one that stops a log, even if it's a repeat" {
  (rows, problem) = each(
    ("trial,1,x,a\ntrial,3,1,c\n", event_log.Problem.bad_participant.message),
    ("trial,3,1,c\ntrial,1,x,a\n", "expected trial 2, so this row would leave a gap"),
    ("trial,18446744073709551618,1,c\n", "expected trial 2, so this row would leave a gap"),
  )

  with_tool(() => {
    _ = output_of("init s --size 3")
    expect send("s", "trial,1,1,a\n{rows}trial,2,1,b\nwithdrawal,,1,\n") == bad_row(3, problem)
    expect output_of("export s") == "trial,participant,data\n1,1,a\n"
  })
}

test "a missing sample, file or header applies nothing" {
  with_tool(() => {
    expect send("s", "") == failure("there's no sample in that folder; make one with init")
    _ = output_of("init s --size 3")
    empty = output_of("status s")
    expect run_command("ingest s log.csv") == failure("log.csv: no such file or folder")
    expect run_command("ingest s -", input: "withdrawal,,1,\ntrial,1,1,a\n")
      == bad_row(1, "the log has to begin with the header event,trial,participant,data")
    expect send("s", "") == CommandResult { stdout: "{empty}skipped 0\n" }
  })
}

test "a folder from the first version has made-up trials" {
  with_tool(() => {
    write_old_sample("s")
    before = report_of("s")
    expect send("s", "withdrawal,,7,\n") == failure("that folder has made-up trials")
    expect report_of("s") == before
  })
}

fn has_count(line: Str) -> Bool { output_of("status s").lines().has(line) }

test "a live log's rows are saved within a second, wherever it stalls" {
  log = "\u{feff}{log_header}trial,1,1,a\r\ntrial,2,2,\"é\r\n\"\"\"\r\n"
  stall = each(0..log.size)
  with_tool(() => {
    _ = output_of("init s --size 3")
    live = start_command("ingest s -")
    live.type_bytes(log.bytes[..stall])
    _ = tasks.sleep(1s)
    expect has_count(if log.bytes[..stall].contains("a\r\n") { "arrivals 1" } else { "arrivals 0" })

    live.type_bytes(log.bytes[stall..])
    _ = tasks.sleep(1s)
    live.signal(:kill)
    expect output_of("export s") == "trial,participant,data\n1,1,a\n2,2,\"é\r\n\"\"\"\n"
  })
}

test "a trickle doesn't put off saving a row" {
  drop = each("\n", "0", "withdrawal,,2,\n")
  with_tool(() => {
    _ = output_of("init s --size 3")
    live = start_command("ingest s -")
    live.type_text("{log_header}trial,1,1,a\n")
    for _ in 0..20 {
      _ = tasks.sleep(50ms)
      live.type_text(drop)
    }

    live.signal(:kill)
    expect has_count("arrivals 1")
  })
}

test "a live ingest goes on from what other commands did, in the folder that it began with" {
  with_tool(() => {
    _ = output_of("init s --size 9")
    live = start_command("ingest s -")
    live.type_text("{log_header}trial,1,1,secret\ntrial,1,1,secret\ntrial,2,")
    _ = tasks.sleep(1s)
    _ = output_of("withdraw s 1")
    expect send("s", "trial,2,2,b\ntrial,3,3,c\n").exit_code == 0
    main_host().run_function(() => io.rename("s", "moved"))
    _ = output_of("init s --size 9")

    live.type_text("2,secret\ntrial,4,1,secret\ntrial,5,2,e\n")
    live.close_input()
    expect live.wait_for_exit(1s) == 0
    expect live.stdout() == "{output_of("status moved")}skipped 2\n"
    expect output_of("export moved") == "trial,participant,data\n2,2,b\n3,3,c\n5,2,e\n"
    expect has_count("arrivals 0") and count_files_containing("secret") == 0
  })
}

test "an ingest is refused if a feed takes the folder while it waits, or before it waits" {
  with_tool(() => {
    _ = output_of("init s --size 3")
    early = start_command("ingest s -")
    _ = tasks.sleep(1s)
    fed = output_of("feed s --until 1")
    early.type_text("{log_header}withdrawal,,1,\ntrial,2,2,b\n")
    for live in [early, start_command("ingest s -")] {
      expect live.wait_for_exit(1s) == 1
      expect live.stderr() == "sample: that folder has made-up trials\n"
    }

    expect output_of("status s") == fed
  })
}

test "a bad row stops a live log without waiting for more of it" {
  bad = each("trial,3,1,a\n", "trial,2,1,a\"b\n", "a".repeat(1001), "\"{"\n".repeat(1000)}")
  with_tool(() => {
    _ = output_of("init s --size 3")
    live = start_command("ingest s -")
    live.type_text("{log_header}trial,1,1,a\n{bad}")
    expect live.wait_for_exit(1s) == 1 and live.stderr().contains("line 3:")
    expect has_count("arrivals 1")
  })
}

// Returns a log of 150 KB, which takes several reads. Each trial's data says whose it is.
fn day_log(first_trial: Int, first_participant: Int) -> Text {
  rows = List.filled_by(1200, at => {
    participant = first_participant + at / 25
    "trial,{first_trial + at},{participant},{"by {participant} ".repeat(12)}\n"
  })

  log_header + rows.join("")
}

// Ingests today.csv into s, and calls `change` at one of the file operations after it's opened.
fn ingest_during(operation: Int, change: concurrent fn()) -> CommandResult {
  (result, _) = sim.pause_at_file_operation(
    10 + operation,
    1m,
    () => run_command("ingest s today.csv"),
    _ => main_host().run_function(change),
  )

  result
}

// As `cp` does, this keeps the file and replaces its contents.
fn copy_over_log(contents: [u8]) {
  file = io.open_to_write("today.csv")
  file.resize(0)
  file.write_at(0, contents)
}

const log_changed = "today.csv: the log changed while it was being read; send the original again"

test "a log that's overwritten as it's read leaves no spliced trial" {
  operation = each(0..50)
  (day1, day2) = (day_log(1, 1000), day_log(1201, 2000))
  with_tool(() => {
    for folder in ["calm", "s"] { _ = output_of("init {folder} --size 1200") }
    write_file("today.csv", day1)
    _ = output_of("ingest calm today.csv")

    result = ingest_during(operation, () => copy_over_log(day2))
    expect run_command("ingest s -", input: day1).exit_code == 0
    expect report_of("s") == report_of("calm")
    expect result == failure(log_changed) or (result.exit_code == 0 and operation > 0)
    expect result.exit_code == 0 or operation < 49  // So every read has had its turn.
  })
}

type Operation = Int where 0 <= it < 50
type RowCount = Int where 0 <= it <= 1200
type Offset = Int where 0 <= it <= 160_000

// The other log has the same trial numbers, so no gap gives it away, and rows of the same size.
type Change =
  | copied_over(same_rows: RowCount, extra_rows: u8)
  | being_copied_over(so_far: Offset)
  | being_written_in_place(so_far: Offset)
  | cut_short(size: Offset)
  | grown
  | rotated
  | written_again

fn make_change(change: Change, log: Str) {
  other = day_log(1, 2000)
  file = io.open_to_write("today.csv")
  match change {
    :copied_over(same_rows, extra_rows) => {
      lines = log.lines()[..=same_rows] + other.lines()[same_rows + 1..]
      copy_over_log("{lines.join("\n")}\n{"withdrawal,,1000,\n".repeat(extra_rows)}")
    }
    :being_copied_over(so_far) => copy_over_log(other.first_bytes(so_far))
    :being_written_in_place(so_far) => file.write_at(0, other.first_bytes(so_far))
    :cut_short(size) => file.resize(min(size, log.size))
    :grown => file.write_at(log.size, "withdrawal,,1000,\ntrial,12")
    :rotated => {
      io.rename("today.csv", "yesterday.csv")
      io.save("today.csv", other)
    }
    :written_again => file.write_at(0, log)
  }
}

test "however a log changes as it's read, only its own rows are saved" (
  change: Change,
  operation: Operation,
) {
  log = day_log(1, 1000)
  whole = log.replace("event,", "").replace("\ntrial,", "\n")
  with_tool(() => {
    _ = output_of("init s --size 1200")
    write_file("today.csv", log)
    result = ingest_during(operation, () => make_change(change, log))
    if result.exit_code == 0 or change is :grown | :rotated | :written_again {
      expect result.exit_code == 0 and output_of("export s") == whole
    } else {
      expect result == failure(log_changed) and whole.starts_with(output_of("export s"))
    }
  })
}
