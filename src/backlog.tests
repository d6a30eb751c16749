// The tests of stuck withdrawals, through the real main on a simulated machine. They come in three
// groups, by the command that's stuck: a `withdraw`, a log or a feed.
//
// The sample in d meets damage, and the one in calm gets the same commands without any.
import tasks
import server/scenarios {
  CommandResult, HostProcess, check_concurrent, power_loss, read_file, remove_file, run_command,
  set_disk_fault, start_command, write_file,
}
import ./helpers {
  before_advice, bytes_of, failure, four_trials, log_header, names_in, output_of, report_of, send,
  stuck, with_tool,
}
import ./layout { Spot, first_row_at, invert_byte, toggle }

with scenarios

// Makes both samples, and feeds them. Participants take part one at a time, with 25 trials each.
fn make_fed_pair(size: Int, seed: Int, until: Int) {
  for folder in ["calm", "d"] {
    _ = output_of("init {folder} --size {size} --seed {seed}")
    _ = output_of("feed {folder} --until {until} --active 1")
  }
}

// Makes both samples, and sends them a log.
fn make_real_pair(size: Int, rows: Str = four_trials) {
  for folder in ["calm", "d"] {
    _ = output_of("init {folder} --size {size} --seed 1")
    expect send(folder, rows).exit_code == 0
  }
}

// Where these are used, only participant 1's withdrawal reads them.
const first_slot = Spot.row(:slots, 0)
const first_placement = Spot.row(:placements, 0)
const second_placement = Spot.row(:placements, 1)

fn start_live_log() -> HostProcess {
  live = start_command("ingest d -")
  type_and_pause(live, log_header)
  live
}

fn type_and_pause(live: HostProcess, rows: Str) {
  live.type_text(rows)
  _ = tasks.sleep(1s)
}

// Expects that the sample in d exports nothing, on account of this participant.
fn expect_no_export(participant: Int) {
  write_file("x.csv", "old")
  for options in ["", "--out x.csv", "--limit 1", "--limit 1 --out x.csv"] {
    result = run_command("export d {options}")
    expect result.exit_code == 1 and result.stdout == ""
    expect result.stderr.contains("participant {participant}'s withdrawal")
  }

  expect read_file("x.csv") == "old"
}

// Returns the commands that `export` asks for, in its order.
fn advice() -> List<Text> {
  message = run_command("export d").stderr
  listed = message.trim().strip_prefix("sample: {before_advice} ") else return []
  listed.split_text(", then ").map(command => copy command)
}

// Runs a command that `export` asked for, which may be that of `long_log` or `three_leaver_feed`.
fn run_again(command: Str) -> CommandResult {
  if command.starts_with("the ingest") { return send("d", long_log) }
  if command.starts_with("the feed") { return run_command("feed d {three_leaver_feed}") }
  run_command("withdraw d {command.trim_prefix("participant ").trim_suffix("'s withdrawal")}")
}

fn expect_advice_gives_calm_sample() {
  for command in advice() { expect run_again(command).exit_code == 0 }
  expect report_of("d") == report_of("calm") and names_in("d") == names_in("calm")
}

// What else may be damaged when a stuck command is run again.
type MoreDamage = slot_of(OtherPerson) | participant_row(ParticipantRow) | state_file
type ParticipantRow = Int where 0 <= it <= 6

// The participants' first slots are `slots_apart` from each other.
fn MoreDamage.spot(self, slots_apart: Int = 1) -> Spot {
  match self {
    :slot_of(person) => :row(:slots, slots_apart * (person - 1))
    :participant_row(row) => :row(:participants, row)
    :state_file => :state
  }
}

// A `withdraw` is stuck.

test "after a withdrawal fails on damage, its trials aren't exported" {
  spot: Spot = each(second_placement, :last_placement(0))
  with_tool(() => {
    _ = output_of("init d --size 60 --seed 7")
    _ = output_of("feed d --until 50 --active 1")
    toggle("d", spot)
    expect run_command("withdraw d 1").exit_code == 1
    expect_no_export(1)
  })
}

type FileHarm = first_byte | first_row | last_row | cut_short | emptied | removed

fn do_harm(path: Str, harm: FileHarm) {
  contents = bytes_of(path)
  last = contents.find_last_where(byte => byte != 0) else panic("it isn't blank")
  match harm {
    :first_byte => invert_byte(path, 0)
    :first_row => invert_byte(path, min(first_row_at, last))
    :last_row => invert_byte(path, last)
    :cut_short => write_file(path, contents[..last])
    :emptied => write_file(path, [])
    :removed => remove_file(path)
  }
}

test "whatever damage a withdrawal meets, nothing is exported until it has been run again" {
  name = each("state", "sample.pages", "participants.pages", "placements.pages")
  harm = each(FileHarm.all)
  with_tool(() => {
    // Participant 1 has every row, so their withdrawal meets any damage.
    make_fed_pair(size: 9, seed: 1, until: 5)
    whole = bytes_of("d/{name}")
    do_harm("d/{name}", harm)
    expect run_command("withdraw d 1").exit_code == 1
    power_loss()
    expect_no_export(1)

    write_file("d/{name}", whole)
    expect_no_export(1)
    for (verb, options) in [("withdraw", "1"), ("feed", "--until 40"), ("export", "")] {
      expect output_of("{verb} d {options}") == output_of("{verb} calm {options}")
    }
  })
}

// Makes two samples that are alike, but that in d, participant 1's withdrawal will meet damage.
fn make_damaged_pair() {
  make_fed_pair(size: 60, seed: 7, until: 50)
  toggle("d", second_placement)
}

test "stuck withdrawals are finished in order, and nothing else changes the sample first" {
  with_tool(() => {
    make_damaged_pair()
    expect run_command("withdraw d 1")
      == failure("d/placements.pages is damaged: row 1 doesn't match its checksum")
    both = stuck("participant 1's withdrawal, then participant 2's withdrawal")
    expect run_command("withdraw d 2") == both
    expect run_command("withdraw d 1").exit_code == 1

    toggle("d", second_placement)
    for command in ["withdraw d 2", "feed d --until 60", "export d"] {
      expect run_command(command) == both
    }

    expect output_of("status d") == output_of("status calm")
    expect output_of("withdraw d 1") == output_of("withdraw calm 1")
    expect_no_export(2)
    expect output_of("withdraw d 2") == output_of("withdraw calm 2")
    expect report_of("d") == report_of("calm") and names_in("d") == names_in("calm")
  })
}

test "whatever fails while a stuck withdrawal is run again, its trials aren't exported" {
  with_tool(() => {
    make_damaged_pair()
    expect run_command("withdraw d 1").exit_code == 1
    toggle("d", second_placement)
    _ = output_of("withdraw calm 1")

    _ = simulate(() => run_command("withdraw d 1"))
    power_loss()
    expect run_command("export d").stdout.lines().all(row => not row.contains(",1,"))
    expect run_command("withdraw d 1").exit_code == 0
    expect report_of("d") == report_of("calm")
  })
}

test "a withdrawal that can't be recorded as stuck says so" {
  with_tool(() => {
    make_damaged_pair()
    set_disk_fault(:error)
    result = run_command("withdraw d 1")
    expect result.exit_code == 1
      and result.stderr.contains("checksum, and exports may not be stopped")
  })
}

test "a withdraw that gets stuck stops a live ingest" {
  with_tool(() => {
    make_real_pair(size: 9)
    live = start_command("ingest d -")
    _ = tasks.sleep(1s)
    toggle("d", first_placement)
    expect run_command("withdraw d 1").exit_code == 1
    live.type_text("{log_header}trial,5,5,e\n")
    expect live.wait_for_exit(1s) == 1
    expect output_of("status d") == output_of("status calm")
  })
}

test "an ingest that starts while one stuck withdraw is run again doesn't get ahead of the next" {
  with_tool(() => {
    make_real_pair(size: 4)
    toggle("d", :state)
    for person in [1, 2] { expect run_command("withdraw d {person}").exit_code == 1 }
    toggle("d", :state)

    check_concurrent(
      "withdraw d 1",
      "ingest d -",
      reads: ["status d"],
      second_input: "{log_header}trial,5,2,e\n",
    )
  })
}

// A log's withdrawal is stuck.

// Participant 3 withdraws at the same trial as participant 1, and just before.
const second_day = "trial,4,4,d\ntrial,5,5,e\nwithdrawal,,3,\nwithdrawal,,1,\ntrial,6,2,f\n"

test "a log's withdrawal that meets damage is stuck, and no other log gets ahead of it" {
  batch = each(1, 1000)
  other = each("trial,6,2,f\n", "withdrawal,,2,\n", "{four_trials}withdrawal,,3,\nwithdrawal,,4,\n")
  with_tool(() => {
    make_real_pair(size: 9)
    toggle("d", first_placement)
    for _ in 0..2 {
      expect send("d", second_day, "--batch {batch}")
        == failure("d/placements.pages is damaged: row 0 doesn't match its checksum")
    }

    toggle("d", first_placement)
    expect send("d", other) == stuck("the ingest with participant 1's withdrawal after trial 5")
    expect run_command("feed d --until 9") == failure("that folder has real trials")
    expect_no_export(1)
    for folder in ["calm", "d"] { expect send(folder, second_day).exit_code == 0 }
    expect report_of("d") == report_of("calm") and names_in("d") == names_in("calm")
  })
}

test "whatever else fails as a log meets damage, sending it again gives the same sample" {
  with_tool(() => {
    make_real_pair(size: 9)
    expect send("calm", second_day).exit_code == 0
    toggle("d", first_placement)
    _ = simulate(() => send("d", second_day))

    // The simulation may cut the power after the next command too, so that has to be this one.
    toggle("d", first_placement)
    expect send("d", second_day).exit_code == 0
    expect report_of("d") == report_of("calm")
  })
}

test "a live log's withdrawal is stuck if the sample is too damaged to open" {
  (name, is_before_start) = (each("state", "sample.pages"), each(false, true))
  rows = "withdrawal,,1,\nwithdrawal,,3,\ntrial,5,5,e\n"
  with_tool(() => {
    make_real_pair(size: 9)
    if is_before_start { invert_byte("d/{name}", 0) }
    live = start_command("ingest d -")
    _ = tasks.sleep(1s)
    if not is_before_start { invert_byte("d/{name}", 0) }
    live.type_text(log_header + rows)
    expect live.wait_for_exit(1s) == 1

    invert_byte("d/{name}", 0)
    expect send("d", "trial,5,5,e\n") == stuck("the ingest with participant 1's withdrawal")
    expect_no_export(1)
    expect send("d", rows) == send("calm", rows)
    expect report_of("d") == report_of("calm")
  })
}

test "a withdraw that's stuck behind a log comes after all of it, however the log pauses" {
  with_tool(() => {
    make_real_pair(size: 9)
    toggle("d", first_placement)
    expect send("d", second_day).exit_code == 1 and run_command("withdraw d 2").exit_code == 1
    toggle("d", first_placement)

    live = start_command("ingest d -")
    for line in (log_header + second_day).lines() { type_and_pause(live, "{line}\n") }
    live.close_input()
    expect live.wait_for_exit(1s) == 0 and send("calm", second_day).exit_code == 0
    expect_no_export(2)
    expect send("d", "trial,7,7,g\n") == stuck("participant 2's withdrawal")
    expect output_of("withdraw d 2") == output_of("withdraw calm 2")
    expect report_of("d") == report_of("calm")
  })
}

test "a withdrawal that's lost to damage that a trial meets doesn't stop exports" {
  with_tool(() => {
    make_real_pair(size: 9)
    toggle("d", :row(:participants, 1))  // participant 2's row
    expect send("d", second_day).exit_code == 1
    expect report_of("d") == report_of("calm")

    toggle("d", :row(:participants, 1))
    expect send("d", second_day) == send("calm", second_day)
    expect report_of("d") == report_of("calm")
  })
}

test "a withdraw that gets stuck while a log is being resent doesn't stop that log" {
  with_tool(() => {
    make_real_pair(size: 4)
    toggle("d", first_slot)
    expect send("d", "withdrawal,,1,\n").exit_code == 1
    toggle("d", first_slot)

    live = start_live_log()
    expect run_command("withdraw d 3").exit_code == 1
    for row in ["withdrawal,,1,\n", "withdrawal,,2,\n"] { type_and_pause(live, row) }
    live.close_input()
    expect live.wait_for_exit(1s) == 0

    expect run_command("export d") == stuck("participant 3's withdrawal")
    _ = output_of("withdraw d 3")
    expect output_of("export d") == "trial,participant,data\n4,4,d\n"
  })
}

const two_leave = "withdrawal,,1,\nwithdrawal,,2,\n"
const four_arrive = "trial,5,5,e\ntrial,6,6,f\ntrial,7,7,g\ntrial,8,8,h\n"

test "a resent log that gets stuck again stays ahead of a withdraw that was behind it" {
  is_damaged = each(false, true)
  with_tool(() => {
    make_real_pair(size: 4)
    if is_damaged {
      for row in [0, 1] { toggle("d", :row(:slots, row)) }
      expect send("d", two_leave + four_arrive).exit_code == 1
      expect run_command("withdraw d 3").exit_code == 1
      toggle("d", first_slot)
      expect send("d", two_leave + four_arrive).exit_code == 1
      toggle("d", :row(:slots, 1))

      refusal = stuck(
        "the ingest with participant 2's withdrawal after trial 4, "
          + "then participant 3's withdrawal"
      )
      for command in ["export d", "withdraw d 3"] { expect run_command(command) == refusal }
      for rows in [four_arrive, "withdrawal,,1,\n{four_arrive}", "withdrawal,,4,\n"] {
        expect send("d", rows) == refusal
      }
    }

    start = "size 4\nseed 1\narrivals 8\nrefused 0\n"
    expect send("d", two_leave + four_arrive) == CommandResult {
      stdout: "{start}withdrawals 2\npopulation 6\nsampled 4\nunpaired 0\nskipped 0\n",
    }

    expect output_of("withdraw d 3")
      == "{start}withdrawals 3\npopulation 5\nsampled 3\nunpaired 1\n"
    expect output_of("export d") == "trial,participant,data\n6,6,f\n5,5,e\n8,8,h\n"
  })
}

const long_log = "trial,13,7,b\nwithdrawal,,1,\ntrial,14,7,c\nwithdrawal,,2,\n"
  + "withdrawal,,3,\ntrial,15,8,d\ntrial,16,8,e\n"

// Leaves that log stuck in d. Each participant has two slots, so a withdrawal can be stuck when
// part of it has been saved.
fn make_stuck_log(options: Str = "") {
  make_real_pair(
    size: 12,
    rows: List.filled_by(12, at => "trial,{at + 1},{at % 6 + 1},a\n").join(""),
  )
  expect send("calm", long_log).exit_code == 0
  toggle("d", first_slot)
  expect send("d", long_log, options).exit_code == 1
  toggle("d", first_slot)
}

// Anyone but participant 1, whose withdrawal is the first to be stuck.
type OtherPerson = Int where 2 <= it <= 8

// What may start while a log's withdrawal is stuck.
type Intruder = withdraw(OtherPerson) | log_with_trial | log_with_withdrawal

// A `withdraw` is run on both samples, once. No other log may change anything.
fn intrude(intruder: Intruder, edit withdrawn: Set<Int>) {
  if advice().is_empty() { return }

  before = run_command("status d").stdout
  match intruder {
    :withdraw(person) => if withdrawn.add(person) {
      _ = run_command("withdraw d {person}")
      expect run_command("withdraw calm {person}").exit_code == 0
    }
    :log_with_trial => {
      rows = List.filled_by(17, at => "trial,{at + 1},9,other\n").join("")
      expect send("d", rows).exit_code == 1 and run_command("status d").stdout == before
    }
    :log_with_withdrawal => {
      expect send("d", "withdrawal,,9,\n").exit_code == 1
      expect run_command("status d").stdout == before
    }
  }
}

test "whatever starts as a log is resent, and wherever that's killed, the advice gives the same sample" (
  is_partly_saved: Bool,
  before_start: Intruder?,
  before_row: [Intruder?; 7],
  killed_at: u8?,
) {
  with_tool(() => {
    make_stuck_log(if is_partly_saved { "--batch 1" } else { "" })

    var withdrawn = Set<Int>()
    if before_start is some(intruder) { intrude(intruder, edit withdrawn) }
    live = start_live_log()
    for at, row in long_log.lines() {
      if before_row[at] is some(intruder) { intrude(intruder, edit withdrawn) }
      if killed_at is some(moment) and moment % 7 == at and not advice().is_empty() {
        live.signal(:kill)
        return expect_advice_gives_calm_sample()
      }

      type_and_pause(live, "{row}\n")
    }

    live.close_input()
    expect live.wait_for_exit(1s) == 0
    expect advice().all(command => command.starts_with("participant"))
    expect_advice_gives_calm_sample()
  })
}

type Pace = at_once | small_batches | row_by_row

// The log is sent again while there's other damage, or something else starts between tries.
type Setback = resend(MoreDamage, Pace) | intrude(Intruder)
type Setbacks = List<Setback> where it.size <= 8

fn resend(pace: Pace) {
  match pace {
    :at_once => _ = send("d", long_log)
    :small_batches => _ = send("d", long_log, "--batch 1")
    :row_by_row => {
      live = start_live_log()
      for row in long_log.lines() { type_and_pause(live, "{row}\n") }
      live.close_input()
      expect live.wait_for_exit(1s) is not none
    }
  }
}

test "whatever more damage a resent log meets, the advice gives the same sample" (
  setbacks: Setbacks,
) {
  with_tool(() => {
    make_stuck_log()

    var withdrawn = Set<Int>()
    intrude(:withdraw(4), edit withdrawn)
    for setback in setbacks {
      match setback {
        :intrude(intruder) => intrude(intruder, edit withdrawn)
        :resend(damage, pace) => if advice()[0].starts_with("the ingest") {
          toggle("d", damage.spot())
          resend(pace)
          toggle("d", damage.spot())
        }
      }
    }

    expect_advice_gives_calm_sample()
  })
}

// A feed's withdrawal is stuck.

// Participant 1 withdraws after trial 61.
const one_leaver_feed = "--until 90 --active 1 --withdraw-every 62"

test "a feed that's stuck on a withdrawal goes on to the same sample" {
  batch = each(1, 1000)
  with_tool(() => {
    make_damaged_pair()
    expect run_command("feed d {one_leaver_feed} --batch {batch}").exit_code == 1
    expect run_command("export d")
      == stuck("the feed with participant 1's withdrawal after trial 61")

    toggle("d", second_placement)
    expect_no_export(1)
    expect output_of("feed d {one_leaver_feed}") == output_of("feed calm {one_leaver_feed}")
    expect report_of("d") == report_of("calm")
  })
}

test "withdraw can finish a feed's stuck withdrawal, but only once the trials before it are in" {
  with_tool(() => {
    make_damaged_pair()
    expect run_command("feed d {one_leaver_feed}").exit_code == 1
    toggle("d", second_placement)
    expect run_command("withdraw d 1").exit_code == 1

    _ = output_of("feed d --until 61 --active 1")
    expect_no_export(1)
    _ = output_of("withdraw d 1")
    expect output_of("feed d {one_leaver_feed}") == output_of("feed calm {one_leaver_feed}")
    expect report_of("d") == report_of("calm")
  })
}

test "a feed without the stuck withdrawal doesn't get past it" {
  (is_damaged, batch) = (each(false, true), each(1, 1000))
  options = "--until 100 --active 1"
  with_tool(() => {
    for folder in ["calm", "d"] {
      _ = output_of("init {folder} --size 100 --seed 7")
      expect output_of("feed {folder} --until 50 --active 1")
        == "size 100\nseed 7\narrivals 50\n"
          + "refused 0\nwithdrawals 0\npopulation 50\nsampled 50\nunpaired 0\n"
    }

    if is_damaged {
      toggle("d", :row(:slots, 25))  // participant 2's first trial
      expect run_command("feed d {options} --withdraw-every 60").exit_code == 1
      expect run_command("feed d {options} --batch {batch}")
        == stuck("the feed with participant 2's withdrawal after trial 59")
      expect output_of("status d").contains(if batch == 1 { "arrivals 59" } else { "arrivals 50" })
      toggle("d", :row(:slots, 25))
    }

    for folder in ["calm", "d"] {
      expect output_of("feed {folder} {options} --withdraw-every 60")
        == "size 100\nseed 7\narrivals 100\n"
          + "refused 0\nwithdrawals 1\npopulation 75\nsampled 75\nunpaired 0\n"
    }

    expect report_of("d") == report_of("calm")
  })
}

// With seed 4, participants 1, 2 and 4 withdraw in this.
const three_leaver_feed = "--until 240 --active 2 --withdraw-every 9"

// Leaves that feed stuck in d, with a `withdraw` behind it, and returns whose that is.
fn make_stuck_feed() -> Set<Int> {
  make_fed_pair(size: 260, seed: 4, until: 200)
  _ = output_of("feed calm {three_leaver_feed}")
  toggle("d", first_slot)
  expect run_command("feed d {three_leaver_feed}").exit_code == 1
  toggle("d", first_slot)

  var withdrawn = Set<Int>()
  intrude(:withdraw(8), edit withdrawn)
  withdrawn
}

type Active = Int where 1 <= it <= 2
type Every = Int where 1 <= it <= 12
type Until = Int where 201 <= it <= 260

// What may be run while a feed's withdrawal is stuck. A feed may meet damage of its own.
type Attempt =
  | same_feed
  | other_end(Until)
  | other_feed(Until, Active, Every?)
  | withdraw(OtherPerson)

type Attempts = List<(Attempt, MoreDamage?, Bool)> where it.size <= 6

test "whatever is run while a feed's withdrawal is stuck, the advice gives the same sample" (
  attempts: Attempts,
) {
  with_tool(() => {
    var withdrawn = make_stuck_feed()
    for (attempt, more_damage, is_partly_saved) in attempts {
      batch = if is_partly_saved { "--batch 10" } else { "" }
      options = match attempt {
        :same_feed => three_leaver_feed
        :other_end(until) => three_leaver_feed.replace("240", "{until}")
        :other_feed(until, active, interval) => {
          withdrawals = if interval is some(n) { "--withdraw-every {n}" } else { "" }
          "--until {until} --active {active} {withdrawals}"
        }
        :withdraw(person) => {
          intrude(:withdraw(person), edit withdrawn)
          continue
        }
      }

      if more_damage is some(damage) { toggle("d", damage.spot(slots_apart: 25)) }
      _ = run_command("feed d {options} {batch}")
      if more_damage is some(damage) { toggle("d", damage.spot(slots_apart: 25)) }
    }

    expect_advice_gives_calm_sample()
  })
}

test "a feed that an older version recorded, without its options, isn't passed either" {
  with_tool(() => {
    make_fed_pair(size: 100, seed: 7, until: 50)
    for name in ["stuck-1-participant-2-after-59", "stuck-2-participant-3"] {
      write_file("d/{name}", "")
    }

    expect run_command("feed d --until 100 --active 1 --batch 1").exit_code == 1
    expect output_of("status d").contains("arrivals 59")
    for (verb, options) in [
      ("feed", "--until 100 --active 1 --withdraw-every 60"),
      ("withdraw", "3"),
    ] {
      expect output_of("{verb} d {options}") == output_of("{verb} calm {options}")
    }

    expect report_of("d") == report_of("calm")
  })
}

test "whatever fails as a stuck feed is run again, the advice gives the same sample" {
  with_tool(() => {
    _ = make_stuck_feed()
    _ = simulate(() => run_command("feed d {three_leaver_feed} --batch 40"))
    power_loss()  // One that came after reading the advice could make that out of date.
    expect_advice_gives_calm_sample()
  })
}
