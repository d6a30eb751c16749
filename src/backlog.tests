// These tests run the real main on a simulated machine. The sample in d meets damage, and the one
// in calm gets the same commands without any.
import tasks
import server/scenarios {
  CommandResult, HostProcess, check_concurrent, power_loss, run_command, start_command, write_file,
}
import ./helpers {
  before_advice, four_trials, log_header, names_in, output_of, report_of, send, stuck, with_tool,
}
import ./layout { Spot, toggle }

with scenarios

// In each sample here, only participant 1's withdrawal reads this.
const first_slot = Spot.row(:slots, 0)

fn start_live_log() -> HostProcess {
  live = start_command("ingest d -")
  type_and_pause(live, log_header)
  live
}

fn type_and_pause(live: HostProcess, rows: Str) {
  live.type_text(rows)
  _ = tasks.sleep(1s)
}

fn make_four_trials(folder: Str) {
  _ = output_of("init {folder} --size 4 --seed 1")
  expect send(folder, four_trials).exit_code == 0
}

test "a withdraw that gets stuck while a log is being resent doesn't stop that log" {
  with_tool(() => {
    make_four_trials("d")
    toggle("d", first_slot)
    expect send("d", "withdrawal,,1,\n").exit_code == 1
    toggle("d", first_slot)

    live = start_live_log()
    expect run_command("withdraw d 3").exit_code == 1
    for row in ["withdrawal,,1,\n", "withdrawal,,2,\n"] { type_and_pause(live, row) }
    live.close_input()
    expect live.wait_for_exit(1s) == 0

    expect run_command("export d") == stuck("participant 3's withdrawal")
    _ = output_of("withdraw d 3")
    expect output_of("export d") == "trial,participant,data\n4,4,d\n"
  })
}

// Returns the commands that `export` asks for, in its order.
fn advice() -> List<Text> {
  message = run_command("export d").stderr
  listed = message.trim().strip_prefix("sample: {before_advice} ") else return []
  listed.split_text(", then ").map(command => copy command)
}

// Runs a command that `export` asked for, which may be that of `long_log` or `stuck_feed`.
fn run_again(command: Str) -> CommandResult {
  if command.starts_with("the ingest") { return send("d", long_log) }
  if command.starts_with("the feed") { return run_command("feed d {stuck_feed}") }
  run_command("withdraw d {command.trim_prefix("participant ").trim_suffix("'s withdrawal")}")
}

fn expect_advice_gives_calm_sample() {
  for command in advice() { expect run_again(command).exit_code == 0 }
  expect report_of("d") == report_of("calm") and names_in("d") == names_in("calm")
}

// Each participant has two slots, so a withdrawal can be stuck when part of it has been saved.
fn make_calm_and_d() {
  rows = List.filled_by(12, at => "trial,{at + 1},{at % 6 + 1},a\n").join("")
  for folder in ["calm", "d"] {
    _ = output_of("init {folder} --size 12")
    expect send(folder, rows).exit_code == 0
  }
}

const long_log = "trial,13,7,b\nwithdrawal,,1,\ntrial,14,7,c\nwithdrawal,,2,\n"
  + "withdrawal,,3,\ntrial,15,8,d\ntrial,16,8,e\n"

type Person = Int where 2 <= it <= 8

// What may start while a log's withdrawal is stuck.
type Intruder = withdraw(Person) | log_with_trial | log_with_withdrawal

// A `withdraw` is run on both samples, once. No other log may change anything.
fn intrude(intruder: Intruder, edit withdrawn: Set<Int>) {
  if advice().is_empty() { return }

  before = run_command("status d").stdout
  match intruder {
    :withdraw(person) => if withdrawn.add(person) {
      _ = run_command("withdraw d {person}")
      expect run_command("withdraw calm {person}").exit_code == 0
    }
    :log_with_trial => {
      rows = List.filled_by(17, at => "trial,{at + 1},9,other\n").join("")
      expect send("d", rows).exit_code == 1 and run_command("status d").stdout == before
    }
    :log_with_withdrawal => {
      expect send("d", "withdrawal,,9,\n").exit_code == 1
      expect run_command("status d").stdout == before
    }
  }
}

test "whatever starts as a log is resent, and wherever that's killed, the advice gives the same sample" (
  is_partly_saved: Bool,
  before_start: Intruder?,
  before_row: [Intruder?; 7],
  killed_at: u8?,
) {
  with_tool(() => {
    make_calm_and_d()
    expect send("calm", long_log).exit_code == 0
    toggle("d", first_slot)
    expect send("d", long_log, if is_partly_saved { "--batch 1" } else { "" }).exit_code == 1
    toggle("d", first_slot)

    var withdrawn = Set<Int>()
    if before_start is some(intruder) { intrude(intruder, edit withdrawn) }
    live = start_live_log()
    for at, row in long_log.lines() {
      if before_row[at] is some(intruder) { intrude(intruder, edit withdrawn) }
      if killed_at is some(moment) and moment % 7 == at and not advice().is_empty() {
        live.signal(:kill)
        return expect_advice_gives_calm_sample()
      }

      type_and_pause(live, "{row}\n")
    }

    live.close_input()
    expect live.wait_for_exit(1s) == 0
    expect advice().all(command => command.starts_with("participant"))
    expect_advice_gives_calm_sample()
  })
}

test "an ingest that starts while one stuck withdraw is run again doesn't get ahead of the next" {
  with_tool(() => {
    make_four_trials("d")
    toggle("d", :state)
    for person in [1, 2] { expect run_command("withdraw d {person}").exit_code == 1 }
    toggle("d", :state)

    check_concurrent(
      "withdraw d 1",
      "ingest d -",
      reads: ["status d"],
      second_input: "{log_header}trial,5,2,e\n",
    )
  })
}

const two_leave = "withdrawal,,1,\nwithdrawal,,2,\n"
const four_arrive = "trial,5,5,e\ntrial,6,6,f\ntrial,7,7,g\ntrial,8,8,h\n"

test "a resent log that gets stuck again stays ahead of a withdraw that was behind it" {
  is_damaged = each(false, true)
  with_tool(() => {
    make_four_trials("d")
    if is_damaged {
      for row in [0, 1] { toggle("d", :row(:slots, row)) }
      expect send("d", two_leave + four_arrive).exit_code == 1
      expect run_command("withdraw d 3").exit_code == 1
      toggle("d", first_slot)
      expect send("d", two_leave + four_arrive).exit_code == 1
      toggle("d", :row(:slots, 1))

      refusal = stuck(
        "the ingest with participant 2's withdrawal after trial 4, "
          + "then participant 3's withdrawal"
      )
      for command in ["export d", "withdraw d 3"] { expect run_command(command) == refusal }
      for rows in [four_arrive, "withdrawal,,1,\n{four_arrive}", "withdrawal,,4,\n"] {
        expect send("d", rows) == refusal
      }
    }

    start = "size 4\nseed 1\narrivals 8\nrefused 0\n"
    expect send("d", two_leave + four_arrive) == CommandResult {
      stdout: "{start}withdrawals 2\npopulation 6\nsampled 4\nunpaired 0\nskipped 0\n",
    }

    expect output_of("withdraw d 3")
      == "{start}withdrawals 3\npopulation 5\nsampled 3\nunpaired 1\n"
    expect output_of("export d") == "trial,participant,data\n6,6,f\n5,5,e\n8,8,h\n"
  })
}

// What else may be damaged when a stuck command is run again.
type MoreDamage = slot_of(Person) | participant_row(ParticipantRow) | state_file
type ParticipantRow = Int where 0 <= it <= 6

// The participants' first slots are `slots_apart` from each other.
fn MoreDamage.spot(self, slots_apart: Int = 1) -> Spot {
  match self {
    :slot_of(person) => :row(:slots, slots_apart * (person - 1))
    :participant_row(row) => :row(:participants, row)
    :state_file => :state
  }
}

type Pace = at_once | small_batches | row_by_row

// The log is sent again while there's other damage, or something else starts between tries.
type Step = resend(MoreDamage, Pace) | intrude(Intruder)
type Steps = List<Step> where it.size <= 8

fn resend(pace: Pace) {
  match pace {
    :at_once => _ = send("d", long_log)
    :small_batches => _ = send("d", long_log, "--batch 1")
    :row_by_row => {
      live = start_live_log()
      for row in long_log.lines() { type_and_pause(live, "{row}\n") }
      live.close_input()
      expect live.wait_for_exit(1s) is not none
    }
  }
}

test "whatever more damage a resent log meets, the advice gives the same sample" (steps: Steps) {
  with_tool(() => {
    make_calm_and_d()
    expect send("calm", long_log).exit_code == 0
    toggle("d", first_slot)
    expect send("d", long_log).exit_code == 1
    toggle("d", first_slot)

    var withdrawn = Set<Int>()
    intrude(:withdraw(4), edit withdrawn)
    for step in steps {
      match step {
        :intrude(intruder) => intrude(intruder, edit withdrawn)
        :resend(damage, pace) => if advice()[0].starts_with("the ingest") {
          toggle("d", damage.spot())
          resend(pace)
          toggle("d", damage.spot())
        }
      }
    }

    expect_advice_gives_calm_sample()
  })
}

test "a feed without the stuck withdrawal doesn't get past it" {
  (is_damaged, batch) = (each(false, true), each(1, 1000))
  options = "--until 100 --active 1"
  with_tool(() => {
    for folder in ["calm", "d"] {
      _ = output_of("init {folder} --size 100 --seed 7")
      expect output_of("feed {folder} --until 50 --active 1")
        == "size 100\nseed 7\narrivals 50\n"
          + "refused 0\nwithdrawals 0\npopulation 50\nsampled 50\nunpaired 0\n"
    }

    if is_damaged {
      toggle("d", :row(:slots, 25))  // participant 2's first trial
      expect run_command("feed d {options} --withdraw-every 60").exit_code == 1
      expect run_command("feed d {options} --batch {batch}")
        == stuck("the feed with participant 2's withdrawal after trial 59")
      expect output_of("status d").contains(if batch == 1 { "arrivals 59" } else { "arrivals 50" })
      toggle("d", :row(:slots, 25))
    }

    for folder in ["calm", "d"] {
      expect output_of("feed {folder} {options} --withdraw-every 60")
        == "size 100\nseed 7\narrivals 100\n"
          + "refused 0\nwithdrawals 1\npopulation 75\nsampled 75\nunpaired 0\n"
    }

    expect report_of("d") == report_of("calm")
  })
}

// With seed 4, participants 1, 2 and 4 withdraw in this.
const stuck_feed = "--until 240 --active 2 --withdraw-every 9"

// Leaves that feed stuck in d, with a `withdraw` behind it, and returns whose that is.
fn make_stuck_feed() -> Set<Int> {
  for folder in ["calm", "d"] {
    _ = output_of("init {folder} --size 260 --seed 4")
    _ = output_of("feed {folder} --until 200 --active 1")
  }

  _ = output_of("feed calm {stuck_feed}")
  toggle("d", first_slot)
  expect run_command("feed d {stuck_feed}").exit_code == 1
  toggle("d", first_slot)

  var withdrawn = Set<Int>()
  intrude(:withdraw(8), edit withdrawn)
  withdrawn
}

type Active = Int where 1 <= it <= 2
type Every = Int where 1 <= it <= 12
type Until = Int where 201 <= it <= 260

// What may be run while a feed's withdrawal is stuck. A feed may meet damage of its own.
type Attempt = same_feed | other_end(Until) | other_feed(Until, Active, Every?) | withdraw(Person)

type Attempts = List<(Attempt, MoreDamage?, Bool)> where it.size <= 6

test "whatever is run while a feed's withdrawal is stuck, the advice gives the same sample" (
  attempts: Attempts,
) {
  with_tool(() => {
    var withdrawn = make_stuck_feed()
    for (attempt, more_damage, is_partly_saved) in attempts {
      batch = if is_partly_saved { "--batch 10" } else { "" }
      options = match attempt {
        :same_feed => stuck_feed
        :other_end(until) => stuck_feed.replace("240", "{until}")
        :other_feed(until, active, interval) => {
          withdrawals = if interval is some(n) { "--withdraw-every {n}" } else { "" }
          "--until {until} --active {active} {withdrawals}"
        }
        :withdraw(person) => {
          intrude(:withdraw(person), edit withdrawn)
          continue
        }
      }

      if more_damage is some(damage) { toggle("d", damage.spot(slots_apart: 25)) }
      _ = run_command("feed d {options} {batch}")
      if more_damage is some(damage) { toggle("d", damage.spot(slots_apart: 25)) }
    }

    expect_advice_gives_calm_sample()
  })
}

test "a feed that an older version recorded, without its options, isn't passed either" {
  with_tool(() => {
    for folder in ["calm", "d"] {
      _ = output_of("init {folder} --size 100 --seed 7")
      _ = output_of("feed {folder} --until 50 --active 1")
    }

    for name in ["stuck-1-participant-2-after-59", "stuck-2-participant-3"] {
      write_file("d/{name}", "")
    }

    expect run_command("feed d --until 100 --active 1 --batch 1").exit_code == 1
    expect output_of("status d").contains("arrivals 59")
    for (verb, options) in [
      ("feed", "--until 100 --active 1 --withdraw-every 60"),
      ("withdraw", "3"),
    ] {
      expect output_of("{verb} d {options}") == output_of("{verb} calm {options}")
    }

    expect report_of("d") == report_of("calm")
  })
}

test "whatever fails as a stuck feed is run again, the advice gives the same sample" {
  with_tool(() => {
    _ = make_stuck_feed()
    _ = simulate(() => run_command("feed d {stuck_feed} --batch 40"))
    power_loss()  // One that came after reading the advice could make that out of date.
    expect_advice_gives_calm_sample()
  })
}
