// These tests run the real main on a simulated machine.
import sim
import server/scenarios {
  CommandResult, check_all_or_nothing, check_concurrent, count_files_containing, main_host,
  power_loss, read_file, read_file_bytes, remove_file, run_command, write_file,
}
import ./helpers { failure, output_of, report_of, with_tool, write_old_sample }
import ./slots

with scenarios

// This also pins the random numbers, on which a sample that's already on disk depends.
test "two feeds and a withdrawal" {
  with_tool(() => {
    expect output_of("init trials --size 5 --seed 7") == ""
    _ = output_of("feed trials --until 100 --active 3")
    expect output_of("withdraw trials 3") == """
      size 5
      seed 7
      arrivals 100
      refused 0
      withdrawals 1
      population 69
      sampled 3
      unpaired 31

      """

    _ = output_of("feed trials --until 200 --active 3 --withdraw-every 90")
    expect output_of("export trials") == """
      trial,participant,data
      174,8,task=go-no-go response_ms=604 answer=right
      131,8,task=n-back response_ms=697 answer=right
      97,4,task=stroop response_ms=605 answer=right
      76,4,task=go-no-go response_ms=509 answer=right
      21,2,task=flanker response_ms=779 answer=right

      """
    expect output_of("export trials --limit 1")
      == "trial,participant,data\n131,8,task=n-back response_ms=697 answer=right\n"
    expect output_of("export trials --limit 3") == """
      trial,participant,data
      174,8,task=go-no-go response_ms=604 answer=right
      131,8,task=n-back response_ms=697 answer=right
      97,4,task=stroop response_ms=605 answer=right

      """
  })
}

test "a folder from the first version exports what it did, and can be fed further" {
  with_tool(() => {
    write_old_sample("s")
    expect output_of("export s") == """
      trial,participant,data
      153,7,task=go-no-go response_ms=542 answer=right
      189,8,task=stroop response_ms=345 answer=right
      166,7,task=n-back response_ms=645 answer=right
      97,4,task=n-back response_ms=489 answer=right
      158,7,task=flanker response_ms=705 answer=right

      """
    expect output_of("export s --limit 2") == """
      trial,participant,data
      189,8,task=stroop response_ms=345 answer=right
      166,7,task=n-back response_ms=645 answer=right

      """

    _ = output_of("withdraw s 7")
    status = output_of("feed s --until 400 --active 1").lines()
    expect ["arrivals 400", "refused 0", "sampled 5", "unpaired 0"].all(line => status.has(line))
    expect not output_of("export s").contains(",7,")
  })
}

test "a withdrawal is final, and doesn't reach an earlier export" {
  with_tool(() => {
    _ = output_of("init b --size 60 --seed 7")
    expect output_of("feed b --until 50 --active 1")
      == "size 60\nseed 7\narrivals 50\n"
        + "refused 0\nwithdrawals 0\npopulation 50\nsampled 50\nunpaired 0\n"
    earlier = output_of("export b")
    _ = output_of("export b --out earlier.csv")

    expect output_of("withdraw b 1")
      == "size 60\nseed 7\narrivals 50\n"
        + "refused 0\nwithdrawals 1\npopulation 25\nsampled 25\nunpaired 25\n"
    expect run_command("withdraw b 3") == CommandResult {
      stdout: "size 60\nseed 7\narrivals 50\n"
        + "refused 0\nwithdrawals 2\npopulation 25\nsampled 25\nunpaired 25\n",
      stderr: "sample: participant 3 has no trials; check the number\n",
    }

    expect output_of("feed b --until 150 --active 1 --batch 7")
      == "size 60\nseed 7\narrivals 150\n"
        + "refused 25\nwithdrawals 2\npopulation 100\nsampled 60\nunpaired 0\n"
    expect read_file("earlier.csv") == earlier
  })
}

test "a withdrawal that takes no trial succeeds, with a warning" {
  with_tool(() => {
    _ = output_of("init m --size 5 --seed 7")
    start = "size 5\nseed 7\narrivals 50\nrefused 0\n"
    expect output_of("feed m --until 50 --active 1")
      == start + "withdrawals 0\npopulation 50\nsampled 5\nunpaired 0\n"

    one = start + "withdrawals 1\npopulation 50\nsampled 5\nunpaired 0\n"
    two = start + "withdrawals 2\npopulation 25\nsampled 2\nunpaired 25\n"
    for (participant, stdout, stderr) in [
      (21, one, "sample: participant 21 has no trials; check the number\n"),
      (21, one, "sample: participant 21 has already withdrawn\n"),
      (1, two, ""),
      (1, two, "sample: participant 1 has already withdrawn\n"),
    ] {
      expect run_command("withdraw m {participant}") == CommandResult { stdout, stderr }
    }

    expect output_of("feed m --until 100 --active 20")
      == "size 5\nseed 7\narrivals 100\n"
        + "refused 3\nwithdrawals 2\npopulation 72\nsampled 5\nunpaired 0\n"
    expect output_of("export m") == """
      trial,participant,data
      64,18,task=flanker response_ms=602 answer=right
      97,5,task=stroop response_ms=605 answer=right
      34,2,task=flanker response_ms=532 answer=right
      39,2,task=n-back response_ms=463 answer=right
      81,14,task=stroop response_ms=531 answer=wrong

      """
  })
}

test "there's no warning for trials that weren't sampled, or for a withdrawal in a feed" {
  with_tool(() => {
    _ = output_of("init s --size 1")
    _ = output_of("feed s --until 50 --active 1")  // Only one of the two has a trial in the sample.
    for participant in [1, 2] { _ = output_of("withdraw s {participant}") }
    _ = output_of("feed s --until 70 --active 5 --withdraw-every 1")
  })
}

test "a withdrawal reaches a participant whose number is huge" {
  with_tool(() => {
    _ = output_of("init s --size 3")
    _ = output_of("feed s --until 3 --active {1 << 56}")
    before = output_of("export s")
    participant = before.lines()[3].split(',').get(1) else panic("a row has three columns")
    _ = output_of("withdraw s {participant}")
    expect output_of("export s").lines()[..] == before.lines()[..3]
  })
}

test "who withdraws has no bearing on whose trial comes next" {
  with_tool(() => {
    _ = output_of("init s --size 10 --seed 7")

    // With 25 of 100,000 participants gone, it would take a rare chance for a trial to be refused.
    status = output_of("feed s --until 25 --active 100000 --withdraw-every 1")
    expect status.lines().has("refused 0")
  })
}

test "mistakes are explained" {
  with_tool(() => {
    expect run_command("feed s --until 1")
      == failure("there's no sample in that folder; make one with init")
    expect run_command("init s --size 0").exit_code == 2
    expect run_command("init s --size {1 << 56}") == failure("s/sample.pages: the disk is full")
    _ = output_of("init s --size 3")
    expect run_command("init s --size 4")
      == failure("that folder has a sample already, of size 3 and seed 1")
    expect run_command("feed s --until 1 --batch 0").exit_code == 2

    write_file("s/state", "not a state")
    expect run_command("status s") == failure("s/state is damaged: it can't be decoded")
  })
}

test "init doesn't overwrite a sample that has lost its state file" {
  with_tool(() => {
    _ = output_of("init s --size 3")
    _ = output_of("feed s --until 3")
    before = read_file_bytes("s/sample.pages")
    remove_file("s/state")
    expect run_command("init s --size 3")
      == failure("s/sample.pages is damaged: its state file is missing")
    expect read_file_bytes("s/sample.pages") == before
  })
}

test "init doesn't overwrite a document that has one of its files' names" {
  with_tool(() => {
    write_file("s/sample.pages", "my thesis")
    expect run_command("init s --size 3") == failure("s/sample.pages: it already exists")
    expect read_file("s/sample.pages") == "my thesis"
  })
}

test "whatever fails, init makes a whole sample or none" {
  with_tool(() => check_all_or_nothing("init s --size 3", reads: ["status s", "export s"]))
}

test "whatever fails, a batch takes effect whole or not at all" {
  with_tool(() => {
    _ = output_of("init s --size 70")
    _ = output_of("feed s --until 50")
    check_all_or_nothing("feed s --until 150", reads: ["status s", "export s"])
  })
}

test "whatever fails, a participant withdraws wholly or not at all" {
  with_tool(() => {
    _ = output_of("init s --size 40")
    _ = output_of("feed s --until 60 --active 2")
    check_all_or_nothing("withdraw s 2", reads: ["status s", "export s"])
  })
}

test "a feed commits each time that --batch rows are staged" {
  with_tool(() => {
    _ = output_of("init s --size 40")

    // Each trial stages a slot and a placement, and they share one participant's row.
    _ = output_of("feed s --until 25 --active 1 --batch 11")
    expect read_file_bytes("s/sample.pages")?.le64(0) == 1 + 5  // The stamp counts init's too.
  })
}

const long_feed = "--until 70 --active 3 --withdraw-every 20"

test "whatever fails, running a feed again gives the sample of one that wasn't interrupted" {
  with_tool(() => {
    _ = output_of("init calm --size 40")
    _ = output_of("init s --size 40")
    status = output_of("feed calm {long_feed}")

    // The second run may be hit too, while it recovers from the first.
    simulate(() => for _ in 0..2 { _ = run_command("feed s {long_feed} --batch 40") })
    expect output_of("feed s {long_feed}") == status

    power_loss()
    expect output_of("status s") == status
    expect output_of("export s") == output_of("export calm")
  })
}

test "whatever a feed left behind, a withdrawal erases its trials from every file" {
  with_tool(() => {
    _ = output_of("init s --size 5")
    _ = output_of("feed s --until 2 --active 1")  // The first 25 trials are all participant 1's.
    _ = simulate(() => run_command("feed s --until 9 --active 1"))
    expect count_files_containing("task=") >= 1

    _ = output_of("withdraw s 1")
    expect count_files_containing("task=") == 0
  })
}

// The first of each pair is paused at each of its file operations while the second runs.
table Race       | first: Str           | second: Str {
  two_feeds      | "feed s --until 5"   | "feed s --until 7"
  late_trials    | "feed s --until 5"   | "withdraw s 1"
  export_first   | "export s"           | "withdraw s 1"
  limited_first  | "export s --limit 1" | "withdraw s 1"
  withdraw_first | "withdraw s 1"       | "export s"
}

test "two commands at once act as if one ran after the other" {
  race = each(Race.all)
  with_tool(() => {
    _ = output_of("init s --size 3")
    _ = output_of("feed s --until 2 --active 1")
    check_concurrent(race.first, race.second, reads: ["status s", "export s"])
  })
}

test "of two inits at once, one is refused" {
  with_tool(() => check_concurrent("init s --size 3", "init s --size 4", reads: ["status s"]))
}

test "whenever two samples swap names, a command acts on one of them and leaves the other alone" {
  (verb, options) = each(("feed", "--until 9 --active 1 --batch 9"), ("withdraw", "1"))
  operation = each(1..=100)
  with_tool(() => {
    for (folder, size) in [("a", 7), ("b", 3), ("done_a", 7), ("done_b", 3)] {
      _ = output_of("init {folder} --size {size}")
      _ = output_of("feed {folder} --until 2 --active 1")
    }

    (old_a, old_b) = (report_of("a"), report_of("b"))
    for folder in ["done_a", "done_b"] { _ = output_of("{verb} {folder} {options}") }

    (_, swap) = sim.pause_at_file_operation(
      operation,
      1m,
      () => output_of("{verb} a {options}"),
      _ => main_host().run_function(() => {
        io.rename("a", "spare")
        io.rename("b", "a")
        io.rename("spare", "b")
      }),
    )

    if swap is none { return }
    expect operation < 100  // So every operation has had its turn.

    found = (report_of("b"), report_of("a"))
    expect found == (report_of("done_a"), old_b) or found == (old_a, report_of("done_b"))
  })
}

// A trial that was fed, and whoever withdrew just before it arrived.
data Arrival { trial: slots.Trial, after_withdrawal_of: ParticipantId? }

// Returns the plan's trials whose participants never withdraw.
fn remaining_arrivals(seed: Int, plan: made_up.Plan) -> List<Arrival> {
  var events = made_up.Feed.new(seed, plan, 0), arrivals = List<Arrival>()
  var withdrawn = Set<Int>(), just_withdrew: ParticipantId? = none
  while events.next() is some(event) {
    match take event {
      :trial(trial) => arrivals.push(Arrival { trial, after_withdrawal_of: just_withdrew.take() })
      :withdrawal(participant) => {
        withdrawn.add(participant)
        just_withdrew = participant
      }
    }
  }

  arrivals.filter(arrival => not withdrawn.has(arrival.trial.participant))
}

// What must have no bearing on whether a trial is exported.
type Feature = number | participant | place_among_active | task | response | answer | who_withdrew

fn Arrival.rank(self, feature: Feature) -> (Int, Text) {
  match feature {
    :number => (@trial.number, "")
    :participant => (@trial.participant, "")
    :place_among_active => (@trial.participant - (@trial.number - 1) / 25, "")
    :task => (0, @word(0))
    :response => (0, @word(1))
    :answer => (0, @word(2))
    :who_withdrew => (@after_withdrawal_of else 0, "")
  }
}

fn Arrival.word(self, at: Int) -> Text { @trial.data.words().get(at) else panic("it has three") }

// Returns how far the export ever is from its fair share of the first so many of these trials.
fn largest_excess(ranked: [Arrival], exported: Set<Int>) -> Int {
  var found = 0, largest = 0
  for at, arrival in ranked {
    if exported.has(arrival.trial.number) { found += 1 }
    largest = max(largest, (found - (at + 1) * exported.size / ranked.size).abs())
  }

  largest
}

// Each batch is a commit on the fake disk, so smaller ones are left to store.tests.
type Batch = Int where it >= 200

// Feeds the real command, and compares its export with all the trials that remain.
fn expect_fair_export(
  seed: Int,
  active: Int,
  withdraw_every: Int?,
  batch: Batch,
  size: Int = 200,
  limit: Int? = none,
) {
  until = 2000
  limited = if limit is some(n) { "--limit {n}" } else { "" }
  withdrawals = if withdraw_every is some(n) { "--withdraw-every {n}" } else { "" }
  var export = ""
  with_tool(() => {
    _ = output_of("init s --size {size} --seed {seed}")
    _ = output_of("feed s --until {until} --active {active} --batch {batch} {withdrawals}")
    export = output_of("export s {limited}")
  })

  remaining = remaining_arrivals(seed, made_up.Plan { until, active, withdraw_every })
  rows = export.lines()[1..]
  exported = Set.of(rows.map(row => row.cut(',').0.to_int() else panic("it has a number")))
  expect remaining.count(arrival => exported.has(arrival.trial.number)) == rows.size
  if remaining.size == until { expect rows.size == (limit else size) }

  // By the Dvoretzky-Kiefer-Wolfowitz bound, a fair sample of n strays by more than the square root
  // of 11n less than once in a billion times.
  allowed = (11 * exported.size).isqrt() + 1
  skewed_by = Feature.all.filter(feature => {
    largest_excess(remaining.sorted_by(arrival => arrival.rank(feature)), exported) > allowed
  })

  expect skewed_by == []
}

test "for any seed and options, no kind of trial has more than its share of an export" (
  seed: Int,
  active: made_up.Positive,
  withdraw_every: made_up.Positive?,
  batch: Batch,
) {
  expect_fair_export(seed, active, withdraw_every, batch)
}

// Only a crowd leaves enough trials to tell, and generated options seldom pair one with this rate.
test "an export is fair when someone withdraws before every trial" (seed: Int) {
  expect_fair_export(seed, active: 100_000, withdraw_every: 1, batch: store.default_batch_rows)
}

// The first slots would favor early trials, most of all in a large sample.
test "a limited export is as fair as a whole one" (seed: Int) {
  for size in [700, 2000] {
    expect_fair_export(
      seed,
      active: 20,
      withdraw_every: 200,
      batch: store.default_batch_rows,
      size: size,
      limit: 200,
    )
  }
}
