// These tests feed the real main on a simulated machine, and check statistically that it's fair.
// pairing.tests and selection.tests check the odds exactly.
import server/scenarios
import ./helpers { output_of, with_tool }
import ./made_up
import ./slots { ParticipantId, Trial }
import ./store

with scenarios

test "who withdraws has no bearing on whose trial comes next" {
  with_tool(() => {
    _ = output_of("init s --size 10 --seed 7")

    // With 25 of 100,000 participants gone, it would take a rare chance for a trial to be refused.
    status = output_of("feed s --until 25 --active 100000 --withdraw-every 1")
    expect status.lines().has("refused 0")
  })
}

// A trial that was fed, and whoever withdrew just before it arrived.
data Arrival { trial: Trial, after_withdrawal_of: ParticipantId? }

// Returns the plan's trials whose participants never withdraw.
fn remaining_arrivals(seed: Int, plan: made_up.Plan) -> List<Arrival> {
  var events = made_up.Feed.new(seed, plan, 0), arrivals = List<Arrival>()
  var withdrawn = Set<Int>(), just_withdrew: ParticipantId? = none
  while events.next() is some(event) {
    match take event {
      :trial(trial) => arrivals.push(Arrival { trial, after_withdrawal_of: just_withdrew.take() })
      :withdrawal(participant) => {
        withdrawn.add(participant)
        just_withdrew = participant
      }
    }
  }

  arrivals.filter(arrival => not withdrawn.has(arrival.trial.participant))
}

// What must have no bearing on whether a trial is exported.
type Feature = number | participant | place_among_active | task | response | answer | who_withdrew

fn Arrival.rank(self, feature: Feature) -> (Int, Text) {
  match feature {
    :number => (@trial.number, "")
    :participant => (@trial.participant, "")
    :place_among_active => (@trial.participant - (@trial.number - 1) / 25, "")
    :task => (0, @word(0))
    :response => (0, @word(1))
    :answer => (0, @word(2))
    :who_withdrew => (@after_withdrawal_of else 0, "")
  }
}

fn Arrival.word(self, at: Int) -> Text { @trial.data.words().get(at) else panic("it has three") }

// Returns how far the export ever is from its fair share of the first so many of these trials.
fn largest_excess(ranked: [Arrival], exported: Set<Int>) -> Int {
  var found = 0, largest = 0
  for at, arrival in ranked {
    if exported.has(arrival.trial.number) { found += 1 }
    largest = max(largest, (found - (at + 1) * exported.size / ranked.size).abs())
  }

  largest
}

// Each batch is a commit on the fake disk, so smaller ones are left to store.tests.
type LargeBatch = Int where it >= 200

// Feeds the real command, and compares its export with all the trials that remain.
fn expect_fair_export(
  seed: Int,
  active: Int,
  withdraw_every: Int?,
  batch: LargeBatch,
  size: Int = 200,
  limit: Int? = none,
) {
  until = 2000
  limited = if limit is some(n) { "--limit {n}" } else { "" }
  withdrawals = if withdraw_every is some(n) { "--withdraw-every {n}" } else { "" }
  var export = ""
  with_tool(() => {
    _ = output_of("init s --size {size} --seed {seed}")
    _ = output_of("feed s --until {until} --active {active} --batch {batch} {withdrawals}")
    export = output_of("export s {limited}")
  })

  remaining = remaining_arrivals(seed, made_up.Plan { until, active, withdraw_every })
  rows = export.lines()[1..]
  exported = Set.of(rows.map(row => row.cut(',').0.to_int() else panic("it has a number")))
  expect remaining.count(arrival => exported.has(arrival.trial.number)) == rows.size
  if remaining.size == until { expect rows.size == (limit else size) }

  // By the Dvoretzky-Kiefer-Wolfowitz bound, a fair sample of n strays by more than the square root
  // of 11n less than once in a billion times.
  allowed = (11 * exported.size).isqrt() + 1
  skewed_by = Feature.all.filter(feature => {
    largest_excess(remaining.sorted_by(arrival => arrival.rank(feature)), exported) > allowed
  })

  expect skewed_by == []
}

test "for any seed and options, no kind of trial has more than its share of an export" (
  seed: Int,
  active: made_up.Positive,
  withdraw_every: made_up.Positive?,
  batch: LargeBatch,
) {
  expect_fair_export(seed, active, withdraw_every, batch)
}

// Only a crowd leaves enough trials to tell, and generated options seldom pair one with this rate.
test "an export is fair when someone withdraws before every trial" (seed: Int) {
  expect_fair_export(seed, active: 100_000, withdraw_every: 1, batch: store.default_batch_rows)
}

// The first slots would favor early trials, most of all in a large sample.
test "a limited export is as fair as a whole one" (seed: Int) {
  for size in [700, 2000] {
    expect_fair_export(
      seed,
      active: 20,
      withdraw_every: 200,
      batch: store.default_batch_rows,
      size: size,
      limit: 200,
    )
  }
}
