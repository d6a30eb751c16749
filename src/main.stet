// The command that drives the engine.
import cli
import io
import system
import ./backlog
import ./event_log
import ./exports
import ./ingest
import ./log_source
import ./made_up
import ./pages
import ./pairing
import ./slots { ParticipantId }
import ./state { Ledger }
import ./store
import ./stuck_records

// Keeps a fair random sample of an experiment platform's trials in a folder.
type Command =
  | init(dir: cli.File, InitOptions)  // make an empty sample
  | feed(dir: cli.File, FeedOptions)  // feed it made-up trials, from where the last feed stopped
  // apply an event log, or - for standard input
  | ingest(dir: cli.File, file: cli.FileOrDash, IngestOptions)
  | withdraw(dir: cli.File, participant: ParticipantId)  // remove a participant's trials for good
  | export(dir: cli.File, ExportOptions)                 // print the sample as CSV
  | status(dir: cli.File)                                // print its counts

data InitOptions {
  size: pairing.Capacity,  // the most trials that the sample holds
  seed: Int = 1,           // decides which trials are made up, and which are sampled
}

data FeedOptions {
  until: Size,  // stop after the trial with this number
  active: made_up.Positive = 20,  // how many participants take part at a time
  withdraw_every: made_up.Positive?,  // have someone withdraw before every Nth trial
  batch: store.BatchRows = store.default_batch_rows,  // stage this many rows between writes
}

data IngestOptions {
  batch: store.BatchRows = store.default_batch_rows,  // stage this many rows between writes
}

data ExportOptions {
  out: cli.File?,            // save it to this file, whole or not at all
  limit: pairing.Capacity?,  // export only this many trials, picked at random
}

Command is cli.Cli
InitOptions is cli.Cli
FeedOptions is cli.Cli
IngestOptions is cli.Cli
ExportOptions is cli.Cli

// An open store holds up every other command, and any output may have to wait for its reader. So
// only these open one. None of them returns it, and none has a way to reach a reader.
claim never uses store.open except [
  feed,
  withdraw,
  status,
  exports.save,
  exports.private_copy,
  ingest.Target.apply,
]

fn feed(path: Path, options: FeedOptions) -> Ledger {
  claim never uses Stdout
  claim never uses Log except [store.open]
  claim before store.Store.apply(_, batch_rows, _) { batch_rows == options.batch }

  FeedOptions { until, active, withdraw_every, .. } = options
  plan = made_up.Plan { until, active, withdraw_every }
  folder = store.find(path)
  sample = store.open(folder, :feed(plan))
  var events = made_up.Feed.new(sample.ledger.seed, plan, sample.ledger.arrivals)
  sample.apply(options.batch, () => events.next()).ledger
}

// Returns the ledger from before the withdrawal, and the one from after it.
fn withdraw(path: Path, participant: ParticipantId) -> (Ledger, Ledger) {
  claim never uses Stdout
  claim never uses Log except [store.open]

  var event: store.Event? = :withdrawal(participant)
  folder = store.find(path)
  sample = store.open(folder, :withdraw(participant))
  before = copy sample.ledger
  (before, sample.apply(store.default_batch_rows, () => event.take()).ledger)
}

// A withdrawal that took no trial may have been meant for someone else.
fn warn_if_none_taken(participant: ParticipantId, before: Ledger, after: Ledger) {
  if after.withdrawals == before.withdrawals {
    io.print_error("sample: participant {participant} has already withdrawn")
  } else if after.counts.population() == before.counts.population() {
    io.print_error("sample: participant {participant} has no trials; check the number")
  }
}

fn status(path: Path) -> Ledger {
  claim never uses Stdout
  claim never uses Log except [store.open]

  store.open(store.find(path), :status).ledger
}

fn print_status(ledger: Ledger) {
  Console.print("size {ledger.counts.capacity}")
  Console.print("seed {ledger.seed}")
  Console.print("arrivals {ledger.arrivals}")
  Console.print("refused {ledger.refused}")
  Console.print("withdrawals {ledger.withdrawals}")
  Console.print("population {ledger.counts.population()}")
  Console.print("sampled {ledger.counts.sampled}")
  Console.print("unpaired {ledger.counts.unpaired()}")
}

fn run(command: Command) {
  match command {
    :init(dir, options) => store.create(dir.path(), options.size, options.seed)
    :feed(dir, options) => print_status(feed(dir.path(), options))
    :ingest(dir, file, options) => {
      summary = ingest.run(dir.path(), file.path(), options.batch)
      print_status(summary.ledger)
      Console.print("skipped {summary.skipped}")
    }
    :withdraw(dir, participant) => {
      (before, after) = withdraw(dir.path(), participant)
      print_status(after)
      warn_if_none_taken(participant, before, after)
    }
    :export(dir, options) => exports.write(dir.path(), options.out?.path(), options.limit)
    :status(dir) => print_status(status(dir.path()))
  }
}

fn explain(refusal: store.Refusal) -> Text {
  match refusal {
    :no_sample => "there's no sample in that folder; make one with init"
    :other_sample(size, seed) => "that folder has a sample already, of size {size} and seed {seed}"
    :other_kind(:real) => "that folder has real trials"
    :other_kind(:made_up) => "that folder has made-up trials"
    :out_of_order(expected, found) => "trial {found} arrived before trial {expected}"
  }
}

fn explain_command(records: [stuck_records.Record]) -> Text {
  listed = records
    .map(each => {
      withdrawal = "participant {each.participant}'s withdrawal"
      match each.origin {
        :withdraw | :next_in_log => withdrawal
        :feed(trials, _) | :log(trials, _) => "{withdrawal} after trial {trials}"
      }
    })
    .join(" and ")

  match records[0].origin {
    :withdraw => listed
    :feed(_, _) => "the feed with {listed}"
    :log(_, _) | :next_in_log => "the ingest with {listed}"
  }
}

fn explain_stuck(stuck: backlog.Stuck) -> Text {
  commands = stuck.records.chunks_by(each => each.place).map(records => explain_command(records))
  "a withdrawal is stuck on damage; put that right, and run again {commands.join(", then ")}"
}

fn explain_bad_row(line: Int, problem: Str) -> Text {
  "line {line}: {problem}; any later withdrawals weren't applied"
}

fn main() -> u8 {
  command = cli.read<Command>("sample") catch e { return cli.report(e) }
  run(command) catch e {
    message = match e {
      store.Refusal(refusal) => explain(refusal)
      backlog.Stuck(stuck) => explain_stuck(stuck)
      pages.Damaged(damage) | store.FailedWithdrawal { damage, .. } =>
        "{damage.file} is damaged: {damage.problem}"
      event_log.BadRow(row) => explain_bad_row(row.line, row.problem.message)
      log_source.Changed(log) =>
        "{log.file}: the log changed while it was being read; send the original again"
      ingest.Gap(gap) =>
        explain_bad_row(gap.line, "expected trial {gap.expected}, so this row would leave a gap")
      exports.Refusal(:inside_sample) => "--out can't be inside the sample's folder"
      exports.Refusal(:no_room_for_copy(cause)) =>
        "there's no room for the export's temporary copy: {cause.unquoted()}"
      io.Error(error) => error.unquoted()
    }

    return io.report(1, "sample: {system.unquoted_line(message)}")
  }

  0
}
