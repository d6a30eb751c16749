// The command that drives the engine.
part messages

import cli
import io
import system
import ./backlog
import ./event_log
import ./exports
import ./ingest
import ./log_source
import ./made_up
import ./pages
import ./pairing
import ./slots { ParticipantId }
import ./state { Ledger }
import ./store
import ./stuck_records

// Keeps a fair random sample of an experiment platform's trials in a folder.
type Command =
  | init(dir: cli.File, InitOptions)  // make an empty sample
  | feed(dir: cli.File, FeedOptions)  // feed it made-up trials, from where the last feed stopped
  // apply an event log, or - for standard input
  | ingest(dir: cli.File, file: cli.FileOrDash, IngestOptions)
  | withdraw(dir: cli.File, participant: ParticipantId)  // remove a participant's trials for good
  | export(dir: cli.File, ExportOptions)                 // print the sample as CSV
  | status(dir: cli.File)                                // print its counts

data InitOptions {
  size: pairing.Capacity,  // the most trials that the sample holds
  seed: Int = 1,           // decides which trials are made up, and which are sampled
}

data FeedOptions {
  until: Size,  // stop after the trial with this number
  active: made_up.Positive = 20,  // how many participants take part at a time
  withdraw_every: made_up.Positive?,  // have someone withdraw before every Nth trial
  batch: store.BatchRows = store.default_batch_rows,  // stage this many rows between writes
}

data IngestOptions {
  batch: store.BatchRows = store.default_batch_rows,  // stage this many rows between writes
}

data ExportOptions {
  out: cli.File?,            // save it to this file, whole or not at all
  limit: pairing.Capacity?,  // export only this many trials, picked at random
}

Command is cli.Cli
InitOptions is cli.Cli
FeedOptions is cli.Cli
IngestOptions is cli.Cli
ExportOptions is cli.Cli

// An open store holds up every other command, and any output may have to wait for its reader. So
// only these open one. None of them returns it, and none has a way to reach a reader.
claim never uses store.open except [
  feed,
  withdraw,
  status,
  exports.save,
  exports.private_copy,
  ingest.Target.apply,
]

fn feed(path: Path, options: FeedOptions) -> Ledger {
  claim never uses Stdout
  claim never uses Log except [store.open]
  claim before store.Store.apply(_, batch_rows, _) { batch_rows == options.batch }

  FeedOptions { until, active, withdraw_every, .. } = options
  plan = made_up.Plan { until, active, withdraw_every }
  folder = store.find(path)
  sample = store.open(folder, :feed(plan))
  var events = made_up.Feed.new(sample.ledger.seed, plan, sample.ledger.arrivals)
  sample.apply(options.batch, () => events.next()).ledger
}

// Returns the ledger from before the withdrawal, and the one from after it.
fn withdraw(path: Path, participant: ParticipantId) -> (Ledger, Ledger) {
  claim never uses Stdout
  claim never uses Log except [store.open]

  var event: store.Event? = :withdrawal(participant)
  folder = store.find(path)
  sample = store.open(folder, :withdraw(participant))
  before = copy sample.ledger
  (before, sample.apply(store.default_batch_rows, () => event.take()).ledger)
}

fn status(path: Path) -> Ledger {
  claim never uses Stdout
  claim never uses Log except [store.open]

  store.open(store.find(path), :status).ledger
}

fn print_status(ledger: Ledger) {
  Console.print("size {ledger.counts.capacity}")
  Console.print("seed {ledger.seed}")
  Console.print("arrivals {ledger.arrivals}")
  Console.print("refused {ledger.refused}")
  Console.print("withdrawals {ledger.withdrawals}")
  Console.print("population {ledger.counts.population()}")
  Console.print("sampled {ledger.counts.sampled}")
  Console.print("unpaired {ledger.counts.unpaired()}")
}

fn run(command: Command) {
  match command {
    :init(dir, options) => store.create(dir.path(), options.size, options.seed)
    :feed(dir, options) => print_status(feed(dir.path(), options))
    :ingest(dir, file, options) => {
      summary = ingest.run(dir.path(), file.path(), options.batch)
      print_status(summary.ledger)
      Console.print("skipped {summary.skipped}")
    }
    :withdraw(dir, participant) => {
      (before, after) = withdraw(dir.path(), participant)
      print_status(after)
      if withdrawal_warning(participant, before, after) is some(warning) {
        io.print_error("sample: {warning}")
      }
    }
    :export(dir, options) => exports.write(dir.path(), options.out?.path(), options.limit)
    :status(dir) => print_status(status(dir.path()))
  }
}

fn main() -> u8 {
  command = cli.read<Command>("sample") catch e { return cli.report(e) }
  message = run_or_explain(command) else return 0
  io.report(1, "sample: {system.unquoted_line(message)}")
}
