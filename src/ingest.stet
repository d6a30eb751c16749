// Applies an event log to a sample.
//
// No command may wait for the log's writer. So an ingest works in rounds: it gathers rows in memory
// while the sample is closed, and then opens it just to apply them. Each round goes on from
// whatever it finds there.
import io
import tasks
import ./backlog
import ./event_log { Row }
import ./pages { Damaged }
import ./slots { ParticipantId }
import ./state { Ledger }
import ./store { BatchRows }
import ./stuck_records

// A row may wait a second for more input. This leaves some of that for a busy machine.
const max_wait = 500ms

// `skipped` counts the trials that were repeats.
pub data Summary { ledger: Ledger, skipped: Int }

// The row at this line would leave out the expected trial.
pub data Gap { line: Int, expected: Int }

// `placeholder` is as in `backlog.Round`.
type Target { folder: io.Folder, batch_rows: BatchRows, placeholder: stuck_records.Record? = none }

// Reads standard input if there's no `log_path`.
pub fn run(path: Path, log_path: Path?, batch_rows: BatchRows) -> Summary {
  var log = event_log.open(log_path)
  var target = Target { folder: store.find(path), batch_rows }

  // The wrong folder is refused without waiting for input. But damage is left for the first row to
  // meet, since that may be a withdrawal.
  _ = target.run_round([]) catch Damaged(_) {}

  summary = target.run_rounds(edit log) catch e {
    // A bad row is as far as the log will ever get. After other failures, it has to be sent again.
    if e is event_log.BadRow(_) | Gap(_) { target.leave_place() }
    fail e
  }

  target.leave_place()
  summary
}

fn Target.leave_place(self) {
  if @placeholder is some(placeholder) { backlog.leave(@folder, placeholder) }
}

fn Target.run_rounds(edit self, edit log: event_log.Reader) -> Summary {
  var skipped = 0
  loop {
    var rows = List<Row>()
    has_ended = gather(edit log, edit rows, rows_per_round(@batch_rows)) catch e {
      _ = @run_round(rows)
      fail e
    }

    round = @run_round(rows)
    skipped += round.skipped
    if has_ended { return Summary { ledger: round.ledger, skipped } }
  }
}

// Each round ends in a commit, so it should be able to fill a batch. A trial stages up to four
// rows.
fn rows_per_round(batch_rows: BatchRows) -> Size { (batch_rows / 4).clamp(1 << 16, 1 << 20) }

// Returns whether the log has ended. After a failure, `rows` has all that came before it.
fn gather(edit log: event_log.Reader, edit rows: List<Row>, max_rows: Size) -> Bool {
  rows.push(log.next() else return true)

  // The limit runs from the first row, so a trickle can't put off the round.
  tasks.limit_waits(max_wait, () => {
    while rows.size < max_rows { rows.push(log.next() else return true) }
    false
  }) catch io.Error { reason: :busy | :canceled, .. } {
    false
  }
}

// Applies the rows as far as any gap, and returns once they're durable.
fn Target.run_round(edit self, rows: [Row]) -> Summary {
  begins_with = if rows.first()?.event is some(:withdrawal(participant)) {
    some(participant)
  } else {
    none
  }

  @apply(rows, begins_with) catch store.FailedWithdrawal(withdrawal) {
    // Saving the rows before a stuck withdrawal leaves no room for another log's. If they can't be
    // saved, it's still the withdrawal's damage that has to be reported.
    earlier = rows[..withdrawal.events_before]
    if not earlier.is_empty() {
      _ = @apply(earlier, begins_with: none) catch _ {}
    }

    fail withdrawal
  }
}

// Opens the sample, and gives it the rows. `begins_with` is as in `backlog.Round`.
fn Target.apply(edit self, rows: [Row], begins_with: ParticipantId?) -> Summary {
  claim never uses Stdin
  claim never uses event_log.Reader.next
  claim never uses Stdout
  claim never uses Log except [store.open]

  sample = store.open(@folder, :ingest(backlog.Round { begins_with, placeholder: @placeholder }))
  (usable, skipped) = survey(rows, sample.ledger.arrivals)
  var taken: Size = 0
  store.Outcome { ledger, placeholder } = sample.apply(@batch_rows, () => {
    if taken == usable { return none }
    taken += 1
    rows[taken - 1].event
  })

  @placeholder = placeholder
  if rows.get(usable) is some(row) { fail Gap { line: row.line, expected: ledger.arrivals + 1 } }
  Summary { ledger, skipped }
}

// Returns how many rows come before any gap, and how many of those are repeats.
fn survey(rows: [Row], arrivals: Size) -> (Size, Int) {
  var last: Int = arrivals, repeats = 0
  for at, row in rows {
    :trial(trial) = row.event else continue
    if trial.number > last + 1 { return (at, repeats) }
    if trial.number <= last { repeats += 1 } else { last += 1 }
  }

  (rows.size, repeats)
}
