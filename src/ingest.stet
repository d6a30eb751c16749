// Applies an event log to a sample.
//
// No command may wait for the log's writer. So an ingest takes turns: it gathers rows in memory
// while the sample is closed, and then opens it just to apply them. Each turn goes on from whatever
// it finds there.
import io
import tasks
import ./event_log { Row }
import ./state { Ledger }
import ./store { BatchRows }

// A row may wait a second for more input. This leaves some of that for a busy machine.
const max_wait = 500ms

// `skipped` counts the trials that were repeats.
pub data Summary { ledger: Ledger, skipped: Int }

// The row at this line would leave out the expected trial.
pub data Gap { line: Int, expected: Int }

// Reads standard input if there's no `log_path`.
pub fn run(path: Path, log_path: Path?, batch_rows: BatchRows) -> Summary {
  var log = event_log.open(log_path)
  folder = store.find(path)
  _ = take_turn(folder, [], batch_rows)  // The wrong folder is refused without waiting for input.

  var skipped = 0
  loop {
    var rows = List<Row>()
    has_ended = gather(edit log, edit rows, rows_per_turn(batch_rows)) catch e {
      _ = take_turn(folder, rows, batch_rows)
      fail e
    }

    turn = take_turn(folder, rows, batch_rows)
    skipped += turn.skipped
    if has_ended { return Summary { ledger: turn.ledger, skipped } }
  }
}

// Each turn ends in a commit, so it should be able to fill a batch. A trial stages up to four rows.
fn rows_per_turn(batch_rows: BatchRows) -> Size { (batch_rows / 4).clamp(1 << 16, 1 << 20) }

// Returns whether the log has ended. After a failure, `rows` has all that came before it.
fn gather(edit log: event_log.Reader, edit rows: List<Row>, max_rows: Size) -> Bool {
  rows.push(log.next() else return true)

  // The limit runs from the first row, so a trickle can't put off the turn.
  tasks.limit_waits(max_wait, () => {
    while rows.size < max_rows { rows.push(log.next() else return true) }
    false
  }) catch io.Error { reason: :busy | :canceled, .. } {
    false
  }
}

// Applies the rows as far as any gap, and returns once they're durable.
fn take_turn(folder: io.Folder, rows: [Row], batch_rows: BatchRows) -> Summary {
  claim never uses Stdout
  claim never uses Log except [store.open]

  sample = store.open(folder, :ingest)
  (usable, skipped) = survey(rows, sample.ledger.arrivals)
  ledger = apply(sample, rows[..usable], batch_rows)
  if rows.get(usable) is some(row) { fail Gap { line: row.line, expected: ledger.arrivals + 1 } }
  Summary { ledger, skipped }
}

// Returns how many rows come before any gap, and how many of those are repeats.
fn survey(rows: [Row], arrivals: Size) -> (Size, Int) {
  var last: Int = arrivals, repeats = 0
  for at, row in rows {
    :trial(trial) = row.event else continue
    if trial.number > last + 1 { return (at, repeats) }
    if trial.number <= last { repeats += 1 } else { last += 1 }
  }

  (rows.size, repeats)
}

fn apply(take sample: store.Store, rows: [Row], batch_rows: BatchRows) -> Ledger {
  var taken = 0
  sample.apply(batch_rows, () => {
    row = try rows.get(taken)
    taken += 1
    row.event
  })
}
