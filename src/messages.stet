// The words for each way that a command can fail, and for its warnings.
part of main

// Runs a command, and returns what to tell the user if it fails.
fn run_or_explain(command: Command) -> Text? {
  run(command) catch e {
    return match e {
      store.Refusal(:no_sample) => "there's no sample in that folder; make one with init"
      store.Refusal(:other_sample(size, seed)) =>
        "that folder has a sample already, of size {size} and seed {seed}"
      store.Refusal(:other_kind(:real)) => "that folder has real trials"
      store.Refusal(:other_kind(:made_up)) => "that folder has made-up trials"
      store.Refusal(:out_of_order(expected, found)) =>
        "trial {found} arrived before trial {expected}"
      pages.Damaged(damage) | store.FailedWithdrawal { damage, .. } =>
        "{damage.file} is damaged: {damage.problem}"
      backlog.Stuck(stuck) => explain_stuck(stuck)
      event_log.BadRow(row) => explain_bad_row(row.line, row.problem.message)
      ingest.Gap(gap) =>
        explain_bad_row(gap.line, "expected trial {gap.expected}, so this row would leave a gap")
      log_source.Changed(log) =>
        "{log.file}: the log changed while it was being read; send the original again"
      exports.Refusal(:inside_sample) => "--out can't be inside the sample's folder"
      exports.Refusal(:no_room_for_copy(cause)) =>
        "there's no room for the export's temporary copy: {cause.unquoted()}"
      io.Error(error) => error.unquoted()
    }
  }

  none
}

fn explain_bad_row(line: Int, problem: Str) -> Text {
  "line {line}: {problem}; any later withdrawals weren't applied"
}

fn explain_stuck(stuck: backlog.Stuck) -> Text {
  commands = stuck.records.chunks_by(each => each.place).map(records => explain_command(records))
  "a withdrawal is stuck on damage; put that right, and run again {commands.join(", then ")}"
}

// Names the command that these records came from.
fn explain_command(records: [stuck_records.Record]) -> Text {
  listed = records
    .map(each => {
      withdrawal = "participant {each.participant}'s withdrawal"
      match each.origin {
        :withdraw | :next_in_log => withdrawal
        :feed(trials, _) | :log(trials, _) => "{withdrawal} after trial {trials}"
      }
    })
    .join(" and ")

  match records[0].origin {
    :withdraw => listed
    :feed(_, _) => "the feed with {listed}"
    :log(_, _) | :next_in_log => "the ingest with {listed}"
  }
}

// A withdrawal that took no trial may have been meant for someone else.
fn withdrawal_warning(participant: ParticipantId, before: Ledger, after: Ledger) -> Text? {
  if after.withdrawals == before.withdrawals {
    "participant {participant} has already withdrawn"
  } else if after.counts.population() == before.counts.population() {
    "participant {participant} has no trials; check the number"
  } else {
    none
  }
}
