// The steps of `open` and `apply` that record a withdrawal as stuck on damage, or free it.
//
// Damage that a withdrawal meets itself is recorded for that withdrawal. Damage that's met in
// opening the sample or saving the last batch is recorded for the withdrawal that the command began
// with, if any. Other damage, such as what a trial meets, only fails the command.
part of store

// Reads the saved ledger and opens the files, unless the command is refused.
fn admit_and_load(
  folder: io.Folder,
  purpose: Purpose,
  edit queue: Backlog,
  held: ProofOnly<Contents>,
) -> (Ledger, Files) {
  {
    saved = files.load_state(folder) else fail Refusal.no_sample
    kind = kind_for(purpose, saved.ledger)
    queue.admit_or_queue(folder, saved.ledger)
    (Ledger { ..saved.ledger, kind }, files.open(folder, saved, held))
  } catch Damaged(damage) {
    fail queue.record(folder, damage)
  }
}

// Finishes and saves the withdrawal that an earlier command had partly saved.
fn Store.resume_withdrawal(edit self, leaver: ParticipantId) {
  proved require @is_sound() and @files.rows_held() == 0

  {
    @finish_withdrawal(default_batch_rows)
    @commit()
  } catch Damaged(damage) {
    problem = "{damage.problem}, so participant {leaver}'s withdrawal is stuck"
    fail @backlog.record(@folder, Damaged { ..damage, problem })
  }
}

// Does a withdrawal, and tells the backlog how it went.
fn Store.apply_withdrawal(
  edit self,
  participant: ParticipantId,
  batch_rows: BatchRows,
  events_before: Size,
) {
  proved require @is_idle() and @files.rows_held() < batch_rows

  start = copy @ledger
  @withdraw(participant, batch_rows) catch Damaged(found) {
    damage = @backlog.record(@folder, found, (participant, start))
    fail FailedWithdrawal { damage, events_before }
  }

  @backlog.note_sent(participant)
}

fn Store.commit_last_batch(edit self) {
  proved require @is_idle()

  @commit() catch Damaged(damage) { fail @backlog.record(@folder, damage) }
}

// Ends a command whose work is all saved, and lets go of the records that it has finished.
fn Store.close(take self) -> Outcome {
  var store = take self

  // A withdrawal whose own entry is still damaged stays stuck.
  store.backlog.remove_finished(store.folder, store.ledger, id => {
    (store.files.participants.get(id).has_withdrawn) catch Damaged(_) { false }
  })

  Outcome { ledger: store.ledger, placeholder: store.backlog.placeholder() }
}
