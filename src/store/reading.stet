// How an export reads the sample.
part of store

// Visits the sample's trials in the order of their slots.
pub fn Store.each_trial<E>(self, visit: fn(Trial) fails E) {
  proved require @may_export()  // An unfinished withdrawal would still have trials here.

  // No trial is handed over until its participant has been checked.
  claim before hand_over(trial, _) {
    last leavers.Leavers.has(_, trial.participant) returned false
  } except [visit]

  @scan_trials(trial => hand_over(trial, visit))
}

// Visits `limit` of those trials, picked at random, or all of them if there are fewer.
pub fn Store.each_picked_trial<E>(self, limit: Capacity, visit: fn(Trial) fails E) {
  proved require @may_export()

  claim before hand_over(trial, _) {
    last leavers.Leavers.has(_, trial.participant) returned false
  } except [visit]

  claim if succeeds { hand_over.calls.size == min(limit, @ledger.counts.sampled) } except [visit]

  claim never uses files except [files.read, visit]
  claim never uses Random except [visit]

  var picks = Selection.new(@ledger.counts.sampled, limit)
  @scan_trials(trial => {
    if picks.unseen == 0 { fail @files.miscounted_slots() }
    if picks.pick(draw(@ledger.seed, :selection, trial.number, picks.unseen)) {
      hand_over(trial, visit)
    }
  })

  if picks.unseen > 0 { fail @files.miscounted_slots() }
}

// As with `take_event`, this gives a claim a name for the calls.
fn hand_over<E>(trial: Trial, visit: fn(Trial) fails E) { visit(trial) }

// Reads each trial in the slots, and fails at one whose participant has withdrawn.
fn Store.scan_trials<E>(self, found: fn(Trial) fails E) {
  // A slot from a backup still matches its checksum, and may have a trial that was erased since.
  withdrawn = leavers.load(@files.participants, @ledger.withdrawals)
  var row: Size = 0
  @files.slots.each_row(slot => {
    if slot is :trial(trial) {
      if withdrawn.has(trial.participant) {
        fail @files.slots.damaged(row, "has a trial that was withdrawn")
      }

      found(trial)
    }

    row += 1
  })
}

// Makes a temporary file on the sample's disk, as `files.create_unnamed` does.
pub fn Store.create_unnamed_file(self) -> io.File { files.create_unnamed(@folder) }

// What an export finds in the slots.
pub proof fn export_is_right(store: Store) {
  require store.is_idle() and store.files.are_faithful()

  spec contents = store.files.contents()
  claim contents.slots.count(slot => slot is :trial(_)) == store.ledger.counts.sampled
  claim contents.slots.size <= store.ledger.counts.capacity
  claim every slot in contents.slots {
    if slot is :trial(trial) { not contents.has_withdrawn(trial.participant) }
  }
}
