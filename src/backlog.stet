// Decides who may change a sample while withdrawals are stuck on damage.
//
// The commands that failed wait in a queue, which stuck_records keeps on the disk. If they're run
// again in that order, with nothing ahead of them, the sample is what it would have been.
//
// The engine calls `open` and `admit_or_queue` as a command starts, `check_change` before each new
// event, and `note_sent` after each withdrawal. It ends with `remove_finished`, or with `record` if
// it meets damage. Only `is_own` decides whether a record is this command's.
import io
import ./made_up { Plan }
import ./pages { Damaged }
import ./slots { ParticipantId }
import ./state { Kind, Ledger }
import ./stuck_records { Origin, Record }

// What a sample is being opened for.
pub type Purpose = status | export | feed(Plan) | ingest(Round) | withdraw(ParticipantId)

// An ingest opens the sample once for each round of rows.
// - `begins_with`: who withdraws in the first row to be applied, if anyone does.
// - `placeholder`: what `Backlog.placeholder` gave after the round before.
pub data Round { begins_with: ParticipantId? = none, placeholder: Record? = none }

// The kind of trials that it brings, if any.
pub fn Purpose.kind(self) -> Kind? {
  match self {
    :feed(_) => :made_up
    :ingest(_) => :real
    :status | :export | :withdraw(_) => none
  }
}

// A command is refused on account of these withdrawals.
pub data Stuck { records: List<Record> }

// The queue, as one command sees it.
// - `started_after`: the trials that were saved when this command was admitted.
// - `sent`: those in the records whose withdrawals this command has applied or repeated.
pub type Backlog {
  purpose: Purpose,
  pub readonly records: List<Record>,
  started_after: Size = 0,
  sent: List<ParticipantId> = [],
}

// The folder has to stay locked for as long as the result is used.
pub fn open(folder: io.Folder, purpose: Purpose) -> Backlog {
  claim if succeeds and purpose is :export { result.records.is_empty() }

  records = stuck_records.load(folder)
  if purpose is :export and not records.is_empty() { fail Stuck { records } }
  Backlog { purpose, records }
}

// A record doesn't say which process made it. A command that's run again is known by these clues.
type Clue =
  | kind                                         // It's a feed, or it's an ingest.
  | next_change(Ledger, leaver: ParticipantId?)  // It's about to apply a trial or this withdrawal.
  | progress                                     // It has got beyond certain withdrawals.
  | stuck_on(ParticipantId)                      // It can't finish this withdrawal.

// Whether the record counts as this command's, going by that clue.
inline fn Backlog.is_own(self, record: Record, clue: Clue) -> Bool {
  is_same_kind = match record.origin {
    :withdraw => @purpose is :withdraw(_)
    :feed(_, _) => @purpose is :feed(_)
    :log(_, _) | :next_in_log => @purpose is :ingest(_)
  }

  match clue {
    :kind => is_same_kind
    :next_change(ledger, leaver) => if @purpose is :withdraw(_) {
      // A `withdraw` may finish any command's withdrawal.
      leaver == record.participant and record.origin.is_due(ledger)
    } else {
      is_same_kind and @could_come_next(record, ledger, leaver)
    }
    :progress => @has_caught_up(record)
    :stuck_on(participant) => participant == record.participant
      and (@purpose is :withdraw(_) or record.origin is not :withdraw)
  }
}

// Whether the change could be the next one of the feed or the log that the record came from.
fn Backlog.could_come_next(self, record: Record, ledger: Ledger, leaver: ParticipantId?) -> Bool {
  if leaver == record.participant and not record.origin.is_due(ledger) { return false }
  if @purpose is :feed(plan) and record.origin is :feed(_, some(recorded)) {
    return plan.agrees_with(recorded, ledger.arrivals, is_withdrawal: leaver is not none)
  }

  // With no plan to go by, the change may be before the withdrawal, be it, or follow it.
  record.origin.has_room(ledger, leaver) or leaver == record.participant or @has_caught_up(record)
}

// Whether the record is the last of a feed's or a log's, and this command has got beyond it.
fn Backlog.has_caught_up(self, record: Record) -> Bool {
  record.origin is not :withdraw and @has_passed(record) and @is_last_in_place(record)
}

fn Backlog.is_last_in_place(self, record: Record) -> Bool {
  @records.last_where(other => other.place == record.place) == record
}

// Whether this command has got beyond the record's withdrawal.
fn Backlog.has_passed(self, record: Record) -> Bool {
  @sent.has(record.participant) or match @purpose {
    :feed(_) => @started_after_withdrawal_of(record.participant)
    :ingest(round) => round.placeholder == record
    :status | :export | :withdraw(_) => false
  }
}

// A feed goes on from the saved trials, so it never sends a withdrawal from before the last one.
fn Backlog.started_after_withdrawal_of(self, participant: ParticipantId) -> Bool {
  @records.any(record => {
    record.participant == participant
      and record.origin is :feed(arrivals, _)
      and arrivals < @started_after
  })
}

pub fn Backlog.note_sent(edit self, participant: ParticipantId) {
  if @records.any(record => record.participant == participant) { @sent.push_unique(participant) }
}

// Where a command stands in the queue.
type Standing =
  | at_front(own: Record)  // Nothing holds up the first of its own records.
  | held_up                // Another command's withdrawal has to be finished first.
  | free                   // It has no record, and none holds it up.

fn Standing.own(self) -> Record? {
  if self is :at_front(own) { own } else { none }
}

// Each trial asks this. Inlining it and `is_own` leaves just the code for the one clue.
inline fn Backlog.standing(self, clue: Clue) -> Standing {
  for record in @records {
    if @is_own(record, clue) { return :at_front(record) }
    if not record.is_finished and not @has_passed(record) { return :held_up }
  }

  :free
}

// Lets the command start on a sample with this ledger, or else refuses it. A `withdraw` that's
// refused joins the queue, so that its trials aren't exported meanwhile.
pub fn Backlog.admit_or_queue(edit self, folder: io.Folder, ledger: Ledger) {
  claim if succeeds { @records == old @records }

  @started_after = ledger.arrivals
  if @may_start(ledger) { return }

  if @purpose is :withdraw(participant) {
    record = @record_for(participant, :withdraw, own: none)
    stuck_records.save(folder, record)
    @records.push_unique(record)
  }

  fail Stuck { records: @records }
}

// A command may not start if its every change would get ahead of a stuck withdrawal.
fn Backlog.may_start(self, ledger: Ledger) -> Bool {
  match @purpose {
    :status | :export => true
    :feed(_) | :ingest(_) => @standing(:kind) is not :held_up
    :withdraw(participant) => @standing(:next_change(ledger, participant)) is not :held_up
  }
}

// Any feed or log may come while a withdrawal is stuck, even one that lacks it. So this is asked
// before each new trial, and before each new withdrawal with its `leaver`.
pub fn Backlog.check_change(self, ledger: Ledger, leaver: ParticipantId?) {
  if @records.is_empty() { return }  // This is the usual case, and it has to be quick.
  if @standing(:next_change(ledger, leaver)) is :held_up { fail Stuck { records: @records } }
}

// Records that an event's withdrawal met this damage with the sample at that ledger, or else that
// the command did, if it's a `withdraw` or begins with one. Returns the failure to report.
pub fn Backlog.record(
  self,
  folder: io.Folder,
  take damage: Damaged,
  event: (ParticipantId, Ledger)? = none,
) -> Damaged {
  @save_record(folder, event) catch io.Error(e) {
    problem = "{damage.problem}, and exports may not be stopped: {e.unquoted()}"
    return Damaged { ..damage, problem }
  }

  damage
}

fn Backlog.save_record(self, folder: io.Folder, event: (ParticipantId, Ledger)?) {
  record = match (@purpose, event) {
    (:withdraw(participant), _) => @record_for(participant, :withdraw, own: none)
    (:feed(plan), some((participant, ledger))) => {
      standing = @standing(:next_change(ledger, participant))

      // A feed can't wait behind another command, since its trials will be gone by then.
      if standing is :held_up { return }

      own = standing.own()
      first_plan = if own?.origin is some(:feed(_, some(first))) { first } else { plan }
      @record_for(participant, :feed(ledger.arrivals, first_plan), own)
    }
    (:ingest(_), some((participant, ledger))) => {
      own = @standing(:progress).own()
      @record_for(participant, :log(ledger.arrivals, ledger.withdrawals), own)
    }
    (:ingest(Round { begins_with: some(participant), .. }), none) =>
      @record_for(participant, :next_in_log, @standing(:progress).own())
    else => return
  }

  // One that's there already may be from a command that was killed before it synced the name.
  stuck_records.save(folder, record)
}

// A command that has its `own` record at the front keeps that place, and any other goes to the
// back. Neither gets a second record for the same participant.
fn Backlog.record_for(self, participant: ParticipantId, origin: Origin, own: Record?) -> Record {
  if own?.place is some(place) {
    known = @records.first_where(other => other.place == place and other.participant == participant)
    return known else Record { place, participant, origin }
  }

  known = @records.first_where(other => @is_own(other, :stuck_on(participant)))
  known else Record { place: (@records.last()?.place else 0) + 1, participant, origin }
}

// Removes the records of finished withdrawals, or makes them placeholders. Call this only once the
// ledger, and the withdrawals that `has_withdrawn` accepts, are durable.
pub fn Backlog.remove_finished<E>(
  self,
  folder: io.Folder,
  ledger: Ledger,
  has_withdrawn: fn(ParticipantId) -> Bool fails E | io.Error,
) {
  unfinished = @records.filter(record => {
    not record.is_finished and (@awaits_command(record) or not has_withdrawn(record.participant))
  })

  for record in @records.filter(record => not unfinished.has(record)) {
    has_others_behind = unfinished.any(other => other.place > record.place)
    keeps_place = has_others_behind and @is_last_in_place(record) and not @has_ended(record, ledger)
    if not keeps_place {
      stuck_records.remove(folder, record)
    } else if not record.is_finished {
      stuck_records.mark_finished(folder, record)
    }
  }
}

// Opening the sample finishes a withdrawal that was partly saved. But if it's a feed's or a log's
// at the front of the queue, its record stays until that command has got beyond it.
fn Backlog.awaits_command(self, record: Record) -> Bool {
  front = @records.first_where(other => not other.is_finished)?.place
  record.place == front and record.origin is not :withdraw and not @has_passed(record)
}

// Whether the command that a finished withdrawal came from has now been run to its end.
fn Backlog.has_ended(self, record: Record, ledger: Ledger) -> Bool {
  match record.origin {
    :withdraw => @purpose == :withdraw(record.participant)
    :feed(_, some(plan)) => ledger.arrivals >= plan.until
    :feed(_, none) => true
    :log(_, _) | :next_in_log => false  // Only `leave` knows.
  }
}

// Returns what keeps this log's place until it next opens the sample.
pub fn Backlog.placeholder(self) -> Record? {
  @records.first_where(record => @is_own(record, :progress))?.finished()
}

// Gives up a log's place, once it has ended.
pub fn leave(folder: io.Folder, placeholder: Record) {
  _lock = folder.lock()
  stuck_records.remove(folder, placeholder)
}
