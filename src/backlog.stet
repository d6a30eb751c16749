// Decides who may change a sample while withdrawals are stuck on damage.
//
// The commands that failed wait in a queue, which stuck_records keeps on the disk. If they're run
// again in that order, with nothing ahead of them, the sample is what it would have been.
import io
import ./made_up { Plan }
import ./pages { Damaged }
import ./slots { ParticipantId }
import ./state { Kind, Ledger }
import ./stuck_records { Origin, Record }

// What a sample is being opened for.
pub type Purpose = status | export | feed(Plan) | ingest(Ingest) | withdraw(ParticipantId)

// - `begins_with`: who withdraws in the first row to be applied, if anyone does.
// - `placeholder`: what `Backlog.placeholder` gave after the log's earlier rows.
pub data Ingest { begins_with: ParticipantId? = none, placeholder: Record? = none }

// The kind of trials that it brings, if any.
pub fn Purpose.kind(self) -> Kind? {
  match self {
    :feed(_) => :made_up
    :ingest(_) => :real
    :status | :export | :withdraw(_) => none
  }
}

// A command is refused on account of these withdrawals.
pub data Stuck { records: List<Record> }

// The queue, as one command sees it.
// - `started_after`: the trials that were saved when this command was admitted.
// - `sent`: those in the records whose withdrawals this command has applied or repeated.
pub type Backlog {
  purpose: Purpose,
  pub readonly records: List<Record>,
  started_after: Size = 0,
  sent: List<ParticipantId> = [],
}

// The folder has to stay locked for as long as the result is used.
pub fn open(folder: io.Folder, purpose: Purpose) -> Backlog {
  claim if succeeds and purpose is :export { result.records.is_empty() }

  records = stuck_records.load(folder)
  if purpose is :export and not records.is_empty() { fail Stuck { records } }
  Backlog { purpose, records }
}

pub fn Backlog.note_sent(edit self, participant: ParticipantId) {
  if @records.any(each => each.participant == participant) { @sent.push_unique(participant) }
}

// Whether this command has got beyond the record's withdrawal.
fn Backlog.has_passed(self, record: Record) -> Bool {
  @sent.has(record.participant) or match @purpose {
    :feed(_) => @started_after_withdrawal_of(record.participant)
    :ingest(ingest) => ingest.placeholder == record
    :status | :export | :withdraw(_) => false
  }
}

// A feed goes on from the saved trials, so it never sends a withdrawal from before the last one.
fn Backlog.started_after_withdrawal_of(self, participant: ParticipantId) -> Bool {
  @records.any(record => {
    record.participant == participant
      and record.origin is :feed(arrivals, _)
      and arrivals < @started_after
  })
}

fn Backlog.is_last_of_place(self, withdrawal: Record) -> Bool {
  @records.last_where(each => each.place == withdrawal.place) == withdrawal
}

// A command whose options aren't recorded is known by its stuck withdrawals. Once it has sent the
// last of them, it may go on to its end.
fn Backlog.is_own(self, withdrawal: Record) -> Bool {
  withdrawal.origin is not :withdraw and @has_passed(withdrawal) and @is_last_of_place(withdrawal)
}

// Returns what keeps this log's place until it next opens the sample.
pub fn Backlog.placeholder(self) -> Record? {
  @records.first_where(each => @is_own(each))?.finished()
}

// Gives up a log's place, once it has ended.
pub fn leave(folder: io.Folder, placeholder: Record) {
  _lock = folder.lock()
  stuck_records.remove(folder, placeholder)
}

// Whether no unfinished withdrawal comes before the first one that `matches`.
fn Backlog.is_turn_of(self, matches: fn(Record) -> Bool) -> Bool {
  for each in @records {
    if matches(each) { return true }
    if not each.is_finished and not @has_passed(each) { return false }
  }

  true
}

// Lets the command start on a sample with this ledger, or else refuses it. A `withdraw` that's
// refused joins the queue, so that its trials aren't exported meanwhile.
pub fn Backlog.admit_or_queue(edit self, folder: io.Folder, ledger: Ledger) {
  claim if succeeds { @records == old @records }

  @started_after = ledger.arrivals
  if @may_start(ledger) { return }

  if @purpose is :withdraw(participant) { @add(folder, participant, :withdraw) }
  fail Stuck { records: @records }
}

// A command may not start if its every change would get ahead of a stuck withdrawal.
fn Backlog.may_start(self, ledger: Ledger) -> Bool {
  match @purpose {
    :status | :export => true
    :feed(_) => @is_turn_of(each => each.origin is :feed(_, _))
    :ingest(_) => @is_turn_of(each => each.origin.is_log())
    :withdraw(participant) => @is_turn_of(each => @belongs_with(each, ledger, participant))
  }
}

// Any feed or log may come while a withdrawal is stuck, even one that lacks it. So this is asked
// before each new trial, and before each new withdrawal with its `leaver`.
pub fn Backlog.check_change(self, ledger: Ledger, leaver: ParticipantId?) {
  if not @is_turn_of(each => @belongs_with(each, ledger, leaver)) {
    fail Stuck { records: @records }
  }
}

// Whether that change could be the next one of the command that this withdrawal came from.
fn Backlog.belongs_with(self, stuck: Record, ledger: Ledger, leaver: ParticipantId?) -> Bool {
  if leaver == stuck.participant and not stuck.origin.is_due(ledger) { return false }

  match (@purpose, stuck.origin) {
    (:withdraw(_), _) => leaver == stuck.participant
    (:feed(own), :feed(_, some(options))) =>
      own.agrees_with(options, ledger.arrivals, is_withdrawal: leaver is not none)
    (:feed(_), :feed(_, none)) | (:ingest(_), :log(_, _) | :next_in_log) =>
      @is_own(stuck) or leaver == stuck.participant or stuck.origin.has_room(ledger, leaver)
    else => false
  }
}

// Records that an event's withdrawal met this damage with the sample at that ledger, or else that
// the command did, if it's a `withdraw` or begins with one. Returns the failure to report.
pub fn Backlog.record(
  edit self,
  folder: io.Folder,
  take damage: Damaged,
  event: (ParticipantId, Ledger)? = none,
) -> Damaged {
  {
    match (@purpose, event) {
      (:withdraw(participant), _) => @add(folder, participant, :withdraw)
      (:feed(options), some((participant, ledger))) =>
        @add_from_feed(folder, participant, ledger, options)
      (:ingest(_), some((participant, ledger))) =>
        @add(folder, participant, :log(ledger.arrivals, ledger.withdrawals), @place_of_log())
      (:ingest(Ingest { begins_with: some(participant), .. }), none) =>
        @add(folder, participant, :next_in_log, @place_of_log())
      else => {}
    }

    damage
  } catch io.Error(e) {
    Damaged {
      ..damage,
      problem: "{damage.problem}, and exports may not be stopped: {e.unquoted()}",
    }
  }
}

fn Backlog.add_from_feed(
  edit self,
  folder: io.Folder,
  participant: ParticipantId,
  ledger: Ledger,
  options: Plan,
) {
  // A feed that's out of turn can't wait for a later one, since its trials will be gone by then.
  if not @is_turn_of(each => @belongs_with(each, ledger, participant)) { return }

  own = @records.first_where(each => @belongs_with(each, ledger, participant))
  first_options = if own?.origin is some(:feed(_, some(first))) { first } else { options }
  @add(folder, participant, :feed(ledger.arrivals, first_options), own?.place)
}

// Returns the place that this log is taking, if it's one that's being sent again.
fn Backlog.place_of_log(self) -> Size? {
  own = try @records.first_where(each => @is_own(each))
  if @is_turn_of(each => each == own) { own.place } else { none }
}

// A command that's stuck again keeps its `own_place`, and any other goes last.
fn Backlog.add(
  edit self,
  folder: io.Folder,
  participant: ParticipantId,
  origin: Origin,
  own_place: Size? = none,
) {
  known = @records.first_where(each => {
    each.participant == participant and match own_place {
      some(place) => each.place == place
      none => origin is :withdraw or each.origin is not :withdraw
    }
  })

  place = own_place else ((@records.last()?.place else 0) + 1)
  stuck = known else Record { place, participant, origin }
  @records.push_unique(stuck)

  // One that's there already may be from a command that was killed before it synced the name.
  stuck_records.save(folder, stuck)
}

// Call this only once the ledger, and the withdrawals that `has_withdrawn` accepts, are durable.
pub fn Backlog.remove_finished<E>(
  self,
  folder: io.Folder,
  ledger: Ledger,
  has_withdrawn: fn(ParticipantId) -> Bool fails E | io.Error,
) {
  // Opening the sample finishes one that was partly saved, but its feed or log is still awaited.
  next_place = @records.first_where(each => not each.is_finished)?.place
  unfinished = @records.filter(each => {
    is_awaited = each.place == next_place and each.origin is not :withdraw and not @has_passed(each)
    not each.is_finished and (is_awaited or not has_withdrawn(each.participant))
  })

  for each in @records.filter(each => not unfinished.has(each)) {
    is_waited_for = @is_last_of_place(each) and unfinished.any(later => later.place > each.place)
    if not is_waited_for or @has_ended(each, ledger) {
      stuck_records.remove(folder, each)
    } else if not each.is_finished {
      stuck_records.mark_finished(folder, each)
    }
  }
}

// Whether the command that a finished withdrawal came from has now been run to its end.
fn Backlog.has_ended(self, withdrawal: Record, ledger: Ledger) -> Bool {
  match withdrawal.origin {
    :withdraw => @purpose == :withdraw(withdrawal.participant)
    :feed(_, some(options)) => ledger.arrivals >= options.until
    :feed(_, none) => true
    :log(_, _) | :next_in_log => false  // Only `leave` knows.
  }
}
