// The withdrawals that are stuck on damage, and which commands may run until they're finished.
//
// Each is recorded by the name of an empty file, since the state may be what's damaged, and the
// disk may be full. The name has just enough to know the command that failed, and running that
// again is like running it after a kill.
import io
import ./made_up { Plan, Positive }
import ./pages { Damaged }
import ./slots { ParticipantId }
import ./state { Kind, Ledger }

// What a sample is being opened for.
pub type Purpose = status | export | feed(Plan) | ingest(Ingest) | withdraw(ParticipantId)

// - `begins_with`: who withdraws in the first row to be applied, if anyone does.
// - `place`: what `Backlog.place` gave after the log's earlier rows.
pub data Ingest { begins_with: ParticipantId? = none, place: Withdrawal? = none }

// The kind of trials that it brings, if any.
pub fn Purpose.kind(self) -> Kind? {
  match self {
    :feed(_) => :made_up
    :ingest(_) => :real
    :status | :export | :withdraw(_) => none
  }
}

// Commands have to be run again in the order of `turn`, which one command's withdrawals share. One
// that `is_finished` holds nothing up. It only keeps its command's place, ahead of those behind it.
pub data Withdrawal {
  turn: Size,
  participant: ParticipantId,
  source: Source,
  is_finished: Bool = false,
}

fn Withdrawal.finished(self) -> Withdrawal { Withdrawal { ..self, is_finished: true } }

fn Withdrawal.order(self) -> (Size, Bool, Size, Size) {
  match @source {
    :withdraw | :next_in_log => (@turn, not @is_finished, 0, 0)
    :feed(arrivals, _) => (@turn, not @is_finished, arrivals, 0)
    :log(arrivals, withdrawals) => (@turn, not @is_finished, arrivals, withdrawals)
  }
}

// Where a withdrawal came from, and how many events came before it. They may not all be saved.
pub type Source =
  | withdraw
  | feed(arrivals: Size, options: Plan?)  // An older version didn't record the options.
  | log(arrivals: Size, withdrawals: Size)
  | next_in_log  // The sample couldn't be opened, so it follows whatever is saved.

fn Source.is_log(self) -> Bool { self is :log(_, _) | :next_in_log }

// Whether the sample has the trials that come before the withdrawal.
fn Source.is_due(self, ledger: Ledger) -> Bool {
  match self {
    :feed(arrivals, _) | :log(arrivals, _) => ledger.arrivals >= arrivals
    :withdraw | :next_in_log => true
  }
}

// Whether a new trial, or a new withdrawal with its `leaver`, may be one of those that came before.
fn Source.has_room(self, ledger: Ledger, leaver: ParticipantId?) -> Bool {
  if leaver is not none and self is :log(_, withdrawals) { return ledger.withdrawals < withdrawals }
  not @is_due(ledger)
}

// A command is refused on account of these withdrawals.
pub data Stuck { withdrawals: List<Withdrawal> }

fn Withdrawal.file_name(self) -> Text {
  source = match @source {
    :withdraw => ""
    :feed(arrivals, none) => "-after-{arrivals}"
    :feed(arrivals, some(feed)) =>
      "-after-{arrivals}-until-{feed.until}-active-{feed.active}-every-{feed.withdraw_every else 0}"
    :log(arrivals, withdrawals) => "-after-{arrivals}-and-{withdrawals}"
    :next_in_log => "-next"
  }

  "stuck-{@turn}-participant-{@participant}{source}{if @is_finished { "-finished" } else { "" }}"
}

fn parse(file_name: Str) -> Withdrawal? {
  words = file_name.trim_suffix("-finished").split('-').list()
  parsed = Withdrawal {
    turn: try size_at(words, 1),
    participant: try ParticipantId.of(try words.get(3)?.to_int()),
    source: match words.size {
      4 => :withdraw
      5 => :next_in_log
      6 => :feed(try size_at(words, 5), none)
      8 => :log(try size_at(words, 5), try size_at(words, 7))
      else => :feed(try size_at(words, 5), Plan {
        until: try size_at(words, 7),
        active: try Positive.of(try size_at(words, 9)),
        withdraw_every: Positive.of(try size_at(words, 11)),
      })
    },
    is_finished: file_name.ends_with("-finished"),
  }

  if parsed.file_name() == file_name { parsed } else { none }
}

fn size_at(words: [Str], at: Size) -> Size? { Size.of(try words.get(at)?.to_int()) }

// `sent` has those of their participants whose withdrawals this command has applied or repeated.
pub type Backlog {
  purpose: Purpose,
  pub readonly withdrawals: List<Withdrawal>,
  sent: List<ParticipantId> = [],
}

// The folder has to stay locked for as long as the result is used.
pub fn open(folder: io.Folder, purpose: Purpose) -> Backlog {
  claim if succeeds and purpose is :export { result.withdrawals.is_empty() }

  withdrawals = folder.list_names().filter_map(name => parse(name)).sorted_by(each => each.order())
  if purpose is :export and not withdrawals.is_empty() { fail Stuck { withdrawals } }
  Backlog { purpose, withdrawals }
}

pub fn Backlog.note_sent(edit self, participant: ParticipantId) {
  if @withdrawals.any(each => each.participant == participant) { @sent.push_unique(participant) }
}

fn Backlog.has_sent(self, withdrawal: Withdrawal) -> Bool {
  @sent.has(withdrawal.participant) or (@purpose is :ingest(ingest) and ingest.place == withdrawal)
}

fn Backlog.is_last_of_turn(self, withdrawal: Withdrawal) -> Bool {
  @withdrawals.last_where(each => each.turn == withdrawal.turn) == withdrawal
}

// A command whose options aren't recorded is known by its stuck withdrawals. Once it has sent the
// last of them, it may go on to its end.
fn Backlog.is_own(self, withdrawal: Withdrawal) -> Bool {
  withdrawal.source is not :withdraw and @has_sent(withdrawal) and @is_last_of_turn(withdrawal)
}

// Returns what keeps this log's place until it next opens the sample.
pub fn Backlog.place(self) -> Withdrawal? {
  @withdrawals.first_where(each => @is_own(each))?.finished()
}

// Gives up a log's place, once it has ended.
pub fn leave(folder: io.Folder, place: Withdrawal) {
  _lock = folder.lock()
  folder.remove(place.file_name())
}

// Whether no unfinished withdrawal comes before the first one that `matches`.
fn Backlog.is_turn_of(self, matches: fn(Withdrawal) -> Bool) -> Bool {
  for each in @withdrawals {
    if matches(each) { return true }
    if not each.is_finished and not @has_sent(each) { return false }
  }

  true
}

// Refuses a command whose every change would get ahead of a stuck withdrawal, and so give another
// sample. A `withdraw` that's refused is stuck too.
pub fn Backlog.check_turn(edit self, folder: io.Folder, ledger: Ledger) {
  claim if succeeds { @withdrawals == old @withdrawals }

  match @purpose {
    :status | :export => return
    :feed(_) => {
      // A feed goes on from the saved trials, so it won't send a withdrawal from before the last.
      @sent = @withdrawals.filter_map(each => {
        is_past = each.source is :feed(arrivals, _) and ledger.arrivals > arrivals
        if is_past { each.participant } else { none }
      })

      if @is_turn_of(each => each.source is :feed(_, _)) { return }
    }
    :ingest(_) => if @is_turn_of(each => each.source.is_log()) { return }
    :withdraw(participant) => {
      if @is_turn_of(each => @belongs_with(each, ledger, participant)) { return }
      @add(folder, participant, :withdraw)
    }
  }

  fail Stuck { withdrawals: @withdrawals }
}

// Any feed or log may come while a withdrawal is stuck, even one that lacks it. So this is asked
// before each new trial, and before each new withdrawal with its `leaver`.
pub fn Backlog.check_change(self, ledger: Ledger, leaver: ParticipantId?) {
  if not @is_turn_of(each => @belongs_with(each, ledger, leaver)) {
    fail Stuck { withdrawals: @withdrawals }
  }
}

// Whether that change could be the next one of the command that this withdrawal came from.
fn Backlog.belongs_with(self, stuck: Withdrawal, ledger: Ledger, leaver: ParticipantId?) -> Bool {
  if leaver == stuck.participant and not stuck.source.is_due(ledger) { return false }

  match (@purpose, stuck.source) {
    (:withdraw(_), _) => leaver == stuck.participant
    (:feed(own), :feed(_, some(options))) =>
      own.agrees_with(options, ledger.arrivals, is_withdrawal: leaver is not none)
    (:feed(_), :feed(_, none)) | (:ingest(_), :log(_, _) | :next_in_log) =>
      @is_own(stuck) or leaver == stuck.participant or stuck.source.has_room(ledger, leaver)
    else => false
  }
}

// Records that an event's withdrawal met this damage with the sample at that ledger, or else that
// the command did, if it's a `withdraw` or begins with one. Returns the failure to report.
pub fn Backlog.record(
  edit self,
  folder: io.Folder,
  take damage: Damaged,
  event: (ParticipantId, Ledger)? = none,
) -> Damaged {
  {
    match (@purpose, event) {
      (:withdraw(participant), _) => @add(folder, participant, :withdraw)
      (:feed(options), some((participant, ledger))) =>
        @add_from_feed(folder, participant, ledger, options)
      (:ingest(_), some((participant, ledger))) =>
        @add(folder, participant, :log(ledger.arrivals, ledger.withdrawals), @turn_of_log())
      (:ingest(Ingest { begins_with: some(participant), .. }), none) =>
        @add(folder, participant, :next_in_log, @turn_of_log())
      else => {}
    }

    damage
  } catch io.Error(e) {
    Damaged {
      ..damage,
      problem: "{damage.problem}, and exports may not be stopped: {e.unquoted()}",
    }
  }
}

fn Backlog.add_from_feed(
  edit self,
  folder: io.Folder,
  participant: ParticipantId,
  ledger: Ledger,
  options: Plan,
) {
  // A feed that's out of turn can't wait for a later one, since its trials will be gone by then.
  if not @is_turn_of(each => @belongs_with(each, ledger, participant)) { return }

  own = @withdrawals.first_where(each => @belongs_with(each, ledger, participant))
  first_options = if own?.source is some(:feed(_, some(first))) { first } else { options }
  @add(folder, participant, :feed(ledger.arrivals, first_options), own?.turn)
}

// Returns the turn that this log is taking, if it's one that's being sent again.
fn Backlog.turn_of_log(self) -> Size? {
  own = try @withdrawals.first_where(each => @is_own(each))
  if @is_turn_of(each => each == own) { own.turn } else { none }
}

// A command that's stuck again keeps its `own_turn`, and any other goes last.
fn Backlog.add(
  edit self,
  folder: io.Folder,
  participant: ParticipantId,
  source: Source,
  own_turn: Size? = none,
) {
  known = @withdrawals.first_where(each => {
    each.participant == participant and match own_turn {
      some(turn) => each.turn == turn
      none => source is :withdraw or each.source is not :withdraw
    }
  })

  turn = own_turn else ((@withdrawals.last()?.turn else 0) + 1)
  stuck = known else Withdrawal { turn, participant, source }
  @withdrawals.push_unique(stuck)

  // One that's there already may be from a command that was killed before it synced the name.
  _ = folder.open_to_write(stuck.file_name())
}

// Call this only once the ledger, and the withdrawals that `has_withdrawn` accepts, are durable.
pub fn Backlog.remove_finished<E>(
  self,
  folder: io.Folder,
  ledger: Ledger,
  has_withdrawn: fn(ParticipantId) -> Bool fails E | io.Error,
) {
  // Opening the sample finishes one that was partly saved, but its feed or log is still awaited.
  next_turn = @withdrawals.first_where(each => not each.is_finished)?.turn
  unfinished = @withdrawals.filter(each => {
    is_awaited = each.turn == next_turn and each.source is not :withdraw and not @has_sent(each)
    not each.is_finished and (is_awaited or not has_withdrawn(each.participant))
  })

  for each in @withdrawals.filter(each => not unfinished.has(each)) {
    is_waited_for = @is_last_of_turn(each) and unfinished.any(later => later.turn > each.turn)
    if not is_waited_for or @has_ended(each, ledger) {
      folder.remove(each.file_name())
    } else if not each.is_finished {
      folder.rename(each.file_name(), each.finished().file_name())
    }
  }
}

// Whether the command that a finished withdrawal came from has now been run to its end.
fn Backlog.has_ended(self, withdrawal: Withdrawal, ledger: Ledger) -> Bool {
  match withdrawal.source {
    :withdraw => @purpose == :withdraw(withdrawal.participant)
    :feed(_, some(options)) => ledger.arrivals >= options.until
    :feed(_, none) => true
    :log(_, _) | :next_in_log => false  // Only `leave` knows.
  }
}

test "a withdrawal is read back from its file's name" (withdrawal: Withdrawal) {
  expect parse(withdrawal.file_name()) == withdrawal
}

expect parse("sample.pages") is none
expect parse("notes-1-on-2") is none
