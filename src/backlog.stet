// The withdrawals that are stuck on damage, and which commands may run until they're finished.
//
// Each is recorded by the name of an empty file, since the state may be what's damaged, and the
// disk may be full. Nothing else is saved of the command that failed, so running it again is like
// running it after a kill.
import io
import ./pages { Damaged }
import ./slots { ParticipantId }
import ./state { Kind, Ledger }

// What a sample is being opened for.
pub type Purpose = status | export | feed | ingest(Ingest) | withdraw(ParticipantId)

// - `begins_with`: who withdraws in the first row to be applied, if anyone does.
// - `behind`: the stuck withdrawals that come after all of this log, and so don't hold it up.
pub data Ingest { begins_with: ParticipantId? = none, behind: List<Withdrawal> = [] }

// The kind of trials that it brings, if any.
pub fn Purpose.kind(self) -> Kind? {
  match self {
    :feed => :made_up
    :ingest(_) => :real
    :status | :export | :withdraw(_) => none
  }
}

// They have to be finished in the order of `turn`.
pub data Withdrawal { turn: Size, participant: ParticipantId, source: Source }

// Where a withdrawal came from, and how many events came before it. They may not all be saved.
pub type Source =
  | withdraw
  | feed(arrivals: Size)
  | log(arrivals: Size, withdrawals: Size)
  | next_in_log  // The sample couldn't be opened, so it follows whatever is saved.

// A command is refused on account of these withdrawals.
pub data Stuck { withdrawals: List<Withdrawal> }

fn Withdrawal.file_name(self) -> Text {
  name = "stuck-{@turn}-participant-{@participant}"
  match @source {
    :withdraw => name
    :feed(arrivals) => "{name}-after-{arrivals}"
    :log(arrivals, withdrawals) => "{name}-after-{arrivals}-and-{withdrawals}"
    :next_in_log => "{name}-next"
  }
}

fn parse(file_name: Str) -> Withdrawal? {
  words = file_name.split('-').list()
  parsed = Withdrawal {
    turn: try size_at(words, 1),
    participant: try ParticipantId.of(try words.get(3)?.to_int()),
    source: match words.size {
      4 => :withdraw
      5 => :next_in_log
      6 => :feed(try size_at(words, 5))
      else => :log(try size_at(words, 5), try size_at(words, 7))
    },
  }

  if parsed.file_name() == file_name { parsed } else { none }
}

fn size_at(words: [Str], at: Size) -> Size? { Size.of(try words.get(at)?.to_int()) }

// A stuck withdrawal that has to be an ingest's next change, once the sample has these counts.
data Due { participant: ParticipantId, arrivals: Size, withdrawals: Size }

pub type Backlog { purpose: Purpose, pub readonly withdrawals: List<Withdrawal>, due: Due? = none }

pub fn list(folder: io.Folder) -> List<Withdrawal> {
  folder.list_names().filter_map(name => parse(name)).sorted_by(each => each.turn)
}

// The folder has to stay locked for as long as the result is used.
pub fn open(folder: io.Folder, purpose: Purpose) -> Backlog {
  claim if succeeds and purpose is :export { result.withdrawals.is_empty() }

  withdrawals = list(folder)
  if purpose is :export and not withdrawals.is_empty() { fail Stuck { withdrawals } }
  Backlog { purpose, withdrawals }
}

// Refuses a change that would get ahead of the first stuck withdrawal, and so give another sample.
// A `withdraw` that's refused is stuck too.
pub fn Backlog.check_turn(edit self, folder: io.Folder, ledger: Ledger) {
  claim if succeeds { @withdrawals == old @withdrawals }

  first = @withdrawals.first() else return
  match @purpose {
    :status | :export => return
    :feed => if first.source is :feed(_) { return }
    :ingest(ingest) => {
      ahead = @withdrawals.first_where(each => not ingest.behind.has(each)) else return
      @due = ahead.due_in_log(ledger)
      if @due is not none { return }
    }
    :withdraw(participant) => {
      is_early = first.source is :feed(arrivals) | :log(arrivals, _) and ledger.arrivals < arrivals
      if participant == first.participant and not is_early { return }
      @add(folder, participant, :withdraw)
    }
  }

  fail Stuck { withdrawals: @withdrawals }
}

fn Withdrawal.due_in_log(self, ledger: Ledger) -> Due? {
  (arrivals, withdrawals) = match @source {
    :withdraw | :feed(_) => return none
    :log(trials, others) => (trials, others)
    :next_in_log => (ledger.arrivals, ledger.withdrawals)
  }

  Due { participant: @participant, arrivals, withdrawals }
}

// Any log may be sent while a withdrawal is stuck, even one that lacks it. So this is asked before
// each new trial, and before each new withdrawal with its `leaver`.
pub fn Backlog.check_change(self, ledger: Ledger, leaver: ParticipantId?) {
  due = @due else return
  is_ahead = match leaver {
    none => ledger.withdrawals <= due.withdrawals
    some(participant) => ledger.withdrawals == due.withdrawals and participant != due.participant
  }

  if ledger.arrivals >= due.arrivals and is_ahead { fail Stuck { withdrawals: @withdrawals } }
}

// Records that an event's withdrawal met this damage with the sample at that ledger, or else that
// the command did, if it's a `withdraw` or begins with one. Returns the failure to report.
pub fn Backlog.record(
  edit self,
  folder: io.Folder,
  take damage: Damaged,
  event: (ParticipantId, Ledger)? = none,
) -> Damaged {
  {
    match (@purpose, event) {
      (:withdraw(participant), _) => @add(folder, participant, :withdraw)
      (:feed, some((participant, ledger))) => @add(folder, participant, :feed(ledger.arrivals))
      (:ingest(_), some((participant, ledger))) =>
        @add(folder, participant, :log(ledger.arrivals, ledger.withdrawals))
      (:ingest(Ingest { begins_with: some(participant), .. }), none) =>
        @add(folder, participant, :next_in_log)
      else => {}
    }

    damage
  } catch io.Error(e) {
    Damaged {
      ..damage,
      problem: "{damage.problem}, and exports may not be stopped: {e.unquoted()}",
    }
  }
}

fn Backlog.add(edit self, folder: io.Folder, participant: ParticipantId, source: Source) {
  if @withdrawals.all(each => each.participant != participant) {
    turn = (@withdrawals.last()?.turn else 0) + 1
    @withdrawals.push(Withdrawal { turn, participant, source })
  }

  // One that's there already may be from a command that was killed before it synced the name.
  for each in @withdrawals.filter(each => each.participant == participant) {
    _ = folder.open_to_write(each.file_name())
  }
}

// Call this only once the withdrawals that count as finished are durable.
pub fn Backlog.remove_finished<E>(
  self,
  folder: io.Folder,
  is_finished: fn(ParticipantId) -> Bool fails E | io.Error,
) {
  for each in @withdrawals {
    if is_finished(each.participant) { folder.remove(each.file_name()) }
  }
}

test "a withdrawal is read back from its file's name" (withdrawal: Withdrawal) {
  expect parse(withdrawal.file_name()) == withdrawal
}

expect parse("sample.pages") is none
expect parse("notes-1-on-2") is none
