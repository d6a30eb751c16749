// The withdrawals that are stuck on damage, and which commands may run until they're finished.
//
// Each is recorded by the name of an empty file, since the state may be what's damaged, and the
// disk may be full. Nothing else is saved of the command that failed, so running it again is like
// running it after a kill.
import io
import ./pages { Damaged }
import ./slots { ParticipantId }
import ./state { Kind }

// What a sample is being opened for.
pub type Purpose = status | export | feed | ingest | withdraw(ParticipantId)

// The kind of trials that it brings, if any.
pub fn Purpose.kind(self) -> Kind? {
  match self {
    :feed => :made_up
    :ingest => :real
    :status | :export | :withdraw(_) => none
  }
}

// - `turn`: they have to be finished in this order.
// - `fed_after`: how many trials had arrived, if it came in a feed. They may not all be saved.
pub data Withdrawal { turn: Size, participant: ParticipantId, fed_after: Size? }

// A command is refused on account of these withdrawals.
pub data Stuck { withdrawals: List<Withdrawal> }

fn Withdrawal.file_name(self) -> Text {
  name = "stuck-{@turn}-participant-{@participant}"
  if @fed_after is some(trials) { "{name}-after-{trials}" } else { name }
}

fn parse(file_name: Str) -> Withdrawal? {
  words = file_name.split('-').list()
  parsed = Withdrawal {
    turn: try size_at(words, 1),
    participant: try ParticipantId.of(try words.get(3)?.to_int()),
    fed_after: size_at(words, 5),
  }

  if parsed.file_name() == file_name { parsed } else { none }
}

fn size_at(words: [Str], at: Size) -> Size? { Size.of(try words.get(at)?.to_int()) }

pub type Backlog { purpose: Purpose, pub readonly withdrawals: List<Withdrawal> }

// The folder has to stay locked for as long as the result is used.
pub fn open(folder: io.Folder, purpose: Purpose) -> Backlog {
  claim if succeeds and purpose is :export { result.withdrawals.is_empty() }

  withdrawals = folder.list_names().filter_map(name => parse(name)).sorted_by(each => each.turn)
  if purpose is :export and not withdrawals.is_empty() { fail Stuck { withdrawals } }
  Backlog { purpose, withdrawals }
}

// Refuses a change that would get ahead of the first stuck withdrawal, and so give another sample.
// A `withdraw` that's refused is stuck too.
pub fn Backlog.check_turn(edit self, folder: io.Folder, arrivals: Size) {
  claim if succeeds { @withdrawals == old @withdrawals }

  first = @withdrawals.first() else return
  match @purpose {
    :status | :export => return
    :feed | :ingest => if first.fed_after is not none { return }
    :withdraw(participant) => {
      if participant == first.participant and arrivals >= (first.fed_after else 0) { return }
      @add(folder, participant, fed_after: none)
    }
  }

  fail Stuck { withdrawals: @withdrawals }
}

// Records that a feed's withdrawal met this damage after so many trials, or else that the command
// did, if it's a `withdraw`. Returns the failure to report.
pub fn Backlog.record(
  edit self,
  folder: io.Folder,
  take damage: Damaged,
  event: (ParticipantId, Size)? = none,
) -> Damaged {
  {
    if @purpose is :withdraw(participant) {
      @add(folder, participant, fed_after: none)
    } else if event is some((participant, arrivals)) {
      @add(folder, participant, fed_after: arrivals)
    }

    damage
  } catch io.Error(e) {
    Damaged {
      ..damage,
      problem: "{damage.problem}, and exports may not be stopped: {e.unquoted()}",
    }
  }
}

fn Backlog.add(edit self, folder: io.Folder, participant: ParticipantId, fed_after: Size?) {
  if @withdrawals.all(each => each.participant != participant) {
    turn = (@withdrawals.last()?.turn else 0) + 1
    @withdrawals.push(Withdrawal { turn, participant, fed_after })
  }

  // One that's there already may be from a command that was killed before it synced the name.
  for each in @withdrawals.filter(each => each.participant == participant) {
    _ = folder.open_to_write(each.file_name())
  }
}

// Call this only once the withdrawals that count as finished are durable.
pub fn Backlog.remove_finished<E>(
  self,
  folder: io.Folder,
  is_finished: fn(ParticipantId) -> Bool fails E | io.Error,
) {
  for each in @withdrawals {
    if is_finished(each.participant) { folder.remove(each.file_name()) }
  }
}

test "a withdrawal is read back from its file's name" (withdrawal: Withdrawal) {
  expect parse(withdrawal.file_name()) == withdrawal
}

expect parse("sample.pages") is none
expect parse("notes-1-on-2") is none
