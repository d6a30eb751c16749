// The records of withdrawals that are stuck on damage. The module backlog decides what they allow.
//
// A record is the name of an empty file, since the state may be what's damaged, and the disk may be
// full. The name has just enough to know the command that failed. This is a record's life:
//
// 1. Stuck. It's saved when a withdrawal meets damage, or when a `withdraw` is refused on account
//    of another record. It stops exports, and holds up the commands that are behind it.
// 2. Finished. The command is run again, just as after a kill, and the withdrawal is saved. If the
//    command has more to send and others are stuck behind it, its last record is renamed to end in
//    `-finished`. That holds up no other command. It's a placeholder, which keeps this one ahead of
//    them if it's killed or gets stuck again.
// 3. Removed. A finished withdrawal's record goes as soon as it isn't needed as a placeholder,
//    which is usually at once.
import io
import ./made_up { Plan, Positive }
import ./slots { ParticipantId }
import ./state { Ledger }

// The commands that have to be run again form a queue, and one command's records share a `place`.
pub data Record {
  place: Size,
  participant: ParticipantId,
  origin: Origin,
  is_finished: Bool = false,
}

pub fn Record.finished(self) -> Record { Record { ..self, is_finished: true } }

// Where a withdrawal came from, and how many events came before it. They may not all be saved.
pub type Origin =
  | withdraw
  | feed(arrivals: Size, plan: Plan?)  // An older version didn't record the plan.
  | log(arrivals: Size, withdrawals: Size)
  | next_in_log  // The sample couldn't be opened, so it follows whatever is saved.

// Whether the sample has the trials that come before the withdrawal.
pub fn Origin.is_due(self, ledger: Ledger) -> Bool {
  match self {
    :feed(arrivals, _) | :log(arrivals, _) => ledger.arrivals >= arrivals
    :withdraw | :next_in_log => true
  }
}

// Whether a new trial, or a new withdrawal with its `leaver`, may be one of those that came before.
pub fn Origin.has_room(self, ledger: Ledger, leaver: ParticipantId?) -> Bool {
  if leaver is not none and self is :log(_, withdrawals) { return ledger.withdrawals < withdrawals }
  not @is_due(ledger)
}

// Returns the folder's records, from the front of the queue to the back.
pub fn load(folder: io.Folder) -> List<Record> {
  folder.list_names().filter_map(name => parse(name)).sorted_by(record => record.sort_key())
}

// The record is durable when this returns, whether or not it was there already.
pub fn save(folder: io.Folder, record: Record) { _ = folder.open_to_write(record.file_name()) }

pub fn mark_finished(folder: io.Folder, record: Record) {
  folder.rename(record.file_name(), record.finished().file_name())
}

pub fn remove(folder: io.Folder, record: Record) { folder.remove(record.file_name()) }

// A command's records are in the order that it sends them: first those that it has finished, and
// then the rest, by how many events come before each.
data SortKey { place: Size, is_unfinished: Bool, arrivals: Size = 0, withdrawals: Size = 0 }

SortKey is Ordered

fn Record.sort_key(self) -> SortKey {
  key = SortKey { place: @place, is_unfinished: not @is_finished }
  match @origin {
    :withdraw | :next_in_log => key
    :feed(arrivals, _) => SortKey { ..key, arrivals }
    :log(arrivals, withdrawals) => SortKey { ..key, arrivals, withdrawals }
  }
}

fn Record.file_name(self) -> Text {
  origin = match @origin {
    :withdraw => ""
    :feed(arrivals, none) => "-after-{arrivals}"
    :feed(arrivals, some(plan)) =>
      "-after-{arrivals}-until-{plan.until}-active-{plan.active}-every-{plan.withdraw_every else 0}"
    :log(arrivals, withdrawals) => "-after-{arrivals}-and-{withdrawals}"
    :next_in_log => "-next"
  }

  "stuck-{@place}-participant-{@participant}{origin}{if @is_finished { "-finished" } else { "" }}"
}

fn parse(file_name: Str) -> Record? {
  words = file_name.trim_suffix("-finished").split('-').list()
  ["stuck", place, "participant", participant, ..] = words else return none
  record = Record {
    place: try parse_size(place),
    participant: try ParticipantId.of(try participant.to_int()),
    origin: try parse_origin(words[4..]),
    is_finished: file_name.ends_with("-finished"),
  }

  // A name that spells a number another way, such as 007, could never be removed.
  if record.file_name() == file_name { record } else { none }
}

fn parse_origin(words: [Str]) -> Origin? {
  match words {
    [] => :withdraw
    ["after", arrivals] => :feed(try parse_size(arrivals), none)
    ["after", arrivals, "until", until, "active", active, "every", interval] => :feed(
      try parse_size(arrivals),
      Plan {
        until: try parse_size(until),
        active: try Positive.of(try parse_size(active)),
        withdraw_every: Positive.of(try parse_size(interval)),
      },
    )
    ["after", arrivals, "and", withdrawals] =>
      :log(try parse_size(arrivals), try parse_size(withdrawals))
    ["next"] => :next_in_log
    else => none
  }
}

fn parse_size(word: Str) -> Size? { Size.of(try word.to_int()) }

test "a withdrawal is read back from its file's name" (record: Record) {
  expect parse(record.file_name()) == record
}

expect parse("sample.pages") is none
expect parse("notes-1-on-2") is none
expect parse("stuck-1-participant-007") is none
