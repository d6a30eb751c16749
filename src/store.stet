// The engine: it takes events, and keeps a fair sample of their trials in a folder.
//
// Every decision depends only on the seed and on the events before it, and a commit always holds
// whole steps. So where the commits fall, and whether the process was killed, makes no difference.
import io
import random
import ./files { Files }
import ./pairing { Capacity }
import ./slots { Trial, TrialNumber }
import ./state { Ledger }

pub type Event = trial(Trial)

// A batch is written once it has this many changed rows.
pub type BatchRows = Int where it >= 1
pub const default_batch_rows = 1 << 18

pub type Refusal =
  | no_sample
  | other_sample(capacity: Int, seed: Int)
  | out_of_order(expected: Int, found: Int)

// Other processes wait for the folder until this is dropped.
pub type Store { pub readonly ledger: Ledger, files: Files, lock: io.Lock }

// Makes an empty sample. If the same one is there already, it's left as it is.
pub fn create(folder: Path, capacity: Capacity, seed: Int) {
  io.make_folders(folder)
  _lock = io.lock("{folder}/")
  if state.load(folder) is some(saved) {
    if saved.ledger.counts.capacity != capacity or saved.ledger.seed != seed {
      fail Refusal.other_sample(saved.ledger.counts.capacity, saved.ledger.seed)
    }

    _ = files.open(folder, saved)
    return
  }

  files.create(folder, Ledger { seed, counts: pairing.Counts.new(capacity) })
}

pub fn open(folder: Path) -> Store {
  lock = io.lock("{folder}/") catch io.Error { reason: :missing, .. } { fail Refusal.no_sample }
  saved = state.load(folder) else fail Refusal.no_sample
  Store { ledger: saved.ledger, files: files.open(folder, saved), lock }
}

// Applies the events in order, and returns once they're all durable. Those that were applied before
// change nothing, so after a kill or a failure, send them again from any earlier point.
//
// This uses up the store, since a failure can leave what's in memory half changed.
pub fn Store.apply(take self, batch_rows: BatchRows, next_event: fn() -> Event?) -> Ledger {
  var store = take self
  before = copy store.ledger
  while next_event() is some(event) {
    if store.files.staged_rows() >= batch_rows { store.commit() }
    match take event {
      :trial(trial) => store.offer(trial)
    }
  }

  if store.ledger != before { store.commit() }
  store.ledger
}

fn Store.commit(edit self) { @files.commit(@ledger) }

fn Store.offer(edit self, take trial: Trial) {
  if trial.number <= @ledger.arrivals { return }
  if trial.number > @ledger.arrivals + 1 {
    fail Refusal.out_of_order(@ledger.arrivals + 1, trial.number)
  }

  @ledger.arrivals = trial.number
  @files.participants.edit_entry(trial.participant, (edit entry) => entry.trials += 1)
  @consider(trial)
}

// Each trial has a generator of its own, so there's no generator's state to save.
fn draw(seed: Int, number: TrialNumber, draws: Int) -> Int {
  var rng = random.stream(seed, number)
  rng.below(draws)
}

fn Store.consider(edit self, take trial: Trial) {
  match @ledger.counts.arrive(draw(@ledger.seed, trial.number, @ledger.counts.draws())) {
    :skip => {}
    :append(_) => _ = @files.slots.push(:trial(trial))
    :replace(slot) => @files.slots.set(slot, :trial(trial))
    :fill_hole => panic("nothing makes holes")
  }
}

// Visits the sample's trials in the order of their slots.
pub fn Store.each_trial<E>(self, visit: fn(Trial) fails E) {
  @files.slots.each_row(slot => match slot {
    :trial(trial) => visit(trial)
  })
}
