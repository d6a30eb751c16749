// The engine: it takes events, and keeps a fair sample of their trials in a folder.
//
// Every decision depends only on the seed and on the events before it, and a commit always holds
// whole steps. So where the commits fall, and whether the process was killed, makes no difference.
part store/damage, store/reading

import io
import ./backlog { Backlog, Purpose }
import ./chance
import ./files { Files }
import ./leavers
import ./pages { Damaged, Link }
import ./pairing { Capacity }
import ./participants { Entry, entry_in }
import ./placements { Placement }
import ./selection { Selection }
import ./slots { ParticipantId, Trial, TrialNumber }
import ./soundness { Contents, counts_agree }
import ./state { Kind, Ledger }
import ./stuck_records

pub type Event = trial(Trial) | withdrawal(ParticipantId)

// A batch is written once it has this many changed rows.
pub type BatchRows = Int where it >= 1
pub const default_batch_rows = 1 << 18

// A batch is only measured between steps, so it can run over. These limit how far, for the proofs.
// They allow for any call on the participants to find that the participant is new.
const rows_per_get = 2                 // a new participant's row, and the one that links to it
const rows_per_set = rows_per_get + 1  // those, and the row that's changed

// The longest step is a withdrawal's first. These are running totals of what it stages:
// - `withdraw` gets the participant's entry and sets it as withdrawn. This has a row to spare.
// - `finish_withdrawal` gets the entry again.
// - It makes a hole of one slot and sets the entry, and then the batch is measured.
const rows_once_marked = rows_per_get + rows_per_set + 1
const rows_before_erasing = rows_once_marked + rows_per_get
const max_step_rows = rows_before_erasing + 1 + rows_per_set

expect max_step_rows == 12  // README.md promises this limit.

pub type Refusal =
  | no_sample
  | other_sample(capacity: Int, seed: Int)
  | other_kind(found: Kind)
  | out_of_order(expected: Int, found: Int)

// What a command has saved. A log needs the `placeholder` for its next `backlog.Round`.
pub data Outcome { ledger: Ledger, placeholder: stuck_records.Record? }

// A withdrawal met damage. The events that were applied before it may not have been saved.
pub data FailedWithdrawal { damage: Damaged, events_before: Size }

// Other processes wait for the folder until this is dropped.
pub type Store {
  pub readonly ledger: Ledger,
  files: Files,
  folder: read io.Folder,
  backlog: Backlog,
  lock: io.Lock,
}
  // A withdrawal is final.
  claim every method {
    if succeeds and @files.are_faithful() and (old self).files.participants.is_sound() {
      every id: ParticipantId {
        if (old self).entry(id).has_withdrawn { @entry(id).has_withdrawn }
      }
    }
  }

spec fn Store.entry(self, id: ParticipantId) -> Entry {
  entry_in(@files.participants.nodes.rows, id)
}

pub spec fn Store.is_sound(self) -> Bool { @files.agree_with(@ledger) }

// It's sound, and between events.
pub spec fn Store.is_idle(self) -> Bool { @is_sound() and @ledger.leaving is none }

// It's idle, and no withdrawal is stuck on damage.
pub spec fn Store.may_export(self) -> Bool { @is_idle() and @backlog.records.is_empty() }

// The two differ at most in which of their rows have been written.
spec fn Store.is_like(self, other: Store) -> Bool {
  @ledger == other.ledger
    and identical(@files.contents(), other.files.contents())
    and @files.are_faithful() == other.files.are_faithful()
}

// Makes an empty sample. If the same one is there already, it's left as it is.
pub fn create(path: Path, capacity: Capacity, seed: Int) {
  folder = io.Folder.open_or_create(path)
  _lock = folder.lock()
  if files.load_state(folder) is some(saved) {
    if saved.ledger.counts.capacity != capacity or saved.ledger.seed != seed {
      fail Refusal.other_sample(saved.ledger.counts.capacity, saved.ledger.seed)
    }

    _ = files.open(folder, saved)
    return
  }

  files.create(folder, Ledger { seed, counts: pairing.Counts.new(capacity) })
}

// A command holds its folder open, since the path could lead to another sample by the next commit.
pub fn find(path: Path) -> io.Folder {
  io.Folder.open_to_edit(path) catch io.Error { reason: :missing, .. } { fail Refusal.no_sample }
}

// Waits for the folder, and finishes any commit or withdrawal that was cut short.
// `held` is only for proofs, as in `files.open`.
pub fn open(
  folder: io.Folder,
  purpose: Purpose,
  held: ProofOnly<Contents> = soundness.empty(),
) -> Store {
  claim if succeeds { result.is_idle() and result.files.rows_held() == 0 }
  claim if succeeds and purpose is :export { result.may_export() }
  claim before Files.commit(batch, _) { batch.rows_held() <= default_batch_rows + max_step_rows }

  // A feed or an ingest has its own kind, and a folder that has had an arrival keeps the saved one.
  claim if succeeds and purpose is :feed(_) { result.ledger.kind is :made_up }
  claim if succeeds and purpose is :ingest(_) { result.ledger.kind is :real }
  claim if succeeds {
    any files.load_state(_) returned some(saved) {
      saved.ledger.arrivals == 0 or result.ledger.kind == saved.ledger.kind
    }
  }

  lock = folder.lock()
  var queue = backlog.open(folder, purpose)
  (ledger, opened) = admit_and_load(folder, purpose, edit queue, held)
  var store = Store { ledger, files: opened, folder, backlog: queue, lock }
  if ledger.leaving is some(leaver) { store.resume_withdrawal(leaver) }
  store
}

// Returns the kind that a command goes on with. It can only differ before the first arrival.
fn kind_for(purpose: Purpose, saved: Ledger) -> Kind {
  kind = purpose.kind() else saved.kind
  if kind != saved.kind and saved.arrivals > 0 { fail Refusal.other_kind(saved.kind) }
  kind
}

// Applies the events in order, and returns once they're all durable. Those that were applied before
// change nothing, so after a kill or a failure, send them again from any earlier point.
//
// This uses up the store, since a failure can leave what's in memory half changed.
pub fn Store.apply(take self, batch_rows: BatchRows, next_event: fn() -> Event?) -> Outcome {
  proved require @is_idle() and @files.rows_held() == 0

  // What's reported is what was there already, or else what a commit has saved.
  claim if succeeds {
    result.ledger == (old self).ledger
      or any Files.commit(_, saved) returned _ { saved == result.ledger }
  }

  claim if succeeds { Files.commit never failed }

  // No event changes the folder's kind.
  claim before Files.commit(_, saved) { saved.kind == (old self).ledger.kind }

  // Every event that's taken is acted on.
  claim after take_event(_) returned some(:trial(trial)) {
    fails or Store.offer(_, trial) returned _
  }

  claim after take_event(_) returned some(:withdrawal(participant)) {
    fails or Store.withdraw(_, participant, _) returned _
  }

  // A withdrawal that meets damage is recorded as stuck.
  claim after Store.withdraw(_, participant, _) failed Damaged(_) {
    any Backlog.record(_, _, _, event) returned _ { event is some((id, _)) and id == participant }
  }

  // No event is applied on top of a full batch, and no commit is much more than one.
  claim before Store.offer(store, _) { store.files.rows_held() < batch_rows }
  claim before Store.withdraw(store, _, _) { store.files.rows_held() < batch_rows }
  claim before Files.commit(batch, _) { batch.rows_held() <= batch_rows + max_step_rows }

  var store = take self, applied: Size = 0
  before = copy store.ledger
  while take_event(next_event) is some(event) {
    invariant store.is_idle() and store.ledger.kind == before.kind

    store.commit_if_full(batch_rows)
    match take event {
      :trial(trial) => store.offer(trial)
      :withdrawal(participant) => store.apply_withdrawal(participant, batch_rows, applied)
    }

    applied += 1
  }

  if store.ledger != before { store.commit_last_batch() }
  store.close()
}

// A claim can only name the calls of a function that's declared.
fn take_event(next_event: fn() -> Event?) -> Event? { next_event() }

fn Store.commit(edit self) {
  proved require @is_sound()
  claim if succeeds { @is_sound() and @files.rows_held() == 0 }
  claim @is_like(old self)

  claim if succeeds {
    any Files.commit(_, saved) returned _ { saved == @ledger }
  }

  @files.commit(@ledger, @folder)
}

fn Store.commit_if_full(edit self, batch_rows: BatchRows) {
  proved require @is_sound()
  claim if succeeds { @is_sound() and @files.rows_held() < batch_rows }
  claim @is_like(old self)
  claim if succeeds { Files.commit never failed }

  if @files.rows_in_memory() >= batch_rows { @commit() }
}

fn Store.offer(edit self, take trial: Trial) {
  proved require @is_idle()
  claim if succeeds { @is_idle() }

  // Only the next trial is considered. A repeat changes nothing, and one that's early is refused.
  claim if (old trial).number != old @ledger.arrivals + 1 { identical(self, old self) }
  claim if (old trial).number <= old @ledger.arrivals { succeeds }
  claim if (old trial).number > old @ledger.arrivals + 1 { fails }

  // The next trial is counted exactly once, either in the population or as refused.
  claim if succeeds and (old trial).number == old @ledger.arrivals + 1 {
    @ledger.arrivals == old @ledger.arrivals + 1
      and @ledger.counts.population() + @ledger.refused
        == (old self).ledger.counts.population() + old @ledger.refused + 1
  }

  // It's refused just if its participant has withdrawn, and otherwise it's counted as theirs.
  claim if succeeds and @files.are_faithful() and (old trial).number == old @ledger.arrivals + 1 {
    spec theirs = (old trial).participant
    if (old self).entry(theirs).has_withdrawn {
      @ledger.refused == old @ledger.refused + 1 and @files.slots.rows == old @files.slots.rows
    } else {
      @ledger.refused == old @ledger.refused
        and @entry(theirs).trials == (old self).entry(theirs).trials + 1
        and not @entry(theirs).has_withdrawn
    }
  }

  claim if succeeds and @files.are_faithful() {
    every id: ParticipantId {
      id == (old trial).participant or @entry(id) == (old self).entry(id)
    }
  }

  claim @files.rows_held() <= (old self).files.rows_held() + max_step_rows

  if trial.number <= @ledger.arrivals { return }
  if trial.number > @ledger.arrivals + 1 {
    fail Refusal.out_of_order(@ledger.arrivals + 1, trial.number)
  }

  @backlog.check_change(@ledger, leaver: none)
  @ledger.arrivals = trial.number
  participant = trial.participant
  var entry = @files.participants.get(participant)
  if entry.has_withdrawn {
    @ledger.refused += 1
    return
  }

  entry.trials += 1
  if @consider(trial) is some(slot) {
    placement = Placement { slot, previous: entry.last_placement }
    proof soundness.chains_are_kept(@files.placements.rows, placement)
    entry.last_placement = Link { row: @files.placements.push(placement) }
  }

  @files.participants.set(participant, entry)

  spec now = @files.contents()

  // `is_sound` is quicker to prove a part at a time. The new trial's number is the highest.
  prove if @files.are_faithful() { soundness.has_no_repeat(now.slots, @ledger.arrivals) }

  // The new trial's participant hasn't withdrawn.
  prove if @files.are_faithful() { soundness.has_none_withdrawn(now, none) }

  // Its placement heads their chain.
  prove if @files.are_faithful() { soundness.is_indexed(now) }
}

fn draw(seed: Int, purpose: chance.Purpose, number: TrialNumber, draws: Int) -> Int {
  var rng = chance.generator(seed, purpose, number)
  rng.below(draws)
}

// Returns the slot that the trial was put in, if it was sampled.
fn Store.consider(edit self, take trial: Trial) -> Size? {
  proved require if @files.are_faithful() { counts_agree(@ledger.counts, @files.slots.rows) }
  claim identical(@files.participants, old @files.participants)
  claim identical(@files.placements, old @files.placements)
  claim @ledger == Ledger { ..old @ledger, counts: @ledger.counts, first_hole: @ledger.first_hole }
  claim if succeeds and @files.are_faithful() {
    (old self).files.are_faithful() and counts_agree(@ledger.counts, @files.slots.rows)
  }

  // The trial goes in that slot, and no other slot changes.
  claim if succeeds and @files.are_faithful() {
    (if result is some(slot) { @files.slots.rows.get(slot) == :trial(old trial) })
      and every at, slot in @files.slots.rows {
        result == at or (old @files.slots.rows).get(at) == slot
      }
  }

  drawn = draw(@ledger.seed, :sampling, trial.number, @ledger.counts.draws())
  slot = match @ledger.counts.arrive(drawn) {
    :skip => return none
    :append(_) => return @files.slots.push(:trial(trial))
    :replace(evicted) => evicted
    :fill_hole => @pop_hole()
  }

  @files.slots.set(slot, :trial(trial))
  slot
}

fn Store.pop_hole(edit self) -> Size {
  slot = @ledger.first_hole.row else fail @files.miscounted_slots()
  :hole(next) = @files.slots.get(slot) else fail @files.slots.damaged(slot, "should be a hole")
  @ledger.first_hole = next
  slot
}

// Overwrites a sampled trial, so that nothing of it is left.
fn Store.push_hole(edit self, slot: Size) {
  @files.slots.set(slot, :hole(@ledger.first_hole))
  @ledger.first_hole = Link { row: slot }
  @ledger.counts.remove_sampled()
}

// Everyone else has the trials and the entry that they had, and no trial has arrived.
spec fn Store.spares_others(self, before: Store, leaver: ParticipantId) -> Bool {
  @ledger.arrivals == before.ledger.arrivals
    and @files.slots.size == before.files.slots.size
    and (every id: ParticipantId { id == leaver or @entry(id) == before.entry(id) })
    and every at, slot in before.files.slots.rows {
      if slot is :trial(trial) and trial.participant != leaver { @files.slots.rows.get(at) == slot }
    }
}

fn Store.withdraw(edit self, participant: ParticipantId, batch_rows: BatchRows) {
  proved require @is_idle() and @files.rows_held() < batch_rows
  claim if succeeds {
    @is_idle() and @files.rows_held() <= batch_rows + max_step_rows
  }

  claim before Files.commit(batch, _) { batch.rows_held() <= batch_rows + max_step_rows }
  claim before Files.commit(_, saved) { saved.kind == (old self).ledger.kind }
  claim if succeeds { Files.commit never failed }

  // No trial of theirs is left in any slot, and nobody else loses one.
  claim if succeeds and @files.are_faithful() {
    @entry(participant).has_withdrawn
      and @spares_others(old self, participant)
      and every slot in @files.slots.rows {
        if slot is :trial(trial) { trial.participant != participant }
      }
  }

  // The population loses just the trials that were counted as theirs.
  claim if succeeds and @files.are_faithful() {
    spec theirs = (old self).entry(participant)
    @ledger.counts.population()
      == (old self).ledger.counts.population()
        - if theirs.has_withdrawn { 0 } else { theirs.trials }
  }

  entry = @files.participants.get(participant)
  if entry.has_withdrawn { return }

  @backlog.check_change(@ledger, participant)
  @files.participants.set(participant, Entry { ..entry, has_withdrawn: true })
  @ledger.withdrawals += 1
  @ledger.leaving = participant
  @finish_withdrawal(batch_rows)
}

// Takes out the leaving participant's sampled trials one by one, and then all of their others.
fn Store.finish_withdrawal(edit self, batch_rows: BatchRows) {
  proved require @is_sound()
  proved require @files.rows_held() <= batch_rows + rows_once_marked
  claim if succeeds {
    @is_idle() and @files.rows_held() <= batch_rows + max_step_rows
  }

  claim before Files.commit(batch, _) { batch.rows_held() <= batch_rows + max_step_rows }
  claim before Files.commit(_, saved) { saved.kind == (old self).ledger.kind }
  claim if succeeds { Files.commit never failed }
  claim if succeeds and @files.are_faithful() { (old self).files.are_faithful() }
  claim if succeeds and @files.are_faithful() and old @ledger.leaving is some(leaver) {
    @spares_others(old self, leaver)
      and @entry(leaver).has_withdrawn == (old self).entry(leaver).has_withdrawn
      and @ledger.counts.population()
        == (old self).ledger.counts.population() - (old self).entry(leaver).trials
  }

  participant = @ledger.leaving else return
  var entry = @files.participants.get(participant)
  while entry.last_placement.row is some(row) {
    invariant @is_sound() and @ledger.leaving == participant
    invariant if @files.are_faithful() { entry == @entry(participant) }
    invariant if @files.are_faithful() {
      (old self).files.are_faithful()
        and @spares_others(old self, participant)
        and entry.has_withdrawn == (old self).entry(participant).has_withdrawn
        and @ledger.counts.population() - entry.trials
          == (old self).ledger.counts.population() - (old self).entry(participant).trials
    }

    invariant @files.rows_held() <= batch_rows + rows_before_erasing and not Files.commit failed _

    placement = @files.placements.get(row)
    if @files.slots.get(placement.slot) is :trial(trial) and trial.participant == participant {
      if @ledger.counts.sampled == 0 { fail @files.miscounted_slots() }
      @push_hole(placement.slot)
      entry.trials -= 1
    }

    entry.last_placement = placement.previous
    @files.participants.set(participant, entry)
    @commit_if_full(batch_rows)
  }

  if entry.trials > @ledger.counts.unsampled { fail @files.miscounted_slots() }
  @ledger.counts.remove_unsampled(entry.trials)
  @files.participants.set(participant, Entry { ..entry, trials: 0 })
  @ledger.leaving = none
}
