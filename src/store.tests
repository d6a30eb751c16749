import io
import random
import system { FakeDisk }
import ./layout { TableFile, first_row_at }
import ./made_up

with Fs, Disk, FileInfo, FileControl = FakeDisk.new()

const feed = Purpose.feed(made_up.Plan { until: 1000, active: 1 })

fn trial(number: Int, participant: Int) -> Event {
  :trial(Trial { number, participant, data: "trial {number} of {participant}." })
}

fn apply(folder: Path, events: [Event], batch_rows: Int = default_batch_rows) -> Ledger {
  var at = 0
  outcome = open(find(folder), feed).apply(batch_rows, () => {
    event = try events.get(at)
    at += 1
    event
  })

  outcome.ledger
}

fn sample(folder: Path) -> List<Trial> {
  var trials = List<Trial>()
  open(find(folder), :export).each_trial(each => trials.push(each))
  trials
}

// Random pairing in memory, as it's published. It shares only the generator with the engine, and
// the choice of a hole: the latest withdrawal's first, and of those the oldest trial's.
fn model_sample(capacity: Int, seed: Int, events: [Event]) -> List<Trial> {
  var population = List<Trial>(), slots = List<Trial?>(), withdrawn = Set<Int>()
  var holes = List<Int>(), good_deletions = 0
  for event in events {
    match event {
      :withdrawal(participant) => {
        withdrawn.add(participant)
        for leaver in population.filter(each => each.participant == participant).reversed() {
          if slots.find(leaver) is some(slot) {
            slots[slot] = none
            holes.push(slot)
          } else {
            good_deletions += 1
          }
        }

        population.retain(each => each.participant != participant)
      }
      :trial(arrival) => if not withdrawn.has(arrival.participant) {
        population.push(arrival)
        var rng = chance.generator(seed, :sampling, arrival.number)
        if holes.size + good_deletions > 0 {
          if rng.below(holes.size + good_deletions) < holes.size {
            slots[holes.pop() else panic("there's a hole")] = arrival
          } else {
            good_deletions -= 1
          }
        } else if slots.size < capacity {
          slots.push(arrival)
        } else {
          slot = rng.below(population.size)
          if slot < capacity { slots[slot] = arrival }
        }
      }
    }
  }

  slots.filter_map(slot => slot)
}

// A history in which a few participants overlap. Some withdraw twice, or before their first trial.
fn history(seed: Int, length: Int) -> List<Event> {
  var rng = random.new(seed), events = List<Event>(), number = 0
  for at in 0..length {
    if rng.below(10) == 0 {
      events.push(:withdrawal(rng.below(at / 8 + 4)))
    } else {
      number += 1
      events.push(trial(number, at / 8 + rng.below(4)))
    }
  }

  events
}

// Reads the real files, which the proofs take on trust, and compares them with the events so far.
fn expect_sound_files(events: [Event]) {
  folder = find("s")
  var store = open(folder, :status), rows = List<slots.Slot>()
  store.files.slots.each_row(slot => rows.push(slot))
  counts = store.ledger.counts
  expect rows.count(slot => slot is :trial(_)) == counts.sampled
  expect rows.count(slot => slot is :hole(_)) == counts.holes

  var link = store.ledger.first_hole
  for _ in 0..counts.holes {
    :hole(next) = rows[link.row else panic("a hole isn't linked")] else panic("it isn't a hole")
    link = next
  }

  expect link.row is none

  var remaining = Map<Int, Int>(), withdrawn = Set<Int>()
  for event in events {
    match event {
      :trial(arrival) => if not withdrawn.has(arrival.participant) {
        remaining.increment(arrival.participant)
      }
      :withdrawal(participant) => {
        withdrawn.add(participant)
        remaining[participant] = 0
      }
    }
  }

  expect counts.population() == remaining.values().sum()
  expect store.files.participants.nodes.size == remaining.size

  var placed = Set<(Int, Int)>()
  for participant, trials in remaining {
    entry = store.files.participants.get(participant)
    expect (entry.trials, entry.has_withdrawn) == (trials, withdrawn.has(participant))

    link = entry.last_placement
    while link.row is some(row) {
      placement = store.files.placements.get(row)
      placed.add((participant, placement.slot))
      link = placement.previous
    }
  }

  for at, slot in rows {
    if slot is :trial(sampled) { expect placed.has((sampled.participant, at)) }
  }
}

type Small = Int where 1 <= it <= 40

test "the sample is the model's, whatever the batch" (
  capacity: Small,
  batch_rows: Small,
  seed: Int,
  length: u8,
) {
  events = history(~seed, length)
  create("s", capacity, seed)
  ledger = apply("s", events, batch_rows)
  expect ledger.arrivals == events.count(event => event is :trial(_))

  sampled = sample("s")
  expect sampled == model_sample(capacity, seed, events)
  expect sampled.size == ledger.counts.sampled <= capacity
  expect sampled.all(each => not events.has(:withdrawal(each.participant)))
  expect_sound_files(events)
}

test "a withdrawal is final, and later arrivals make up for it" {
  create("s", 3, 1)
  _ = apply("s", [trial(1, 7), trial(2, 8), trial(3, 7), :withdrawal(7), :withdrawal(9)])
  expect sample("s").map(each => each.number) == [2]

  ledger = apply("s", [trial(4, 7), trial(5, 9), trial(6, 8), :withdrawal(7), trial(7, 1)])
  expect sample("s").map(each => each.number) == [6, 2, 7]
  expect (ledger.arrivals, ledger.refused, ledger.withdrawals) == (7, 2, 2)
}

test "events that are sent again change nothing" {
  events = history(5, 60)
  create("once", 4, 1)
  create("s", 4, 1)
  _ = apply("s", events[..40])
  expect apply("s", events[10..] + events) == apply("once", events)
  expect sample("s") == model_sample(4, 1, events)
}

test "a trial that would leave one out is refused" {
  create("s", 4, 1)
  _ = apply("s", [trial(1, 1)])
  expect apply("s", [trial(3, 1)]) fails Refusal.out_of_order(2, 3)
  folder = find("s")
  expect open(folder, :status).ledger.arrivals == 1
}

test "the first arrival decides a folder's kind for good, even if it's refused" {
  ingest = Purpose.ingest(backlog.Round {})
  (first, other, kind) = each((feed, ingest, Kind.made_up), (ingest, feed, Kind.real))
  create("s", 4, 1)
  folder = find("s")
  for (purpose, event) in [
    (other, Event.withdrawal(7)),
    (first, trial(1, 7)),
    (Purpose.withdraw(8), Event.withdrawal(8)),
  ] {
    var unsent: Event? = event
    _ = open(folder, purpose).apply(1, () => unsent.take())
  }

  create("s", 4, 1)
  expect open(folder, other) fails Refusal.other_kind(kind)
  expect open(folder, first).ledger.refused == 1
}

test "creating a sample again keeps it, and another size or seed is refused" {
  expect sample("s") fails Refusal.no_sample
  create("s", 4, 1)
  _ = apply("s", [trial(1, 1)])
  create("s", 4, 1)
  expect create("s", 5, 1) fails Refusal.other_sample(4, 1)
  expect create("s", 4, 2) fails Refusal.other_sample(4, 1)
  expect sample("s").size == 1
}

test "creating a sample overwrites nothing but zeros" (ending: List<u8>) {
  path = each("s/sample.pages", "s/participants.pages", "s/placements.pages", "s/state")
  contents = List.filled(each(0, 4096, 100_000), u8(0)) + ending
  Fs.write_file(path, contents)

  if path != "s/state" and ending.all(byte => byte == 0) {
    create("s", 4, 1)
    expect sample("s") == []
  } else {
    before = copy Fs.files
    expect create("s", 4, 1) fails
    expect Fs.files == before
  }
}

test "a feed keeps to its own sample when another takes the folder's name" {
  create("s", 4, 1)
  var taken = 0
  folder = find("s")
  _ = open(folder, feed).apply(3, () => {
    if taken == 5 {
      io.rename("s", "old")
      create("s", 2, 9)
      _ = apply("s", [trial(1, 7)])
    }

    if taken == 10 { return none }
    taken += 1
    trial(taken, 1)
  })

  expect sample("old") == model_sample(4, 1, List.filled_by(10, at => trial(at + 1, 1)))
  expect sample("s") == model_sample(2, 9, [trial(1, 7)])
}

test "the sample file has its full size from the start" {
  create("s", 33, 1)
  expect Fs.files["s/sample.pages"].size == 3 * 4096
  _ = apply("s", List.filled_by(200, at => trial(at + 1, 1)))
  expect Fs.files["s/sample.pages"].size == 3 * 4096
}

fn is_on_disk(text: Str) -> Bool { Fs.files.any((_, contents) => contents.contains(text)) }

test "a withdrawal of several batches is all or nothing, wherever the power fails" {
  events = List.filled_by(12, at => trial(at + 1, min(at % 3, 1)))
  create("s", 8, 1)
  _ = apply("s", events)
  before = model_sample(8, 1, events)
  after = before.filter(each => each.participant != 1)
  expect before.size - after.size >= 4

  changes = each(0..=80)
  Disk.power_loss_after = changes
  is_done = {
    _ = apply("s", [:withdrawal(1)], batch_rows: 3)
    true
  } catch io.Error(_) {
    false
  }

  expect is_done or changes < 80  // So every change has had its turn.
  Disk.restart(each(0..3))

  found = sample("s")
  expect found == after or (found == before and not is_done)
  expect_sound_files(if found == after { events + [Event.withdrawal(1)] } else { events })

  // The arrivals that make up for it are the same too, and no file has a withdrawn trial.
  later = [Event.withdrawal(1)] + List.filled_by(9, at => trial(at + 13, 2))
  _ = apply("s", later)
  expect sample("s") == model_sample(8, 1, events + later)
  expect is_on_disk(" of 0.") and not is_on_disk(" of 1.")
}

test "a withdrawal leaves nothing of its trials in any file" {
  create("s", 8, 1)
  _ = apply("s", [trial(1, 1), trial(2, 2)])
  expect is_on_disk(" of 1.")
  _ = apply("s", [trial(3, 1), :withdrawal(1)])
  expect is_on_disk(" of 2.") and not is_on_disk(" of 1.")
}

test "a file from before a withdrawal is refused, wherever a later commit was cut short" {
  path = each("s/sample.pages", "s/participants.pages", "s/placements.pages")
  create("s", 8, 1)
  _ = apply("s", [trial(1, 1), trial(2, 2)])
  backup = copy Fs.files[path]
  _ = apply("s", [:withdrawal(1)])

  changes = each(0..=30)
  Disk.power_loss_after = changes
  _ = apply("s", [trial(3, 3)]) catch io.Error(_) { expect changes < 30 }
  Disk.restart(0)

  Fs.write_file(path, backup)
  expect sample("s") fails pages.Damaged { .. }
}

test "a file from a copy that went its own way can't bring withdrawn trials back" {
  create("s", 8, 1)
  _ = apply("s", [trial(1, 1)])
  backup = copy Fs.files
  _ = apply("s", [trial(2, 1)])
  later_backup = copy Fs.files["s/sample.pages"]

  for path, contents in backup { Fs.write_file(path, contents) }
  _ = apply("s", [:withdrawal(1)])
  Fs.write_file("s/sample.pages", later_backup)
  expect sample("s") fails pages.Damaged { .. }
}

// Leaves the state as it is if a command is killed just before it clears the journal.
fn reopen_last_commit() {
  folder = io.Folder.open_to_edit("s")
  saved = state.load(folder) else panic("it was created")
  state.save(folder, state.State { ..saved, is_pending: true })
}

test "an old file with a damaged stamp doesn't pass for one that was cut short" {
  create("s", 8, 1)
  _ = apply("s", [trial(1, 1)])
  var backup = copy Fs.files["s/sample.pages"]
  _ = apply("s", [:withdrawal(1)])
  _ = apply("s", [:withdrawal(2)])
  reopen_last_commit()

  backup[0] ^= 1
  Fs.write_file("s/sample.pages", backup)
  expect sample("s") fails pages.Damaged { .. }
}

test "a file that's put back during a command isn't stamped as new" {
  create("s", 8, 1)
  _ = apply("s", [trial(1, 1), trial(2, 1)])
  backup = copy Fs.files["s/sample.pages"]
  _ = apply("s", [:withdrawal(1)])

  var event: Event? = :withdrawal(2)
  folder = find("s")
  expect open(folder, feed).apply(7, () => {
    io.open_to_write("s/sample.pages").write_at(0, backup)
    event.take()
  }) fails pages.Damaged { .. }

  expect sample("s") fails pages.Damaged { .. }
}

test "a feed whose withdrawal meets damage stops exports, and goes on to the same sample" {
  file = each(TableFile.all)
  (seed, batch_rows, row) = (each(1..=3), each(9, default_batch_rows), each(0..12))
  events = history(seed, 70)
  create("s", 12, seed)
  _ = apply("s", events[..30])

  (path, at) = ("s/{file.file_name}", file.row_at(row))
  var contents = copy Fs.files[path]
  contents[at] = ~contents[at]
  Fs.write_file(path, contents)
  damaged = copy contents[at..at + file.row_bytes]

  var taken = 30
  _ = open(find("s"), feed).apply(batch_rows, () => {
    event = try events.get(taken)
    taken += 1
    event
  }) catch e {
    if events[taken - 1] is :withdrawal(_) {
      expect e is FailedWithdrawal(withdrawal) and 30 + withdrawal.events_before == taken - 1
      expect sample("s") fails backlog.Stuck { .. }
    } else {
      expect e is pages.Damaged(_)
    }
  }

  // A row may have been replaced without being read, and then there's nothing to put right.
  contents = copy Fs.files[path]
  if contents[at..at + file.row_bytes] == damaged[..] { contents[at] = ~contents[at] }
  Fs.write_file(path, contents)

  _ = apply("s", events[30..], batch_rows)
  expect sample("s") == model_sample(12, seed, events)
  expect_sound_files(events)
}

test "an export names a withdrawal that was cut short, if it meets damage in finishing it" {
  create("s", 8, 1)
  _ = apply("s", List.filled_by(8, at => trial(at + 1, 7)))
  Disk.power_loss_after = 30
  expect apply("s", [:withdrawal(7)], batch_rows: 2) fails io.Error { .. }
  Disk.restart(0)

  var contents = copy Fs.files["s/placements.pages"]
  contents[first_row_at] ^= 1
  Fs.write_file("s/placements.pages", contents)
  problem = "row 0 doesn't match its checksum, so participant 7's withdrawal is stuck"
  expect sample("s") fails pages.Damaged { file: "s/placements.pages", problem }
}

test "a withdrawal stages no more than a batch at a time" {
  create("s", 60, 1)
  _ = apply("s", List.filled_by(60, at => trial(at + 1, 1)))
  since = Disk.write_at.calls.size
  _ = apply("s", [:withdrawal(1)], batch_rows: 5)

  // Each slot takes 128 bytes of the state file, which is all that isn't written in pages.
  sizes = Disk.write_at.calls[since..].map(call => call.args.data.size)
  expect sizes.any(size => 4 * 128 < size < 8 * 128)
  expect sizes.all(size => size % 4096 == 0 or size < 8 * 128)
}

// Each of these fills a batch in its own way. Refused trials change no row, but do remember one.
type Load = sampled_trials | new_participants | refused_trials | withdrawals

test "whatever the events, a batch of them is saved before more are taken" {
  (load, batch_rows) = (each(Load.all), each(1, 7))
  create("s", if load is :sampled_trials { 50 } else { 1 }, 1)
  if load is :refused_trials { _ = apply("s", List.filled_by(50, at => :withdrawal(at))) }

  before = saved_events()
  var taken = 0
  folder = find("s")
  _ = open(folder, feed).apply(batch_rows, () => {
    expect before + taken - saved_events() <= batch_rows
    if taken == 50 { return none }

    taken += 1
    match load {
      :sampled_trials => trial(taken, 1)
      :new_participants | :refused_trials => trial(taken, taken - 1)
      :withdrawals => :withdrawal(taken)
    }
  })

  expect saved_events() == before + 50
}

fn saved_events() -> Int {
  saved = state.load(io.Folder.open_to_read("s")) else panic("it was created")
  saved.ledger.arrivals + saved.ledger.withdrawals
}

test "a feed that's partly saved goes on to the same sample, wherever the power fails" {
  events = List.filled_by(8, at => trial(at + 1, at % 3))
    + [Event.withdrawal(1)]
    + List.filled_by(8, at => trial(at + 9, at % 4))
  create("s", 6, 1)

  changes = each(0..=100)
  Disk.power_loss_after = changes
  var taken = 0
  _ = open(find("s"), feed).apply(7, () => {
    event = try events.get(taken)
    taken += 1
    event
  }) catch io.Error(_) {
    expect changes < 100  // So every change has had its turn.
  }

  // At most a batch is lost, and the event that was waiting for it.
  Disk.restart(each(0..3))
  saved = saved_events()
  expect taken - 8 <= saved <= taken
  expect sample("s") == model_sample(6, 1, events[..saved])
  expect_sound_files(events[..saved])

  ledger = apply("s", events[saved..])
  expect (ledger.arrivals, ledger.refused, ledger.counts.population()) == (16, 2, 11)
  expect sample("s") == model_sample(6, 1, events)
}

test "a commit that adds a page to each file is whole or not at all, wherever the power fails" {
  // A page has 32 slots, 64 participants or 204 placements.
  earlier = List.filled_by(190, at => trial(at + 1, at % 60))
  later = List.filled_by(30, at => trial(at + 191, 50 + at)) + [Event.withdrawal(55)]
  create("s", 230, 1)
  _ = apply("s", earlier)

  changes = each(0..=30)
  Disk.power_loss_after = changes
  is_done = {
    _ = apply("s", later)
    true
  } catch io.Error(_) {
    false
  }

  expect is_done or changes < 30  // So every change has had its turn.
  Disk.restart(each(0..3))

  events = if is_done or saved_events() > 190 { earlier + later } else { earlier }
  expect sample("s") == model_sample(230, 1, events)
  expect_sound_files(events)
}

// pairing.tests shows that fair draws give a fair sample, and this that the real draws are fair. It
// runs the model, which is far quicker than a fake disk and is shown above to give the same sample.
test "over many seeds, each pair of remaining trials is sampled equally often" {
  events = List.filled_by(6, at => trial(at + 1, at % 3))
    + [Event.withdrawal(1)]
    + List.filled_by(3, at => trial(at + 7, 0))

  var times = Map<List<Int>, Int>()
  for seed in 0..4200 {
    times.increment(model_sample(2, seed, events).map(each => Int(each.number)).sorted())
  }

  // Seven trials make 21 pairs. A fair sample's chi-square is over 45.3 once in a thousand times.
  expect times.size == 21
  expect times.values().sum(count => (count - 200) * (count - 200)) < 45 * 200
}
