import random
import system { FakeDisk }

with Fs, Disk, FileInfo, FileControl = FakeDisk.new()

fn trial(number: Int, participant: Int) -> Event {
  :trial(Trial { number, participant, data: "trial {number} of {participant}." })
}

fn apply(folder: Path, events: [Event], batch_rows: Int = default_batch_rows) -> Ledger {
  var at = 0
  open(folder).apply(batch_rows, () => {
    event = try events.get(at)
    at += 1
    event
  })
}

fn sample(folder: Path) -> List<Trial> {
  var trials = List<Trial>()
  open(folder).each_trial(each => trials.push(each))
  trials
}

// Random pairing in memory, as it's published. It shares only the generator with the engine, and
// the choice of a hole: the latest withdrawal's first, and of those the oldest trial's.
fn model_sample(capacity: Int, seed: Int, events: [Event]) -> List<Trial> {
  var population = List<Trial>(), slots = List<Trial?>(), withdrawn = Set<Int>()
  var holes = List<Int>(), good_deletions = 0
  for event in events {
    match event {
      :withdrawal(participant) => {
        withdrawn.add(participant)
        for leaver in population.filter(each => each.participant == participant).reversed() {
          if slots.find(leaver) is some(slot) {
            slots[slot] = none
            holes.push(slot)
          } else {
            good_deletions += 1
          }
        }

        population.retain(each => each.participant != participant)
      }
      :trial(arrival) => if not withdrawn.has(arrival.participant) {
        population.push(arrival)
        var rng = random.stream(seed, arrival.number)
        if holes.size + good_deletions > 0 {
          if rng.below(holes.size + good_deletions) < holes.size {
            slots[holes.pop() else panic("there's a hole")] = arrival
          } else {
            good_deletions -= 1
          }
        } else if slots.size < capacity {
          slots.push(arrival)
        } else {
          slot = rng.below(population.size)
          if slot < capacity { slots[slot] = arrival }
        }
      }
    }
  }

  slots.filter_map(slot => slot)
}

// A history in which a few participants overlap. Some withdraw twice, or before their first trial.
fn history(seed: Int, length: Int) -> List<Event> {
  var rng = random.new(seed), events = List<Event>(), number = 0
  for at in 0..length {
    if rng.below(10) == 0 {
      events.push(:withdrawal(rng.below(at / 8 + 4)))
    } else {
      number += 1
      events.push(trial(number, at / 8 + rng.below(4)))
    }
  }

  events
}

type Small = Int where 1 <= it <= 40

test "the sample is the model's, whatever the batch" (
  capacity: Small,
  batch_rows: Small,
  seed: Int,
  length: u8,
) {
  events = history(~seed, length)
  create("s", capacity, seed)
  ledger = apply("s", events, batch_rows)
  expect ledger.arrivals == events.count(event => event is :trial(_))

  sampled = sample("s")
  expect sampled == model_sample(capacity, seed, events)
  expect sampled.size == ledger.counts.sampled <= capacity
  expect sampled.all(each => not events.has(:withdrawal(each.participant)))
}

test "a withdrawal is final, and later arrivals make up for it" {
  create("s", 3, 1)
  _ = apply("s", [trial(1, 7), trial(2, 8), trial(3, 7), :withdrawal(7), :withdrawal(9)])
  expect sample("s").map(each => each.number) == [2]

  ledger = apply("s", [trial(4, 7), trial(5, 9), trial(6, 8), :withdrawal(7), trial(7, 1)])
  expect sample("s").map(each => each.number) == [6, 2, 7]
  expect (ledger.arrivals, ledger.refused, ledger.withdrawals) == (7, 2, 2)
}

test "events that are sent again change nothing" {
  events = history(5, 60)
  create("once", 4, 1)
  create("s", 4, 1)
  _ = apply("s", events[..40])
  expect apply("s", events[10..] + events) == apply("once", events)
  expect sample("s") == model_sample(4, 1, events)
}

test "a trial that would leave one out is refused" {
  create("s", 4, 1)
  _ = apply("s", [trial(1, 1)])
  expect apply("s", [trial(3, 1)]) fails Refusal.out_of_order(2, 3)
  expect open("s").ledger.arrivals == 1
}

test "creating a sample again keeps it, and another size or seed is refused" {
  expect open("s") fails Refusal.no_sample
  create("s", 4, 1)
  _ = apply("s", [trial(1, 1)])
  create("s", 4, 1)
  expect create("s", 5, 1) fails Refusal.other_sample(4, 1)
  expect create("s", 4, 2) fails Refusal.other_sample(4, 1)
  expect sample("s").size == 1
}

test "the sample file has its full size from the start" {
  create("s", 33, 1)
  expect Fs.files["s/sample.pages"].size == 8192
  _ = apply("s", List.filled_by(200, at => trial(at + 1, 1)))
  expect Fs.files["s/sample.pages"].size == 8192
}
