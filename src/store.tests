import random
import system { FakeDisk }

with Fs, Disk, FileInfo, FileControl = FakeDisk.new()

fn trial(number: Int, participant: Int) -> Event {
  :trial(Trial { number, participant, data: "trial {number} of {participant}." })
}

fn apply(folder: Path, events: [Event], batch_rows: Int = default_batch_rows) -> Ledger {
  var at = 0
  open(folder).apply(batch_rows, () => {
    event = try events.get(at)
    at += 1
    event
  })
}

fn sample(folder: Path) -> List<Trial> {
  var trials = List<Trial>()
  open(folder).each_trial(each => trials.push(each))
  trials
}

// Reservoir sampling in memory, as it's published. It shares only the generator with the engine.
fn model_sample(capacity: Int, seed: Int, events: [Event]) -> List<Trial> {
  var slots = List<Trial>()
  for seen, event in events {
    :trial(arrival) = event
    var rng = random.stream(seed, arrival.number)
    if slots.size < capacity {
      slots.push(arrival)
    } else {
      slot = rng.below(seen + 1)
      if slot < capacity { slots[slot] = arrival }
    }
  }

  slots
}

type Small = Int where 1 <= it <= 40

test "the sample is the model's, whatever the batch" (
  capacity: Small,
  batch_rows: Small,
  seed: Int,
  count: u8,
) {
  events = List.filled_by(count, at => trial(at + 1, at % 5))
  create("s", capacity, seed)
  expect apply("s", events, batch_rows).arrivals == count
  expect sample("s") == model_sample(capacity, seed, events)
}

test "a trial that's sent again isn't considered again" {
  events = List.filled_by(30, at => trial(at + 1, at % 5))
  create("s", 4, 1)
  _ = apply("s", events[..20])
  expect apply("s", events[10..] + events).counts.population() == 30
  expect sample("s") == model_sample(4, 1, events)
}

test "a trial that would leave one out is refused" {
  create("s", 4, 1)
  _ = apply("s", [trial(1, 1)])
  expect apply("s", [trial(3, 1)]) fails Refusal.out_of_order(2, 3)
  expect open("s").ledger.arrivals == 1
}

test "creating a sample again keeps it, and another size or seed is refused" {
  expect open("s") fails Refusal.no_sample
  create("s", 4, 1)
  _ = apply("s", [trial(1, 1)])
  create("s", 4, 1)
  expect create("s", 5, 1) fails Refusal.other_sample(4, 1)
  expect create("s", 4, 2) fails Refusal.other_sample(4, 1)
  expect sample("s").size == 1
}

test "the sample file has its full size from the start" {
  create("s", 33, 1)
  expect Fs.files["s/sample.pages"].size == 8192
  _ = apply("s", List.filled_by(200, at => trial(at + 1, 1)))
  expect Fs.files["s/sample.pages"].size == 8192
}
