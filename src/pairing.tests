// Fairness is checked exactly here, by following every draw of every short history.

// One way that a history can turn out. Trials are numbered from 0, and a hole is none.
data Outcome { counts: Counts, slots: List<Int?>, chance: F64 }

fn after_arrival(outcomes: [Outcome], trial: Int) -> List<Outcome> {
  var next = List<Outcome>()
  for outcome in outcomes {
    draws = outcome.counts.draws()
    for draw in 0..draws {
      var counts = outcome.counts, slots = copy outcome.slots
      match counts.arrive(draw) {
        :skip => {}
        :append(_) => slots.push(trial)
        :replace(slot) => slots[slot] = trial
        :fill_hole => slots[slots.find(none) else panic("there's no hole")] = trial
      }

      chance = outcome.chance / F64(draws)
      if next.find_where(other => other.counts == counts and other.slots == slots) is some(at) {
        next[at].chance += chance
      } else {
        next.push(Outcome { counts, slots, chance })
      }
    }
  }

  next
}

fn after_removal(take outcomes: List<Outcome>, trial: Int) -> List<Outcome> {
  for edit outcome in outcomes {
    if outcome.slots.find(trial) is some(slot) {
      outcome.slots[slot] = none
      outcome.counts.remove_sampled()
    } else {
      outcome.counts.remove_unsampled(1)
    }
  }

  outcomes
}

fn choose(n: Int, k: Int) -> Int {
  if k == 0 { 1 } else { choose(n - 1, k - 1) * n / k }
}

// Every set of remaining trials has to have an equal share of the chance of a sample of its size.
fn expect_fair(outcomes: [Outcome], remaining: [Int]) {
  var by_sample = Map<List<Int>, F64>(), by_size = Map<Int, F64>()
  for outcome in outcomes {
    sample = outcome.slots.filter_map(slot => slot).sorted()
    expect sample.all(trial => remaining.has(trial))
    by_sample.get_or_insert(sample, 0.0) += outcome.chance
    by_size.get_or_insert(sample.size, 0.0) += outcome.chance
  }

  for sample, chance in by_sample {
    share = by_size[sample.size] / F64(choose(remaining.size, sample.size))
    expect (chance - share).abs() < 1e-12
  }
}

fn explore(outcomes: [Outcome], remaining: [Int], next_trial: Int, steps: Int) {
  expect_fair(outcomes, remaining)
  if steps == 0 { return }

  explore(after_arrival(outcomes, next_trial), remaining + [next_trial], next_trial + 1, steps - 1)
  for trial in remaining {
    others = remaining.filter(other => other != trial)
    explore(after_removal(copy outcomes, trial), others, next_trial, steps - 1)
  }
}

test "every history of up to nine arrivals and removals leaves a fair sample" {
  explore([Outcome { counts: Counts.new(each(1, 2, 3)), slots: [], chance: 1.0 }], [], 0, 9)
}

test "arrivals fill the slots in order, and then replace the slot that they draw" {
  var counts = Counts.new(2)
  expect counts.arrive(0) == :append(0)
  expect counts.arrive(0) == :append(1)
  expect counts.arrive(1) == :replace(1)
  expect counts.arrive(2) == :skip
}

test "an arrival that's paired with an unsampled trial leaves the hole for the next one" {
  var counts = Counts { capacity: 2, sampled: 2, unsampled: 3 }
  counts.remove_sampled()
  counts.remove_unsampled(1)
  expect counts.arrive(1) == :skip
  expect counts.arrive(0) == :fill_hole
  expect counts == Counts { capacity: 2, sampled: 2, unsampled: 3 }
}
