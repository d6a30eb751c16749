// Fairness is checked exactly here, by following every draw.

// Counts the series of draws that end in each set of picks.
fn explore(selection: Selection, picked: [Int], edit ways: Map<List<Int>, Int>) {
  if selection.unseen == 0 { ways.increment(picked) }

  for draw in 0..selection.unseen {
    var next = copy selection, next_picked = copy picked
    if next.pick(draw) { next_picked.push(selection.unseen) }
    explore(next, next_picked, edit ways)
  }
}

fn factorial(n: Int) -> Int {
  if n == 0 { 1 } else { n * factorial(n - 1) }
}

test "of up to seven trials, every set of the right size is equally likely to be picked" {
  (trials, limit) = (each(0..=7), each(1..=8))
  var ways = Map<List<Int>, Int>()
  explore(Selection.new(trials, limit), [], edit ways)

  size = min(trials, limit)
  share = factorial(size) * factorial(trials - size)
  expect ways.size == factorial(trials) / share
  expect ways.all((picked, count) => picked.size == size and count == share)
}
