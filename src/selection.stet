// Selection sampling (Knuth's Algorithm S), which picks the trials of a limited export.
//
// The first slots wouldn't be a fair pick, since they hold the earliest trials until those are
// replaced. This goes through all of the trials in order, and keeps nothing but counts.

// - `unseen`: the trials that are still to come.
// - `wanted`: how many of them will be picked.
pub type Selection { pub readonly unseen: Size, pub readonly wanted: Size }
  // It never runs short, so by the last trial it has picked all that it wanted.
  claim @wanted <= @unseen

pub fn Selection.new(trials: Size, limit: Size) -> Selection {
  claim result.unseen == trials and result.wanted == min(limit, trials)

  Selection { unseen: trials, wanted: min(limit, trials) }
}

// Counts the next trial, and returns whether it's picked. It has `unseen` equally likely draws.
pub fn Selection.pick(edit self, draw: Int) -> Bool {
  require 0 <= draw < @unseen

  claim result == (draw < old @wanted)  // Its chance is wanted / unseen.
  claim @unseen == old @unseen - 1
  claim @wanted == old @wanted - if result { 1 } else { 0 }

  is_picked = draw < @wanted
  if is_picked { @wanted -= 1 }
  @unseen -= 1
  is_picked
}
