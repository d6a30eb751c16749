// Where all of a seed's random numbers come from.
//
// The sample is only fair if the draw that decides a trial's fate has nothing to do with the draws
// that made up the events. So each purpose has generators of its own.
import random
import ./slots { TrialNumber }

// The order decides the numbers that a seed gives, so add a new purpose at the end.
pub type Purpose = withdrawal | trial | sampling | selection

const streams_per_purpose = (1 << 56) + 1  // one for each value of a Size

// Each trial has generators of its own, so there's no generator's state to save.
pub fn generator(seed: Int, purpose: Purpose, number: TrialNumber) -> random.Rng {
  // The purpose can't go in the seed, since `random` reads only 64 bits and ours uses them all.
  random.stream(seed, stream_index(purpose, number))
}

fn stream_index(purpose: Purpose, number: TrialNumber) -> Int {
  Int(purpose) * streams_per_purpose + number
}

// `random.stream` promises different generators for indexes that differ by less than 2^62.
pub proof fn no_stream_is_shared(a: Purpose, m: TrialNumber, b: Purpose, n: TrialNumber) {
  require a != b or m != n

  claim 0 < (stream_index(a, m) - stream_index(b, n)).abs() < 1 << 62
}
