// Random pairing (Gemulla, Lehner and Haas, "A Dip in the Reservoir", VLDB 2006).
//
// Each trial that leaves is paired with a later arrival, which is sampled exactly if the trial that
// left was. When nothing is left to pair, this is plain reservoir sampling. It needs only counts,
// so this module knows nothing of files or of where random numbers come from.
import bytes { Bytes }

pub type Capacity = Int where 1 <= it <= 1 << 56

// - `sampled`, `unsampled`: the remaining trials that are in the sample, and those that aren't.
// - `holes`, `gaps`: the trials that have left the sample, and those that have left from outside
//   it, which no arrival has been paired with yet.
pub type Counts {
  pub readonly capacity: Capacity,
  pub readonly sampled: Size = 0,
  pub readonly unsampled: Size = 0,
  pub readonly holes: Size = 0,
  pub readonly gaps: Size = 0,
}
  // The sample never exceeds its size, even once every hole is filled.
  claim @sampled + @holes <= @capacity

  // No trial is passed over while there's a slot that has never been used.
  claim @sampled + @holes == @capacity or @unsampled + @gaps == 0

pub Counts is Bytes

pub type Decision = skip | append(slot: Size) | replace(slot: Size) | fill_hole

pub fn Counts.new(capacity: Capacity) -> Counts { Counts { capacity } }

// The trials that have arrived and haven't been withdrawn.
pub fn Counts.population(self) -> Int { @sampled + @unsampled }

// The slots that have ever held a trial. They come first in the sample.
pub fn Counts.used_slots(self) -> Int { @sampled + @holes }

pub fn Counts.unpaired(self) -> Int { @holes + @gaps }

// The number of equally likely draws that the next arrival has.
pub fn Counts.draws(self) -> Int {
  claim result >= 1
  claim result == if @holes + @gaps > 0 { @holes + @gaps } else { @sampled + @unsampled + 1 }

  if @unpaired() > 0 { @unpaired() } else { @population() + 1 }
}

// Counts one arrival, and decides what becomes of it.
pub fn Counts.arrive(edit self, draw: Int) -> Decision {
  require 0 <= draw < @draws()

  claim @capacity == old @capacity
  claim @population() == (old self).population() + 1
  claim @unpaired() == max((old self).unpaired() - 1, 0)
  claim @sampled == old @sampled + if result is :append(_) | :fill_hole { 1 } else { 0 }

  // The chance of being sampled is holes / unpaired, or else capacity / population.
  claim (result is not :skip)
    == (draw < if (old self).unpaired() > 0 { old @holes } else { @capacity })

  // A trial never goes outside the sample, and never evicts another while there's room.
  claim if result is :append(slot) { slot == (old self).used_slots() and slot < @capacity }
  claim if result is :replace(slot) {
    slot == draw and slot < @capacity and old @sampled == @capacity
  }

  claim @holes == old @holes - if result is :fill_hole { 1 } else { 0 }

  if @unpaired() > 0 {
    if draw < @holes {
      (@holes, @sampled) = (@holes - 1, @sampled + 1)
      return :fill_hole
    }

    (@gaps, @unsampled) = (@gaps - 1, @unsampled + 1)
    return :skip
  }

  if @sampled < @capacity {
    @sampled += 1
    return :append(@sampled - 1)
  }

  @unsampled += 1
  if draw < @capacity { :replace(draw) } else { :skip }
}

// Counts a trial that leaves the sample.
pub fn Counts.remove_sampled(edit self) {
  require @sampled >= 1

  claim self == Counts { ..old self, sampled: old @sampled - 1, holes: old @holes + 1 }

  (@sampled, @holes) = (@sampled - 1, @holes + 1)
}

// Counts trials that leave from outside the sample.
pub fn Counts.remove_unsampled(edit self, trials: Size) {
  require trials <= @unsampled

  claim self == Counts { ..old self, unsampled: old @unsampled - trials, gaps: old @gaps + trials }

  (@unsampled, @gaps) = (@unsampled - trials, @gaps + trials)
}

// Once every trial that left has been paired, the sample is as large as it can be.
pub proof fn sample_recovers(counts: Counts) {
  require counts.unpaired() == 0

  claim counts.sampled == min(counts.capacity, counts.population())
}
