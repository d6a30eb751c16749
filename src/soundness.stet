// What has to be true of a sample at every commit. Only proofs use this.
import ./pairing
import ./participants { Node }
import ./placements { Placement }
import ./slots { Slot }
import ./state { Ledger }

// The rows of a sample's three tables.
pub spec data Contents { slots: List<Slot>, nodes: List<Node>, placements: List<Placement> }

pub fn empty() -> ProofOnly<Contents> {
  proof_only(Contents { slots: [], nodes: [], placements: [] })
}

pub spec fn is_sound(ledger: Ledger, contents: Contents) -> Bool {
  counts_agree(ledger.counts, contents.slots) and has_no_repeat(contents.slots, ledger.arrivals)
}

// The slots have as many trials as are counted, and as many holes.
pub spec fn counts_agree(counts: pairing.Counts, slots: [Slot]) -> Bool {
  slots.count(slot => slot is :trial(_)) == counts.sampled
    and slots.size == counts.sampled + counts.holes
}

// Each trial in the slots has arrived, and is there once.
pub spec fn has_no_repeat(slots: [Slot], arrivals: Int) -> Bool {
  every at, slot in slots {
    if slot is :trial(trial) {
      trial.number <= arrivals and every earlier in 0..at {
        if slots[earlier] is :trial(other) { other.number != trial.number }
      }
    }
  }
}
