// What has to be true of a sample at every commit. Only proofs use this.
import ./pairing
import ./pages { Link }
import ./participants { Node, entry_in }
import ./placements { Placement }
import ./slots { ParticipantId, Slot }
import ./state { Ledger }

// The rows of a sample's three tables.
pub spec data Contents { slots: List<Slot>, nodes: List<Node>, placements: List<Placement> }

pub fn empty() -> ProofOnly<Contents> {
  proof_only(Contents { slots: [], nodes: [], placements: [] })
}

pub spec fn is_sound(ledger: Ledger, contents: Contents) -> Bool {
  counts_agree(ledger.counts, contents.slots)
    and has_no_repeat(contents.slots, ledger.arrivals)
    and participants.is_tree(contents.nodes)
    and is_indexed(contents)
    and has_none_withdrawn(contents, ledger.leaving)
}

pub spec fn Contents.has_withdrawn(self, id: ParticipantId) -> Bool {
  entry_in(@nodes, id).has_withdrawn
}

// The slots have as many trials as are counted, and as many holes.
pub spec fn counts_agree(counts: pairing.Counts, slots: [Slot]) -> Bool {
  slots.count(slot => slot is :trial(_)) == counts.sampled
    and slots.size == counts.sampled + counts.holes
}

// Each trial in the slots has arrived, and is there once.
pub spec fn has_no_repeat(slots: [Slot], arrivals: Int) -> Bool {
  every at, slot in slots {
    if slot is :trial(trial) {
      trial.number <= arrivals and every earlier in 0..at {
        if slots[earlier] is :trial(other) { other.number != trial.number }
      }
    }
  }
}

// No slot has a trial of someone who has withdrawn, apart from one whose withdrawal is under way.
pub spec fn has_none_withdrawn(contents: Contents, leaving: ParticipantId?) -> Bool {
  every slot in contents.slots {
    if slot is :trial(trial) and contents.has_withdrawn(trial.participant) {
      leaving == trial.participant
    }
  }
}

// Each trial's slot is on its participant's chain of placements, where a withdrawal will find it.
pub spec fn is_indexed(contents: Contents) -> Bool {
  every at, slot in contents.slots {
    if slot is :trial(trial) {
      leads_to(contents.placements, entry_in(contents.nodes, trial.participant).last_placement, at)
    }
  }
}

// Whether the chain that begins at `link` names this slot. A chain only leads to earlier rows.
pub spec fn leads_to(placements: [Placement], link: Link, slot: Int) -> Bool {
  decreases link.row else 0

  row = link.row else return false
  placement = placements.get(row) else return false
  placement.slot == slot
    or (placement.previous.row is some(earlier)
      and earlier < row
      and leads_to(placements, placement.previous, slot))
}

// A new placement breaks no chain.
pub proof fn chains_are_kept(placements: [Placement], added: Placement) {
  claim every link: Link {
    every slot: Size {
      if leads_to(placements, link, slot) { leads_to(placements + [added], link, slot) }
    }
  } by {
    chain_is_kept(placements, added, link, slot)
  }
}

proof fn chain_is_kept(placements: [Placement], added: Placement, link: Link, slot: Int) {
  decreases link.row else 0

  claim if leads_to(placements, link, slot) { leads_to(placements + [added], link, slot) }

  if link.row is some(row)
      and placements.get(row) is some(placement)
      and placement.previous.row is some(earlier)
      and earlier < row {
    chain_is_kept(placements, added, placement.previous, slot)
  }
}
