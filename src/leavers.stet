// Tells an export who has withdrawn, so that it needn't take the slots on trust.
//
// Looking up each trial's participant would take many reads, and there may be too many leavers for
// memory. So a Bloom filter clears almost everyone, and only the rest are looked up.
import splitmix
import ./pages { Damaged }
import ./participants { Participants }
import ./slots { ParticipantId }

const max_words = 1 << 19  // 4 MB. More leavers than this only mean more lookups.

pub type Leavers { participants: read Participants, filter: List<u64> }

// Fails unless the table has as many as the ledger has counted. If it does, nobody else's row is
// needed, so damage there doesn't matter.
pub fn load(participants: Participants, withdrawals: Size) -> Leavers {
  var filter = List.filled(min(withdrawals + 1, max_words), u64(0))
  if withdrawals == 0 { return Leavers { participants, filter } }

  var found = 0, first_damage: Damaged? = none
  participants.nodes.scan(
    node => if node.entry.has_withdrawn {
      (word, bits) = place_of(node.id, filter.size)
      filter[word] |= bits
      found += 1
    },
    damage => if first_damage is none { first_damage = damage },
  )

  if found == withdrawals { return Leavers { participants, filter } }

  problem = "it doesn't have the number of withdrawals that the state file says"
  fail first_damage else participants.nodes.damaged_file(problem)
}

// The participant has to have had a trial, or have withdrawn.
pub fn Leavers.has(self, id: ParticipantId) -> Bool {
  (word, bits) = place_of(id, @filter.size)
  (@filter[word] & bits) == bits and @participants.look_up(id).has_withdrawn
}

// A participant's three bits share a word, so testing them costs one cache miss.
fn place_of(id: ParticipantId, words: Size) -> (Size, u64) {
  hash = splitmix.mix(u64(id))
  var bits: u64 = 0
  for shift in [0, 6, 12] { bits |= u64(1) << ((hash >> shift) & 63) }
  (Int(hash >> 18) % words, bits)
}
