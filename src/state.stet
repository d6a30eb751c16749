// The state file, which is also the journal. It's always replaced whole, so saving it is the one
// moment at which a batch takes effect.
import bytes { Bytes }
import crc
import io
import ./pages { Damaged, Link, Patch }
import ./pairing
import ./slots { ParticipantId }
import ./stamps { Marks, Stamp }

pub type Kind = made_up | real

// All that the engine knows, apart from what's in its tables.
pub data Ledger {
  seed: Int,
  counts: pairing.Counts,
  arrivals: Size = 0,     // Trials 1 to `arrivals` have been considered, and no others.
  refused: Size = 0,      // Those of them that arrived after their participant had withdrawn.
  withdrawals: Size = 0,  // The participants who have withdrawn.
  first_hole: Link = Link {},

  // A withdrawal can be too large for one batch. No other event is applied until it's finished.
  leaving: ParticipantId? = none,

  // What all of its arrivals are. This binds nothing until there has been one.
  kind: Kind = :made_up,
}

// While `is_pending`, the patches have rows that may not have reached the tables' files.
pub data State {
  commit: Size = 1,  // Commits are numbered from 1, which makes the empty sample.
  ledger: Ledger,
  slots: Patch = Patch {},
  participants: Patch = Patch {},
  placements: Patch = Patch {},
  is_pending: Bool = true,
  marks: Marks = [0, 0],
}

State is Bytes { is_saved = true }

pub fn State.stamp(self) -> Stamp { Stamp { commit: @commit, marks: @marks } }

// Returns the state as it is once its patches have been written.
pub fn State.settled(self) -> State {
  State {
    commit: @commit,
    ledger: @ledger,
    slots: @slots.settled(),
    participants: @participants.settled(),
    placements: @placements.settled(),
    is_pending: false,
    marks: @marks,
  }
}

fn encode(state: State) -> List<u8> {
  var encoded = bytes.encode(state)
  encoded.put_le32(crc.crc32c(0, encoded))
  encoded
}

fn decode(encoded: [u8]) -> State? {
  end = encoded.size - 4
  if (try encoded.le32(end)) != crc.crc32c(0, encoded[..end]) { return none }
  bytes.try_decode<State>(encoded[..end])
}

// The state is durable when this returns.
pub fn save(folder: io.Folder, state: State) {
  claim if succeeds { io.Folder.save(durable: true) returned _ }

  folder.save("state", encode(state))
}

// Returns none if the folder has no state file.
pub fn load(folder: io.Folder) -> State? {
  encoded = folder.read("state") catch io.Error { reason: :missing, .. } { return none }
  decode(encoded)
    else fail Damaged { file: folder.name_of("state"), problem: "it can't be decoded" }
}

test "a state reads back as it was saved" (state: State) { expect decode(encode(state)) == state }

test "a state with a changed byte or a missing end is refused" {
  encoded = encode(State { ledger: Ledger { seed: 7, counts: pairing.Counts.new(5) } })
  for at in 0..encoded.size {
    var changed = copy encoded
    changed[at] ^= 1
    expect decode(changed) is none
    expect decode(encoded[..at]) is none
  }
}
