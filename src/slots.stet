// Trials, and how the sample file holds them.
import ./pages { Link }

pub const max_data_bytes = 106  // what's left of a slot

// Trials are numbered from 1, in the order that they arrive.
pub type TrialNumber = Size where it >= 1
pub type ParticipantId = Int where it >= 0
pub type TrialData = Text where it.size <= max_data_bytes

// The engine doesn't look inside `data`.
pub data Trial { number: TrialNumber, participant: ParticipantId, data: TrialData }

// The holes that withdrawals have left are linked into a stack.
pub type Slot = trial(Trial) | hole(next: Link)

const trial_tag = 1
const hole_tag = 2
const data_at = 18

// A slot begins with a tag byte. A trial then has its data's size (1 byte), its number (8), its
// participant (8) and its data. A hole has only its link.
pub Slot is pages.Row {
  row_bytes = 128

  fn write(self, edit zeroed: [u8]) {
    match self {
      :trial(trial) => {
        zeroed[0] = trial_tag
        zeroed[1] = u8(trial.data.size)
        zeroed.store_le64(2, u64(trial.number))
        zeroed.store_le64(10, u64(trial.participant))
        zeroed[data_at..data_at + trial.data.size].copy_from(trial.data)
      }
      :hole(next) => {
        zeroed[0] = hole_tag
        next.write(edit zeroed, 1)
      }
    }
  }

  fn read(bytes: [u8]) -> Slot? {
    if bytes[0] == hole_tag { return :hole(try Link.read(bytes, 1)) }
    if bytes[0] != trial_tag { return none }
    text = try (try bytes.slice(data_at, data_at + Int(bytes[1]))).utf8()
    :trial(Trial {
      number: try TrialNumber.of(bytes.load_le64(2)),
      participant: try ParticipantId.of(bytes.load_le64(10)),
      data: try TrialData.of(text),
    })
  }
}

fn reads_back(slot: Slot) -> Bool {
  var bytes = [u8(0); 124]
  slot.write(edit bytes)
  Slot.read(bytes) == slot
}

test "a slot reads back as it was written" (slot: Slot) { expect reads_back(slot) }

test "the largest trial fits in a slot" {
  data = "é".repeat(53)
  expect reads_back(:trial(Trial { number: 1 << 56, participant: Int.max_value(), data }))
}
