// The index that lets a withdrawal find its trials without reading the whole sample.
//
// Each time that a trial is put in a slot, a row is added to its participant's chain. Nothing is
// changed when that trial is evicted, so a replacement needn't look at what it replaces, and a
// chain may name slots that are someone else's by now.
import ./pages { Link }

pub data Placement { slot: Size, previous: Link }

// A placement is its slot (8 bytes) and its link (8).
pub Placement is pages.Row {
  row_bytes = 20

  fn write(self, edit zeroed: [u8]) {
    zeroed.store_le64(0, u64(@slot))
    @previous.write(edit zeroed, 8)
  }

  fn read(bytes: [u8]) -> Placement? {
    Placement { slot: try Size.of(bytes.load_le64(0)), previous: try Link.read(bytes, 8) }
  }
}

test "a placement reads back as it was written" (placement: Placement) {
  var bytes = [u8(0); 16]
  placement.write(edit bytes)
  expect Placement.read(bytes) == placement
}
