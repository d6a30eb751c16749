import io
import system { FakeDisk }
import ./stamps

with Fs, Disk, FileInfo, FileControl = FakeDisk.new()

test "a node reads back as it was written" (node: Node) {
  var bytes = [u8(0); 60]
  node.write(edit bytes)
  expect Node.read(bytes) == node
}

// Counts each id twice over, and expects to find what a plain Map has.
fn expect_counts(ids: [ParticipantId], batch: Int) {
  var participants = Participants.new(Table.new<Node>(io.open_to_write("nodes"), 0))
  var model = Map<Int, Int>()
  for at, id in ids + ids {
    entry = participants.get(id)
    expect entry.trials == (model.get(id) else 0)
    participants.set(id, Entry { trials: entry.trials + 1 })
    model.increment(id)
    if at % batch == 0 {
      patch = participants.take_patch()
      participants.nodes.write(patch, stamps.Stamp { commit: 1 })
    }
  }

  expect participants.nodes.size == model.size
}

test "participants are kept apart" (ids: List<ParticipantId>) { expect_counts(ids, 3) }

test "ids that share their low bits are kept apart" {
  expect_counts(List.filled_by(40, at => at << 57) + [0, Int.max_value()], 20)
}

test "participants that fill several pages are kept apart" {
  expect_counts(List.filled_by(200, at => at), 70)
}
