import io
import system { FakeDisk }
import ./participants { Entry, Node }
import ./stamps

with Fs, Disk, FileInfo, FileControl = FakeDisk.new()

test "just those who withdrew are leavers, even if the filter clears nobody" (
  people: Map<ParticipantId, Bool>,
) {
  var table = Participants.new(pages.Table.new<Node>(io.open_to_write("nodes"), 0))
  for id, has_withdrawn in people { table.set(id, Entry { has_withdrawn }) }
  patch = table.take_patch()
  table.nodes.write(patch, stamps.Stamp { commit: 1 })

  loaded = load(table, people.count((_, has_withdrawn) => has_withdrawn))
  full = Leavers { participants: table, filter: [~u64(0)] }
  for id, has_withdrawn in people {
    expect loaded.has(id) == has_withdrawn and full.has(id) == has_withdrawn
  }
}
