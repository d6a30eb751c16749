// What's known of each participant. It's on disk, since they may be too many for memory too.
//
// The rows form a digital search tree: row 0 is the root, and each level goes by the next two bits
// of the id, lowest first. So no ids can make a search longer than 33 rows, nothing is ever moved,
// and participants with neighboring ids change neighboring rows.
import ./pages { Link, Patch, Table }
import ./slots { ParticipantId }

pub data Entry {
  trials: Size = 0,  // how many of the remaining trials are theirs
  last_placement: Link = Link {},
  has_withdrawn: Bool = false,
}

pub data Node { id: ParticipantId, entry: Entry = Entry {}, children: [Link; 4] = [Link {}; 4] }

// A node is its id (8 bytes), its children (32), its count of trials (8), its last placement (8)
// and whether it has withdrawn (1).
pub Node is pages.Row {
  row_bytes = 64

  fn write(self, edit zeroed: [u8]) {
    zeroed.store_le64(0, u64(@id))
    for branch, child in @children { child.write(edit zeroed, 8 + 8 * branch) }
    zeroed.store_le64(40, u64(@entry.trials))
    @entry.last_placement.write(edit zeroed, 48)
    zeroed[56] = u8(@entry.has_withdrawn)
  }

  fn read(bytes: [u8]) -> Node? {
    entry = Entry {
      trials: try Size.of(bytes.load_le64(40)),
      last_placement: try Link.read(bytes, 48),
      has_withdrawn: bytes[56] != 0,
    }

    var node = Node { id: try ParticipantId.of(bytes.load_le64(0)), entry }
    for branch in 0..4 { node.children[branch] = try Link.read(bytes, 8 + 8 * branch) }
    node
  }
}

// `found` has the rows of the participants that this batch has met, to save searching again.
pub type Participants {
  pub readonly nodes: Table<Node>,
  pub readonly found: Map<ParticipantId, Size>,
}

pub fn Participants.new(take nodes: Table<Node>) -> Participants {
  Participants { nodes, found: Map() }
}

// Returns the participant's entry, which is added if they're new.
pub fn Participants.get(edit self, id: ParticipantId) -> Entry {
  row = @row_of(id)
  @nodes.get(row).entry
}

pub fn Participants.set(edit self, id: ParticipantId, entry: Entry) {
  row = @row_of(id)
  node = Node { ..@nodes.get(row), entry }
  @nodes.set(row, node)
}

fn Participants.row_of(edit self, id: ParticipantId) -> Size {
  @found.get_or_insert_by(id, () => find_or_add(edit @nodes, id))
}

// The rows that are staged or remembered, which `take_patch` lets go of.
pub fn Participants.rows_in_memory(self) -> Size { max(@nodes.staged_rows(), @found.size) }

pub fn Participants.take_patch(edit self) -> Patch {
  @found.clear()
  @nodes.take_patch()
}

fn find_or_add(edit nodes: Table<Node>, id: ParticipantId) -> Size {
  claim nodes.staged.size <= old nodes.staged.size + 2

  if nodes.size == 0 { return nodes.push(Node { id }) }

  var row: Size = 0, bits: Int = id
  loop {
    var node = nodes.get(row)
    if node.id == id { return row }

    branch = bits & 3
    child = node.children[branch].row else {
      added = nodes.push(Node { id })
      node.children[branch] = Link { row: added }
      nodes.set(row, node)
      return added
    }

    (row, bits) = (child, bits >> 2)
  }
}
