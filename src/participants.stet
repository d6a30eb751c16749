// What's known of each participant. It's on disk, since they may be too many for memory too.
//
// The rows form a digital search tree: row 0 is the root, and each level goes by the next two bits
// of the id, lowest first. So no ids can make a search longer than 33 rows, nothing is ever moved,
// and participants with neighboring ids change neighboring rows.
part proofs/participants

import ./pages { Link, Patch, Table }
import ./slots { ParticipantId }

pub data Entry {
  trials: Size = 0,  // how many of the remaining trials are theirs
  last_placement: Link = Link {},
  has_withdrawn: Bool = false,
}

pub data Node { id: ParticipantId, entry: Entry = Entry {}, children: [Link; 4] = [Link {}; 4] }

// A node is its id (8 bytes), its children (32), its count of trials (8), its last placement (8)
// and whether it has withdrawn (1).
pub Node is pages.Row {
  row_bytes = 64

  fn write(self, edit zeroed: [u8]) {
    zeroed.store_le64(0, u64(@id))
    for branch, child in @children { child.write(edit zeroed, 8 + 8 * branch) }
    zeroed.store_le64(40, u64(@entry.trials))
    @entry.last_placement.write(edit zeroed, 48)
    zeroed[56] = u8(@entry.has_withdrawn)
  }

  fn read(bytes: [u8]) -> Node? {
    entry = Entry {
      trials: try Size.of(bytes.load_le64(40)),
      last_placement: try Link.read(bytes, 48),
      has_withdrawn: bytes[56] != 0,
    }

    var node = Node { id: try ParticipantId.of(bytes.load_le64(0)), entry }
    for branch in 0..4 { node.children[branch] = try Link.read(bytes, 8 + 8 * branch) }
    node
  }
}

// Every link leads to a later row, so a search ends.
pub spec fn is_tree(nodes: [Node]) -> Bool {
  every row, node in nodes {
    every branch in 0..4 {
      if node.children[branch].row is some(child) { row < child < nodes.size }
    }
  }
}

// Where a search for `id` stops, if it has got to `row` and has `bits` left to go by.
pub spec data Stop { row: Int, branch: Int }

pub spec fn search(nodes: [Node], id: Int, row: Int, bits: ParticipantId) -> Stop {
  decreases max(nodes.size - row, 0)
  claim if 0 <= row < nodes.size { row <= result.row < nodes.size }
  claim 0 <= result.branch < 4

  branch = bits & 3
  if nodes.get(row) is some(node)
      and node.id != id
      and node.children[branch].row is some(child)
      and row < child < nodes.size {
    search(nodes, id, child, bits >> 2)
  } else {
    Stop { row, branch }
  }
}

// The participant's row, or -1 if they have none.
pub spec fn row_in(nodes: [Node], id: ParticipantId) -> Int {
  row = search(nodes, id, 0, id).row
  if nodes.get(row) is some(node) and node.id == id { row } else { -1 }
}

// What these rows say of a participant.
pub spec fn entry_in(nodes: [Node], id: ParticipantId) -> Entry {
  if nodes.get(row_in(nodes, id)) is some(node) { node.entry } else { Entry {} }
}

// `found` has the rows of the participants that this batch has met, to save searching again.
pub type Participants {
  pub readonly nodes: Table<Node>,
  pub readonly found: Map<ParticipantId, Size>,
}

pub spec fn Participants.is_sound(self) -> Bool {
  is_tree(@nodes.rows) and every id, row in @found { row_in(@nodes.rows, id) == row }
}

pub fn Participants.new(take nodes: Table<Node>) -> Participants {
  Participants { nodes, found: Map() }
}

// Returns the participant's entry, which is added if they're new.
pub fn Participants.get(edit self, id: ParticipantId) -> Entry {
  claim if succeeds and @nodes.reads_back { old @nodes.reads_back }
  claim if succeeds and @nodes.reads_back and (old self).is_sound() {
    @is_sound() and result == entry_in(@nodes.rows, id) and every other: ParticipantId {
      entry_in(@nodes.rows, other) == entry_in(old @nodes.rows, other)
    }
  }

  row = @row_of(id)
  @nodes.get(row).entry
}

// Returns the entry of a participant who should have one already. Unlike `get`, it keeps nothing.
pub fn Participants.look_up(self, id: ParticipantId) -> Entry {
  var node = @nodes.read(0), bits: Int = id
  while node.id != id {
    child = node.children[bits & 3].row else fail @nodes.damaged_file("it lacks participant {id}")
    (node, bits) = (@nodes.read(child), bits >> 2)
  }

  node.entry
}

pub fn Participants.set(edit self, id: ParticipantId, entry: Entry) {
  claim if succeeds and @nodes.reads_back { old @nodes.reads_back }
  claim if succeeds and @nodes.reads_back and (old self).is_sound() {
    @is_sound() and every other: ParticipantId {
      entry_in(@nodes.rows, other)
        == if other == id { entry } else { entry_in(old @nodes.rows, other) }
    }
  }

  row = @row_of(id)
  spec before = @nodes.rows
  node = Node { ..@nodes.get(row), entry }
  @nodes.set(row, node)
  proof if @nodes.reads_back and (old self).is_sound() { entries_move_no_row(before, @nodes.rows) }
}

fn Participants.row_of(edit self, id: ParticipantId) -> Size {
  claim if succeeds and @nodes.reads_back { old @nodes.reads_back }
  claim if succeeds and @nodes.reads_back and (old self).is_sound() {
    @is_sound() and result == row_in(@nodes.rows, id) and every other: ParticipantId {
      entry_in(@nodes.rows, other) == entry_in(old @nodes.rows, other)
    }
  }

  @found.get_or_insert_by(id, () => find_or_add(edit @nodes, id))
}

// The rows that are staged or remembered, which `take_patch` lets go of.
pub fn Participants.rows_in_memory(self) -> Size { max(@nodes.staged_rows(), @found.size) }

pub fn Participants.take_patch(edit self) -> Patch {
  claim @found.size == 0 and @nodes.staged.size == 0
  claim identical(@nodes.rows, old @nodes.rows) and @nodes.reads_back == old @nodes.reads_back

  @found.clear()
  @nodes.take_patch()
}

fn find_or_add(edit nodes: Table<Node>, id: ParticipantId) -> Size {
  claim nodes.staged.size <= old nodes.staged.size + 2
  claim if succeeds and nodes.reads_back { old nodes.reads_back }
  claim if succeeds and nodes.reads_back and is_tree(old nodes.rows) {
    result == row_in(nodes.rows, id) and has_added(old nodes.rows, nodes.rows)
  }

  if nodes.size == 0 { return nodes.push(Node { id }) }

  spec before = nodes.rows
  var row: Size = 0, bits: Int = id
  loop {
    invariant bits >= 0 and identical(nodes.rows, before)
    invariant if nodes.reads_back { old nodes.reads_back }
    invariant if nodes.reads_back and is_tree(before) {
      row < before.size and search(before, id, 0, id) == search(before, id, row, bits)
    }

    var node = nodes.get(row)
    if node.id == id { return row }

    branch = bits & 3
    child = node.children[branch].row else {
      added = nodes.push(Node { id })
      node.children[branch] = Link { row: added }
      nodes.set(row, node)
      proof if nodes.reads_back and is_tree(before) { leaf_is_found(before, nodes.rows, id) }
      return added
    }

    (row, bits) = (child, bits >> 2)
  }
}
