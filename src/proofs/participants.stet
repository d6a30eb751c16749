// Why adding a participant to the tree, or changing one, leaves the others as they were.
part of participants

// `after` is a tree that says the same of everyone, and has kept them in their rows.
spec fn has_added(before: [Node], after: [Node]) -> Bool {
  is_tree(after) and every id: ParticipantId {
    entry_in(after, id) == entry_in(before, id)
      and (row_in(before, id) == -1 or row_in(after, id) == row_in(before, id))
  }
}

spec fn has_same_shape(before: [Node], after: [Node]) -> Bool {
  after.size == before.size and every row in 0..before.size {
    after[row].id == before[row].id and after[row].children == before[row].children
  }
}

proof fn entries_move_no_row(before: [Node], after: [Node]) {
  require has_same_shape(before, after)

  claim every id: ParticipantId { row_in(after, id) == row_in(before, id) }
}

// `after` has a new last row for `added`, which hangs from a branch that was empty.
spec fn has_leaf(before: [Node], after: [Node], added: Int, at: Stop) -> Bool {
  after.size == before.size + 1
    and 0 <= at.row < before.size
    and 0 <= at.branch < 4
    and before[at.row].children[at.branch].row is none
    and after[before.size].id == added
    and after[before.size].entry == Entry {}
    and (every branch in 0..4 { after[before.size].children[branch].row is none })
    and every row in 0..before.size {
      after[row].id == before[row].id
        and after[row].entry == before[row].entry
        and every branch in 0..4 {
          if row == at.row and branch == at.branch {
            after[row].children[branch].row == before.size
          } else {
            after[row].children[branch] == before[row].children[branch]
          }
        }
    }
}

proof fn leaf_is_found(before: [Node], after: [Node], added: ParticipantId) {
  require is_tree(before), row_in(before, added) == -1
  require has_leaf(before, after, added, search(before, added, 0, added))

  claim row_in(after, added) == before.size and has_added(before, after)

  at = search(before, added, 0, added)
  prove every id: ParticipantId {
    row_in(after, id) == if id == added { before.size } else { row_in(before, id) }
  } by {
    leaf_search(before, after, added, at, id, 0, id)
  }
}

// A search goes on to the new leaf if it stopped at that branch, and otherwise is as it was.
proof fn leaf_search(
  before: [Node],
  after: [Node],
  added: Int,
  at: Stop,
  id: Int,
  row: Int,
  bits: ParticipantId,
) {
  require is_tree(before), has_leaf(before, after, added, at), 0 <= row < before.size
  decreases before.size - row

  spec stop = search(before, id, row, bits)
  claim search(after, id, row, bits).row
    == if stop == at and before[at.row].id != id { before.size } else { stop.row }

  if before[row].id != id and before[row].children[bits & 3].row is some(child) {
    leaf_search(before, after, added, at, id, child, bits >> 2)
  }
}
