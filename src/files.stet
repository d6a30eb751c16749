// The files in a sample's folder, and the one order in which they're changed.
import io
import ./pages { Damaged, Table }
import ./participants { Node, Participants }
import ./placements { Placement }
import ./slots { Slot }
import ./soundness { Contents, is_sound }
import ./stamps { Stamp }
import ./state { Ledger, State }

const slots_name = "sample.pages"
const participants_name = "participants.pages"
const placements_name = "placements.pages"
const table_names: List<Text> = [slots_name, participants_name, placements_name]

pub type Files {
  stamp: Stamp,
  pub slots: Table<Slot>,
  pub participants: Participants,
  pub placements: Table<Placement>,
  pub readonly began_sound: ProofOnly<Bool>,
}

pub spec fn Files.contents(self) -> Contents {
  Contents { slots: @slots.rows, nodes: @participants.nodes.rows, placements: @placements.rows }
}

// What proofs take for granted of the disk: the files were sound when they were opened, and each
// row that has been read since was the one that was last put there.
pub spec fn Files.are_faithful(self) -> Bool {
  @began_sound and @slots.reads_back and @participants.nodes.reads_back and @placements.reads_back
}

pub spec fn Files.agree_with(self, ledger: Ledger) -> Bool {
  if @are_faithful() { is_sound(ledger, @contents()) and @participants.is_sound() }
}

// Makes the files of an empty sample. It only exists once the last of them, the state, is saved.
pub fn create(folder: io.Folder, ledger: Ledger) {
  proved require is_sound(ledger, soundness.empty())

  for name in table_names { refuse_if_used(folder, name) }

  pages.reserve<Slot>(folder.open_to_write(slots_name), ledger.counts.capacity)
  pages.reserve<Node>(folder.open_to_write(participants_name), 0)
  pages.reserve<Placement>(folder.open_to_write(placements_name), 0)
  first = Stamp {}.next()
  _ = open(folder, State { commit: first.commit, marks: first.marks, ledger })
}

// Returns none if no sample has been made in the folder.
pub fn load_state(folder: io.Folder) -> State? {
  saved = state.load(folder)
  if saved is none {
    for name in table_names { refuse_if_stamped(folder, name) }
  }

  saved
}

// Stamps are written after the state, so a file that has one should have a state beside it.
fn refuse_if_stamped(folder: io.Folder, name: Str) {
  file = folder.open(name) catch io.Error { reason: :missing, .. } { return }
  if pages.read_stamp(file).commit is not none {
    fail Damaged { file: file.name, problem: "its state file is missing" }
  }
}

// An interrupted `create` leaves only zeros.
fn refuse_if_used(folder: io.Folder, name: Str) {
  file = folder.open(name) catch io.Error { reason: :missing, .. } { return }
  file.read_with(chunk => if chunk.any(byte => byte != 0) { fail file.error(:exists) })
}

fn open_table<R: pages.Row>(
  folder: io.Folder,
  name: Str,
  saved: State,
  size: Size,
  rows: ProofOnly<List<R>>,
) -> Table<R> {
  claim if succeeds {
    pages.check_stamp(_, saved.stamp(), saved.is_pending) returned _
  }

  file = folder.open_to_write(name, create: false) catch io.Error { reason: :missing, .. } {
    fail Damaged { file: folder.name_of(name), problem: "it's missing" }
  }

  pages.check_stamp(file, saved.stamp(), saved.is_pending)
  Table.new<R>(file, size, rows)
}

// Opens the tables, and finishes a commit that was cut short.
//
// `held` stands for what the tables hold once that's done. It's never worked out, and the proofs
// are for any value of it, so no caller has to pass one.
pub fn open(
  folder: io.Folder,
  saved: State,
  held: ProofOnly<Contents> = soundness.empty(),
) -> Files {
  claim if succeeds { result.rows_held() == 0 and result.agree_with(saved.ledger) }
  claim if succeeds
      and is_sound(saved.ledger, held)
      and held.slots.size == saved.slots.size
      and held.nodes.size == saved.participants.size
      and held.placements.size == saved.placements.size {
    result.are_faithful() and identical(result.contents(), held)
  }

  nodes = open_table<Node>(
    folder,
    participants_name,
    saved,
    saved.participants.size,
    proof_only(held.nodes),
  )
  opened = Files {
    stamp: saved.stamp(),
    slots: open_table<Slot>(folder, slots_name, saved, saved.slots.size, proof_only(held.slots)),
    participants: Participants.new(nodes),
    placements: open_table<Placement>(
      folder,
      placements_name,
      saved,
      saved.placements.size,
      proof_only(held.placements),
    ),
    began_sound: proof_only(is_sound(saved.ledger, held)),
  }

  if saved.is_pending { opened.publish(saved, folder) }
  opened
}

// Makes a file that only this user can read, and that's gone once it's closed or the program is
// killed. `file_changes.create_unnamed` would go by the folder's path, which may have changed.
pub fn create_unnamed(folder: io.Folder) -> io.File {
  name = ".export-copy~"
  folder.remove(name, durable: false)  // A kill between the next two lines leaves it, empty.
  file = folder.create_new(name, replacing: none, mode: 0o600)
  folder.remove(name)  // This is synced, so that a power cut can't bring the name back.
  file
}

// The damage to report when the slots don't fit the ledger's counts. A page from another commit can
// cause that, since its rows still match their checksums.
pub fn Files.miscounted_slots(self) -> Damaged {
  @slots.damaged_file("it doesn't have the number of trials that the state file says")
}

// How full the four maps are that grow between commits. Two of them are about the same rows.
pub spec fn Files.rows_held(self) -> Int {
  @slots.staged.size
    + @placements.staged.size
    + max(@participants.nodes.staged.size, @participants.found.size)
}

pub fn Files.rows_in_memory(self) -> Int {
  claim result == @rows_held()

  @slots.staged_rows() + @participants.rows_in_memory() + @placements.staged_rows()
}

// Makes the ledger and the staged rows durable together. After a failure, open the files anew.
pub fn Files.commit(edit self, ledger: Ledger, folder: io.Folder) {
  proved require @agree_with(ledger)  // Nothing unsound is ever saved.
  claim if succeeds { @rows_held() == 0 and @agree_with(ledger) }

  claim if succeeds {
    any state.save(_, saved) returned _ { saved.ledger == ledger }
  }

  // Where a commit falls makes no difference to the rows.
  claim identical(@contents(), (old self).contents())
    and @are_faithful() == (old self).are_faithful()

  @stamp = @stamp.next()
  pending = State {
    commit: @stamp.commit,
    marks: @stamp.marks,
    ledger,
    slots: @slots.take_patch(),
    participants: @participants.take_patch(),
    placements: @placements.take_patch(),
  }

  @publish(pending, folder)
}

// Recovery saves the pending state again too, since one that can be read may not be durable yet.
fn Files.publish(self, pending: State, folder: io.Folder) {
  // No page is touched until the journal is durable.
  claim before pages.Table.write(_, _, _) { state.save(_, pending) returned _ }
  claim before pages.Table.drop_new_pages(_, _) { state.save(_, pending) returned _ }

  // The journal isn't cleared until all three patches have been written and synced.
  claim before state.save(_, saved) {
    saved == pending
      or (pages.Table.write(_, pending.slots, _) returned _
        and pages.Table.write(_, pending.participants, _) returned _
        and pages.Table.write(_, pending.placements, _) returned _)
  }

  state.save(folder, pending)

  // The slots' file never grows, since `create` wrote and synced all of its pages. Dropping those
  // that aren't in use yet would give up the space that it reserved.
  @slots.write(pending.slots, pending.stamp())

  @participants.nodes.drop_new_pages(pending.participants)
  @participants.nodes.write(pending.participants, pending.stamp())
  @placements.drop_new_pages(pending.placements)
  @placements.write(pending.placements, pending.stamp())

  state.save(folder, pending.settled())
}
