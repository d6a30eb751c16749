// The files in a sample's folder, and the one order in which they're changed.
import io
import ./pages { Table }
import ./participants { Node, Participants }
import ./placements { Placement }
import ./slots { Slot }
import ./state { Ledger, State }

pub type Files {
  folder: Path,
  pub slots: Table<Slot>,
  pub participants: Participants,
  pub placements: Table<Placement>,
}

// Makes the files of an empty sample. It only exists once the last of them, the state, is saved.
pub fn create(folder: Path, ledger: Ledger) {
  pages.reserve<Slot>(io.open_to_write("{folder}/sample.pages"), ledger.counts.capacity)
  _ = io.open_to_write("{folder}/participants.pages")
  _ = io.open_to_write("{folder}/placements.pages")
  _ = open(folder, State { ledger })
}

fn open_table<R: pages.Row>(path: Path, patch: pages.Patch) -> Table<R> {
  Table.new<R>(io.open_to_write(path, create: false), patch.size)
}

// Opens the tables, and finishes a commit that was cut short.
pub fn open(folder: Path, saved: State) -> Files {
  nodes = open_table<Node>("{folder}/participants.pages", saved.participants)
  opened = Files {
    folder,
    slots: open_table<Slot>("{folder}/sample.pages", saved.slots),
    participants: Participants.new(nodes),
    placements: open_table<Placement>("{folder}/placements.pages", saved.placements),
  }

  if saved.is_pending { opened.publish(saved) }
  opened
}

pub fn Files.rows_in_memory(self) -> Int {
  @slots.staged_rows() + @participants.rows_in_memory() + @placements.staged_rows()
}

// Makes the ledger and the staged rows durable together. After a failure, open the files anew.
pub fn Files.commit(edit self, ledger: Ledger) {
  pending = State {
    ledger,
    slots: @slots.take_patch(),
    participants: @participants.take_patch(),
    placements: @placements.take_patch(),
  }

  @publish(pending)
}

// Recovery saves the pending state again too, since one that can be read may not be durable yet.
fn Files.publish(self, pending: State) {
  state.save(@folder, pending)

  @slots.write(pending.slots)
  @participants.nodes.drop_new_pages(pending.participants)
  @participants.nodes.write(pending.participants)
  @placements.drop_new_pages(pending.placements)
  @placements.write(pending.placements)

  state.save(@folder, pending.settled())
}
