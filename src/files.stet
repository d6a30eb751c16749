// The files in a sample's folder, and the one order in which they're changed.
import io
import ./pages { Table }
import ./slots { Slot }
import ./state { Ledger, State }

pub type Files { folder: Path, pub slots: Table<Slot> }

// Makes the tables' files. They aren't a sample until a first commit has saved its state.
pub fn Files.create(folder: Path, capacity: Size) -> Files {
  sample = io.open_to_write("{folder}/sample.pages")
  pages.reserve<Slot>(sample, capacity)
  Files { folder, slots: Table.new<Slot>(sample, 0) }
}

// Opens the tables, and finishes a commit that was cut short.
pub fn Files.open(folder: Path, saved: State) -> Files {
  sample = io.open_to_write("{folder}/sample.pages", create: false)
  files = Files { folder, slots: Table.new<Slot>(sample, saved.slots.size) }

  // This saves the state again too, since one that can be read may not be durable yet.
  if saved.is_pending { files.publish(saved) }
  files
}

pub fn Files.staged_rows(self) -> Int { @slots.staged_rows() }

// Makes the ledger and the staged rows durable together. After a failure, open the files anew.
pub fn Files.commit(edit self, ledger: Ledger) {
  pending = State { ledger, slots: @slots.take_patch() }
  @publish(pending)
}

fn Files.publish(self, pending: State) {
  state.save(@folder, pending)
  @slots.write(pending.slots)
  state.save(@folder, pending.settled())
}
