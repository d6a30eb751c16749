// Where things are in a sample's files, for the tests that damage them. These numbers aren't taken
// from the code, so that the tests notice a change that would break existing folders.
import server/scenarios { write_file }
import ./helpers { bytes_of }

// A table's file begins with a page for its stamp.
pub const first_row_at = 4096

pub table TableFile | file_name: Str       | row_bytes: Int {
  slots             | "sample.pages"       | 128
  participants      | "participants.pages" | 64
  placements        | "placements.pages"   | 20
}

// Returns where a row of the first page of rows begins.
pub fn TableFile.row_at(self, row: Int) -> Int { first_row_at + row * @row_bytes }

const byte_in_state = 10      // Any would do, since one checksum covers the file.
const byte_in_any_row = 4     // It's part of a number, so only a checksum can tell that it's wrong.
const last_placement_at = 48  // in a participant's row

// Rows count from 0. Participants have theirs in the order that they were first seen.
pub type Spot = state | row(TableFile, Int) | last_placement(participant_row: Int)

// Damages that spot in a sample, or puts it right again.
pub fn toggle(folder: Str, spot: Spot) {
  match spot {
    :state => invert_byte("{folder}/state", byte_in_state)
    :row(file, row) => invert_in_row(folder, file, row, byte_in_any_row)
    :last_placement(row) => invert_in_row(folder, :participants, row, last_placement_at)
  }
}

fn invert_in_row(folder: Str, file: TableFile, row: Int, at: Int) {
  invert_byte("{folder}/{file.file_name}", file.row_at(row) + at)
}

// Damages a byte, or puts it right again.
pub fn invert_byte(path: Str, at: Int) {
  var contents = bytes_of(path)
  contents[at] = ~contents[at]
  write_file(path, contents)
}

// Gives a sample all the slots of another sample.pages, and leaves its stamp.
pub fn replace_slots(folder: Str, other: [u8]) {
  path = "{folder}/sample.pages"
  write_file(path, bytes_of(path)[..first_row_at] + other[first_row_at..])
}
