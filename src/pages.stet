// A file of fixed-size rows that is only ever written in whole pages, in page order.
//
// Changes are staged in memory, and then taken out as a Patch. Writing a patch again does no harm,
// so a caller that saves it first can finish the job after a crash.
//
// Page 0 has only the stamp of the last commit that was written. It gives away a file that's from
// another time or another folder, whose rows would all match their checksums.
import crc
import io
import system
import tasks
import ./stamps { Stamp }

pub const page_bytes = 4096
const checksum_bytes = 4
const max_run_pages = 256  // the most pages that one call reads or writes

pub trait Row: Copy + Owned {
  const row_bytes: Int  // This includes the checksum, which `write` and `read` don't see.
  write(self, edit zeroed: [u8])
  read(bytes: [u8]) -> Self?
}

// A file doesn't hold what was written to it.
pub data Damaged { file: Text, problem: Text }

// Changed rows, in order and already encoded, and the table's size without them and with them.
pub data Patch { old_size: Size = 0, size: Size = 0, indexes: List<Size> = [], rows: List<u8> = [] }

pub fn Patch.settled(self) -> Patch { Patch { old_size: @size, size: @size } }

// The index of another row, if there is one.
pub data Link { row: Size? = none }

// A link takes 8 bytes.
pub fn Link.write(self, edit bytes: [u8], at: Size) {
  bytes.store_le64(at, if @row is some(row) { u64(row + 1) } else { 0 })
}

pub fn Link.read(bytes: [u8], at: Size) -> Link? {
  stored = bytes.load_le64(at)
  if stored == 0 { Link {} } else { Link { row: try Size.of(stored - 1) } }
}

// Two of the fields are only for proofs, which can't see into a file.
// - `rows`: what the table should hold, which is what it began with and each change since.
// - `reads_back`: whether each `get` so far has agreed with `rows`. Proofs about what's in a table
//   take this as a condition, and pages.tests checks it.
pub type Table<R: Row> {
  file: io.File,
  pub readonly size: Size,
  pub readonly staged: Map<Size, R>,
  old_size: Size,  // the size without the staged rows
  pub readonly rows: ProofOnly<List<R>>,
  pub readonly reads_back: ProofOnly<Bool>,
}
  claim if @reads_back { @rows.size == @size }

fn no_rows<R: Row>() -> ProofOnly<List<R>> { proof_only([]) }

// `rows` stands for what the file holds. It's never worked out, and a claim holds whatever it is.
pub fn Table.new<R: Row>(
  take file: io.File,
  size: Size,
  rows: ProofOnly<List<R>> = no_rows<R>(),
) -> Table<R> {
  claim result.size == size and result.staged.size == 0
  claim identical(result.rows, rows) and result.reads_back == (rows.size == size)

  Table {
    file,
    size,
    staged: Map(),
    old_size: size,
    rows,
    reads_back: proof_only(rows.size == size),
  }
}

fn rows_per_page<R: Row>() -> Int { page_bytes / R.row_bytes }

fn page_of<R: Row>(index: Int) -> Int { 1 + index / rows_per_page<R>() }

// No row crosses the end of a page.
fn offset_of<R: Row>(index: Int) -> Int {
  page_of<R>(index) * page_bytes + index % rows_per_page<R>() * R.row_bytes
}

fn pages_for<R: Row>(rows: Size) -> Int { 1 + rows.ceil_div(rows_per_page<R>()) }

// Empties the file, and gives it room for this many rows. The zeros are really written, since a
// block whose first sync fails can stay lost even when it's written again.
pub fn reserve<R: Row>(file: io.File, rows: Size) {
  claim if succeeds { io.File.sync returned _ }
  claim before io.File.write_at(_, _, bytes) { bytes.size <= 1 << 20 }

  file.resize(0)
  count = pages_for<R>(rows)
  if Disk.free_space(file.handle) is :ok(free) and free / page_bytes < count {
    fail file.error(:full)
  }

  zeros = List.filled(min(count, max_run_pages) * page_bytes, u8(0))
  for page in 0..count by max_run_pages {
    file.write_at(page * page_bytes, zeros[..min(count - page, max_run_pages) * page_bytes])
  }

  file.sync()
}

// The index is included, so that a row that's in the wrong place doesn't pass.
fn checksum(index: Size, contents: [u8]) -> u32 { crc.crc32c(u32.wrap(index), contents) }

fn write_stamp(file: io.File, stamp: Stamp) {
  var page = [u8(0); page_bytes]
  stamp.write(edit page)
  file.write_at(0, page)
}

pub fn read_stamp(file: io.File) -> stamps.Found {
  bytes = file.read_exact(0, stamps.stamp_bytes) else return stamps.Found {}
  stamps.Found.read(bytes)
}

// Fails unless the file belongs with this commit.
pub fn check_stamp(file: io.File, stamp: Stamp, is_pending: Bool) {
  claim if succeeds {
    any read_stamp(_) returned found { found.belongs_with(stamp, is_pending) }
  }

  if not read_stamp(file).belongs_with(stamp, is_pending) {
    fail Damaged { file: file.name, problem: "it isn't from the same commit as the state file" }
  }
}

fn encode<R: Row>(row: R, index: Size, edit zeroed: [u8]) {
  end = R.row_bytes - checksum_bytes
  row.write(edit zeroed[..end])
  zeroed.store_le32(end, checksum(index, zeroed[..end]))
}

pub fn Table.damaged_file(self, problem: Str) -> Damaged { Damaged { file: @file.name, problem } }

pub fn Table.damaged(self, index: Size, problem: Str) -> Damaged {
  @damaged_file("row {index} {problem}")
}

fn Table.decode(self, index: Size, bytes: [u8]) -> R {
  end = R.row_bytes - checksum_bytes
  if bytes.load_le32(end) != checksum(index, bytes[..end]) {
    fail @damaged(index, "doesn't match its checksum")
  }

  R.read(bytes[..end]) else fail @damaged(index, "isn't valid")
}

// Returns a row, with any change that's staged. The index may come from a link in a file.
pub fn Table.get(edit self, index: Size) -> R {
  claim identical(self, Table { ..old self, reads_back: @reads_back })
  claim if succeeds {
    index < @size and @reads_back == (old @reads_back and identical(result, @rows[index]))
  }

  row = @read(index)
  @reads_back = proof_only(@reads_back and identical(row, @rows[index]))
  row
}

// Like `get`, but proofs know nothing of the result.
pub fn Table.read(self, index: Size) -> R {
  if index >= @size { fail @damaged(index, "is past the end") }
  if @staged.get(index) is some(row) { return row }
  bytes = @file.read_exact(offset_of<R>(index), R.row_bytes) else fail @damaged(index, "is missing")
  @decode(index, bytes)
}

// Stages a row's replacement. This doesn't read the old row.
pub fn Table.set(edit self, index: Size, take row: R) {
  require index < @size

  claim @staged.has(index) and identical(@staged[index], old row)
  claim @reads_back == old @reads_back
  claim if @reads_back { identical(@rows, (old @rows).with_item_at(index, old row)) }

  @rows = proof_only(if @reads_back { @rows.with_item_at(index, row) } else { @rows })
  @staged[index] = row
}

// Stages a new last row, and returns its index.
pub fn Table.push(edit self, take row: R) -> Size {
  claim @staged.has(result) and identical(@staged[result], old row)
  claim result == old @size and @reads_back == old @reads_back
  claim identical(@rows, old @rows + [old row])

  @rows = proof_only(@rows + [row])
  @staged[@size] = row
  @size += 1
  @size - 1
}

pub fn Table.staged_rows(self) -> Size { @staged.size }

// Takes out the staged rows. The table mustn't be read until the patch has been written.
pub fn Table.take_patch(edit self) -> Patch {
  claim @staged.size == 0
  claim result.size == @size == old @size
  claim identical(@rows, old @rows) and @reads_back == old @reads_back

  var indexes = @staged.keys(), rows = List.filled(@staged.size * R.row_bytes, u8(0))
  indexes.sort_by_int(index => index)
  for at, index in indexes {
    encode(@staged[index], index, edit rows[at * R.row_bytes..(at + 1) * R.row_bytes])
  }

  @staged.clear()
  Patch { old_size: replace(edit @old_size, @size), size: @size, indexes, rows }
}

// Cuts off the pages that an earlier try at this patch added to a file that grows. If their sync
// failed, writing them again wouldn't be enough to save them.
pub fn Table.drop_new_pages(self, patch: Patch) {
  old_bytes = pages_for<R>(patch.old_size) * page_bytes
  if @file.size() > old_bytes { @file.resize(old_bytes) }
}

// Returns the end of the run that begins at `from`: the rows whose pages can go in one write.
fn run_end<R: Row>(indexes: [Size], from: Size) -> Size {
  first_page = page_of<R>(indexes[from])
  for at in from + 1..indexes.size {
    page = page_of<R>(indexes[at])
    if page > page_of<R>(indexes[at - 1]) + 1 or page >= first_page + max_run_pages { return at }
  }

  indexes.size
}

// Writes each page that the patch changes, once and in order, then the stamp, and syncs them.
pub fn Table.write(self, patch: Patch, stamp: Stamp) {
  claim if succeeds { io.File.sync returned _ }
  claim before io.File.write_at(_, _, _) { io.File.sync never called }
  claim before write_stamp(_, written) { check_stamp(_, written, true) returned _ }
  claim before io.File.write_at(_, _, bytes) { bytes.size <= 1 << 20 }

  var buffer = List.filled(max_run_pages * page_bytes, u8(0)), from = 0
  while from < patch.indexes.size {
    to = run_end<R>(patch.indexes, from)
    start = page_of<R>(patch.indexes[from]) * page_bytes
    edit run = buffer[..(page_of<R>(patch.indexes[to - 1]) + 1) * page_bytes - start]
    found = @file.read_at(start, edit run)
    run[found..].fill(0)  // These pages are new.
    for at in from..to {
      offset = offset_of<R>(patch.indexes[at]) - start
      run[offset..offset + R.row_bytes].copy_from(patch.rows[at * R.row_bytes..][..R.row_bytes])
    }

    @file.write_at(start, run)
    from = to
  }

  // If an old file was copied over this one since it was opened, a new stamp would hide that.
  check_stamp(@file, stamp, is_pending: true)
  write_stamp(@file, stamp)
  @file.sync()
}

// Visits every row in order, reading a run of pages at a time. A cancel stops it between runs.
pub fn Table.each_row<R, E>(self, visit: fn(R) fails E) {
  require @staged.is_empty()

  claim before io.File.read_at(_, _, into) { into.size <= 1 << 20 } except [visit]

  @scan(visit, damage => fail damage)
}

// Like `each_row`, but it goes on past a row that can't be read, unless `on_damage` fails.
pub fn Table.scan<R, E>(self, visit: fn(R) fails E, on_damage: fn(Damaged) fails E) {
  require @staged.is_empty()

  claim before io.File.read_at(_, _, into) { into.size <= 1 << 20 } except [visit, on_damage]

  var buffer = List.filled(max_run_pages * page_bytes, u8(0)), first = 0
  while first < @size {
    if not tasks.yield_now() { fail @file.error(:canceled) }

    end = min(first + max_run_pages * rows_per_page<R>(), @size)
    start = offset_of<R>(first)
    found = @file.read_at(start, edit buffer)
    for index in first..end {
      offset = offset_of<R>(index) - start
      row = {
        if offset + R.row_bytes > found { fail @damaged(index, "is missing") }
        @decode(index, buffer[offset..offset + R.row_bytes])
      } catch damage {
        on_damage(damage)
        continue
      }

      visit(row)
    }

    first = end
  }
}
