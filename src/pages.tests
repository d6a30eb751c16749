import io
import system { FakeDisk }

with Fs, Disk, FileInfo, FileControl = FakeDisk.new()

// Three of these fit in a page, with room left over.
data Wide { value: u8 }

Wide is Row {
  row_bytes = 1200
  fn write(self, edit zeroed: [u8]) { zeroed.fill(@value) }
  fn read(bytes: [u8]) -> Wide? { Wide { value: bytes[0] } }
}

const first_commit = Stamp { commit: 1 }

fn Table.flush(edit self) { @write(@take_patch(), first_commit) }

fn values_of(rows: Table<Wide>) -> List<u8> {
  var values = List<u8>()
  rows.each_row(row => values.push(row.value))
  values
}

fn table_of(values: [u8]) -> Table<Wide> {
  var rows = Table.new<Wide>(io.open_to_write("rows"), 0)
  for value in values { _ = rows.push(Wide { value }) }
  rows.flush()
  rows
}

type Step = push(u8) | set(u8, u8) | flush | flush_twice

test "a table agrees with a plain list" (steps: List<Step>) {
  var model = List.filled(20, u8(7)), rows = table_of(model)
  for step in steps {
    match step {
      :push(value) => {
        expect rows.push(Wide { value }) == model.size
        model.push(value)
      }
      :set(index, value) => {
        rows.set(Int(index) % model.size, Wide { value })
        model[Int(index) % model.size] = value
      }
      :flush => rows.flush()
      :flush_twice => {
        patch = rows.take_patch()
        rows.write(patch, first_commit)
        rows.write(patch, first_commit)
      }
    }

    for index, value in model { expect rows.get(index).value == value }
  }

  rows.flush()
  expect values_of(rows) == model
  expect Fs.files["rows"].size == (1 + model.size.ceil_div(3)) * 4096
}

const stamp = (0, 1)

// The first page and the number of pages of each write, from the given one on.
fn page_writes(since: Size) -> List<(Int, Int)> {
  Disk.write_at.calls[since..].map(call => {
    expect call.args.at % page_bytes == 0 and call.args.data.size % page_bytes == 0
    (call.args.at / page_bytes, call.args.data.size / page_bytes)
  })
}

test "changed pages are written once, in order, and neighbors together" {
  var rows = table_of(List.filled(30, u8(0)))
  since = Disk.write_at.calls.size
  for index in [29, 4, 15, 0, 5, 16, 4] { rows.set(index, Wide { value: 1 }) }
  expect page_writes(since).is_empty()

  rows.flush()
  expect page_writes(since) == [(1, 2), (6, 1), (10, 1), stamp]
}

test "a table that's longer than one run is written and read in several" {
  values = List.filled_by(800, index => u8(index % 251))
  rows = table_of(values)
  expect page_writes(0) == [(1, 256), (257, 11), stamp]
  expect values_of(rows) == values
}

test "a row that's changed, moved, zeroed or cut off is reported" {
  var rows = table_of([1, 2, 3])
  second = 4096 + 1200
  var bytes = copy Fs.files["rows"]
  match each(0..4) {
    0 => bytes[second + 300] ^= 1
    1 => bytes.copy_items(4096, second, 1200)
    2 => bytes[second..second + 1200].fill(0)
    else => bytes.truncate(second + 1199)
  }

  Fs.write_file("rows", bytes)
  expect rows.get(0).value == 1
  expect rows.get(1) fails Damaged { .. }
  expect values_of(rows) fails Damaged { .. }
}

test "a scan that's canceled doesn't read on to the end" {
  rows = table_of(List.filled(3 * max_run_pages + 1, u8(7)))
  var visited = 0
  expect tasks.limit_waits(1s, () => rows.each_row(_ => {
    visited += 1
    _ = tasks.sleep(1s)
  })) fails io.Error { reason: :canceled, .. }

  expect visited < rows.size
}
