// Exports. A file is saved straight from the sample. Any other output has a reader, who may never
// read, so it's sent from a copy once the sample has been closed.
import csv
import file_changes
import file_details
import io
import sockets { Signals }
import ./pairing { Capacity }
import ./slots { Trial }
import ./store { Store }

pub type Refusal = inside_sample | no_room_for_copy(cause: io.Error)

// A sample in which no withdrawal is unfinished or stuck.
type Exportable { sample: Store }
  claim @sample.may_export()

// Prints the sample as CSV, or sends it to `out`. With a limit, it picks only that many trials.
pub fn write(folder: Path, out: Path?, limit: Capacity?) {
  if out is some(path) {
    target = saved_at(path)
    if io.is_within(target, folder) { fail Refusal.inside_sample }
    if io.stat_no_follow(target)?.kind is none | some(:file) { return save(folder, path, limit) }
  }

  csv_file = private_copy(folder, limit)
  io.save_or_print(out, add => csv_file.read_with(add))
}

// Returns the file that a save would write, even through a link to a name that's still free.
fn saved_at(out: Path) -> Path {
  // No save follows a link that's denied, such as one to standard output.
  file_details.resolve_link(out) catch io.Error { reason: :denied, .. } { out }
}

// A save writes to a hidden file first. A signal would leave that, so it cancels the save instead,
// and ends the program afterward.
fn save(path: Path, out: Path, limit: Capacity?) {
  claim never uses Stdout
  claim never uses Log except [store.open]

  folder = store.find(path)
  opened = Exportable { sample: store.open(folder, :export) }
  (_, received) = sockets.until_signal([:int, :term, :hup, :quit], forever, () => {
    // Unlike `io.save_or_print`, this refuses a pipe that has just taken the file's name.
    io.save_with(out, add => opened.add_csv(limit, add)) catch io.Error { reason: :canceled, .. } {}
  })

  if received is some(signal) { Signals.exit_with_signal(signal) }
}

fn private_copy(path: Path, limit: Capacity?) -> io.File {
  claim never uses Stdout
  claim never uses Log except [store.open]

  folder = store.find(path)
  opened = Exportable { sample: store.open(folder, :export) }
  {
    file = opened.sample.create_unnamed_file()
    file_changes.write_from(
      file,
      0,
      (edit writer) => opened.add_csv(limit, line => writer.add(line)),
    )
    file
  } catch io.Error(cause) {
    if cause.reason is :full | :too_large { fail Refusal.no_room_for_copy(cause) }
    fail cause
  }
}

fn Exportable.add_csv(self, limit: Capacity?, add: fn([u8]) fails io.Error) {
  add("trial,participant,data\n")
  var line = ""
  match limit {
    none => @sample.each_trial(trial => add_row(trial, edit line, add))
    some(most) => @sample.each_picked_trial(most, trial => add_row(trial, edit line, add))
  }
}

// `line` is a buffer that the rows share.
fn add_row(trial: Trial, edit line: Text, add: fn([u8]) fails io.Error) {
  line.clear()
  csv.add_exact_row(edit line, ["{trial.number}", "{trial.participant}", trial.data], ',', :lf)
  add(line)
}
