// Reads the platform's event log, a row at a time.
import csv
import streams
import ./log_source
import ./slots { ParticipantId, Trial, TrialData, TrialNumber }
import ./store { Event }

const header: List<Text> = ["event", "trial", "participant", "data"]
const max_row_bytes = 1000  // without its line ending

// A problem holds nothing of its row, so no message can quote a trial's data.
pub table Problem   | message: Str {
  no_header         | "the log has to begin with the header event,trial,participant,data"
  too_long          | "the row is over 1,000 bytes"
  unfinished        | "the last row has no line ending, and may be half written"
  unclosed_quote    | "the last row has a quote that isn't closed, and may be half written"
  not_utf8          | "the row isn't UTF-8"
  not_csv           | "the row has a misplaced quote or carriage return"
  wrong_cell_count  | "the row doesn't have four cells"
  unknown_event     | "the event isn't trial or withdrawal"
  bad_trial         | "the trial isn't a number from 1 up, in plain digits"
  bad_participant   | "the participant isn't a number from 0 to 9223372036854775807, in plain digits"
  data_too_long     | "the data is over 106 bytes"
  filled_withdrawal | "a withdrawal's trial and data have to be empty"
}

// `line` is where the row begins, counting every line from 1.
pub data Row { line: Int, event: Event }
pub data BadRow { line: Int, problem: Problem }

pub type Reader {
  source: log_source.Source,
  input: streams.Buffer,
  rows: csv.LineReader,
  lines_read: Int = 0,
  has_header: Bool = false,
}

// Reads standard input if there's no path. This doesn't wait for a writer.
pub fn open(path: Path?) -> Reader {
  var rows = csv.line_reader(',')
  rows.reread_after_error = true  // Otherwise a misplaced quote could wait for one that closes it.
  Reader { source: log_source.open(path), input: streams.Buffer.new(), rows }
}

// Returns none at the log's end. If a time limit interrupts this, it can be called again.
pub fn Reader.next(edit self) -> Row? {
  while @read_cells() {
    line = @rows.line
    if @has_header {
      return Row {
        line,
        event: parse_event(@rows.row) catch problem { fail BadRow { line, problem } },
      }
    }

    if @rows.row != header { fail BadRow { line, problem: :no_header } }
    @has_header = true
  }

  if not @has_header { fail @bad_row(:no_header) }
  none
}

// Reads the next row into `rows.row`, or returns false at the log's end.
fn Reader.read_cells(edit self) -> Bool {
  while @wait_for_line() is some(size) {
    result = @rows.add_line(@input.buffered()[..size])
    @input.skip(size)
    @lines_read += 1
    match result {
      :row => return true
      :need_input => {}
      :invalid(:invalid_utf8) => fail BadRow { line: @rows.line, problem: :not_utf8 }
      :invalid(_) => fail BadRow { line: @rows.line, problem: :not_csv }
    }
  }

  if not @input.buffered().is_empty() { fail @bad_row(:unfinished) }
  if @rows.is_mid_row() { fail @bad_row(:unclosed_quote) }
  false
}

// Returns the size of the next line with its ending, or none if the input ends first. A row that's
// too long is refused without waiting for the rest of it.
fn Reader.wait_for_line(edit self) -> Size? {
  loop {
    buffered = @input.buffered()
    (line, rest) = buffered.cut('\n')
    row_bytes = @rows.unfinished_lines().size + (line.strip_suffix("\r") else line).size
    if row_bytes > max_row_bytes { fail @bad_row(:too_long) }
    if rest is not none { return line.size + 1 }

    wanted = buffered.size + 1
    if @input.fill(wanted, () => @source.next_chunk()) < wanted { return none }
  }
}

// Blames the row that's still being read.
fn Reader.bad_row(self, problem: Problem) -> BadRow {
  BadRow { line: if @rows.is_mid_row() { @rows.line } else { @lines_read + 1 }, problem }
}

fn parse_event(cells: [Text]) -> Event {
  [event, trial, participant, data] = cells else fail Problem.wrong_cell_count
  match event {
    "trial" => :trial(Trial {
      number: parse_trial_number(trial),
      participant: parse_participant(participant),
      data: TrialData.of(data) else fail Problem.data_too_long,
    })
    "withdrawal" => {
      if trial != "" or data != "" { fail Problem.filled_withdrawal }
      :withdrawal(parse_participant(participant))
    }
    else => fail Problem.unknown_event
  }
}

// A number that's too large is read as the largest, so that it's refused as a gap like any other.
fn parse_trial_number(cell: Str) -> TrialNumber {
  number = cell.bytes.parse_size_clamped() else fail Problem.bad_trial
  TrialNumber.of(number) else fail Problem.bad_trial
}

fn parse_participant(cell: Str) -> ParticipantId {
  number = cell.parse_digits(10) else fail Problem.bad_participant
  ParticipantId.of(number) else fail Problem.bad_participant
}
