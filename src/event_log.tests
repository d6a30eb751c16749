import system { FakeDisk }
import ./helpers { log_header }

with Fs, Disk, FileInfo, FileControl = FakeDisk.new()

// Returns a log's rows, and the bad one that stopped it.
fn read_log(contents: [u8]) -> (List<Row>, BadRow?) {
  Fs.write_file("log.csv", contents)
  var log = open("log.csv"), rows = List<Row>()
  {
    while log.next() is some(row) { rows.push(row) }
  } catch BadRow(bad) {
    return (rows, bad)
  }

  (rows, none)
}

fn trial_row(line: Int, number: Int, participant: Int, data: Str) -> Row {
  Row { line, event: :trial(Trial { number, participant, data }) }
}

test "events read back as they were written, each with the line where it begins" (
  written: List<(Event, Bool, Bool)>,
  has_mark: Bool,
) {
  var log = if has_mark { "\u{feff}{log_header}" } else { "{log_header}" }, expected = List<Row>()
  for (event, is_crlf, follows_blank) in written {
    ending = if is_crlf { "\r\n" } else { "\n" }
    if follows_blank { log.add(ending) }
    expected.push(Row { line: log.count("\n") + 1, event })
    log.add(match event {
      :trial(trial) =>
        "trial,{trial.number},{trial.participant},\"{trial.data.replace(`"`, `""`)}\""
      :withdrawal(participant) => "withdrawal,,{participant},"
    })

    log.add(ending)
  }

  expect read_log(log) == (expected, none)
}

test "data is kept as it is, and measured once it's unquoted" {
  data =
    each("", " a ", "a\r\n\r\n\nb\r", "\u{feff}a", "\u{0}", "\nwithdrawal,,1,\n", `"`.repeat(106))
  expect read_log("{log_header}trial,1,0,\"{data.replace(`"`, `""`)}\"\n")
    == ([trial_row(2, 1, 0, data)], none)
}

test "any cell may be quoted, and blank lines may come before the header" {
  log = "\u{feff}\r\n\n\"event\",trial,participant,data\n\"trial\",\"01\",\"007\", a \n"
  expect read_log(log) == ([trial_row(4, 1, 7, " a ")], none)
}

test "a log without its header gives no rows" {
  log = each(
    "",
    "withdrawal,,1,\n",
    "event,trial,participant\n",
    " {log_header}",
    "\u{feff}\u{feff}{log_header}",
  )
  expect read_log(log) == ([], BadRow { line: 1, problem: :no_header })
}

const bad_rows: List<(Text, Problem)> = [
  (" ", :wrong_cell_count),
  (`""`, :wrong_cell_count),
  ("trial,2,1", :wrong_cell_count),
  ("trial,2,1,a,b", :wrong_cell_count),
  (",,,", :unknown_event),
  ("Trial,2,1,a", :unknown_event),
  ("\u{feff}trial,2,1,a", :unknown_event),
  ("event,trial,participant,data", :unknown_event),
  ("trial,,1,a", :bad_trial),
  ("trial,00,1,a", :bad_trial),
  ("trial,+2,1,a", :bad_trial),
  ("trial, 2,1,a", :bad_trial),
  ("trial,2_0,1,a", :bad_trial),
  ("trial,99999999999999999999999x,1,a", :bad_trial),
  ("trial,2,,a", :bad_participant),
  ("trial,2,-0,a", :bad_participant),
  ("withdrawal,,9223372036854775808,", :bad_participant),
  ("withdrawal,,18446744073709551617,", :bad_participant),
  ("withdrawal,2,1,", :filled_withdrawal),
  ("withdrawal,,1, ", :filled_withdrawal),
  ("trial,2,1,a{"é".repeat(53)}", :data_too_long),
  (`trial,2,1,a 5" nail`, :not_csv),
  ("trial,2,1,\"a\nb\"c", :not_csv),
  ("trial,2,1,a\rb", :not_csv),
  ("trial,2,1,a\r\r", :not_csv),
  ("trial,2,1,\"{"\n".repeat(1000)}\"", :too_long),
]

test "a bad row ends the log, and is blamed on the line where it begins" {
  (row, problem) = each(bad_rows)
  expect read_log("{log_header}trial,1,1,\"a\nb\"\n\n{row}\nwithdrawal,,1,\n")
    == ([trial_row(2, 1, 1, "a\nb")], BadRow { line: 5, problem })
}

test "a row has to be UTF-8" {
  log = concat([log_header, "trial,1,1,\"a\n", [u8(0xc3)], "\"\n"])
  expect read_log(log) == ([], BadRow { line: 2, problem: :not_utf8 })
}

test "wherever a last row is cut short, it's bad" {
  row = each("withdrawal,,42,\r\n", "trial,1,42,\"é\n\"\"\"\r\n")
  for size in 1..row.size {
    problem: Problem = if row[size - 1] == '\n' { :unclosed_quote } else { :unfinished }
    expect read_log(concat([log_header, row.bytes[..size]])) == ([], BadRow { line: 2, problem })
  }
}

test "a row may have 1,000 bytes before its line ending, and no more" {
  ending = each("\n", "\r\n")
  (cell, data) = each(("abcdef", "abcdef"), ("\"a\r\nb\"", "a\r\nb"))
  rest = "{"0".repeat(984)}1,1,{cell}"
  expect "trial,{rest}".size == 1000
  expect read_log("{log_header}trial,{rest}{ending}") == ([trial_row(2, 1, 1, data)], none)
  expect read_log("{log_header}trial,0{rest}{ending}")
    == ([], BadRow { line: 2, problem: :too_long })
}

test "whatever follows a good row, that row is read" (noise: List<u8>) {
  (rows, bad) = read_log(concat([log_header, "trial,1,1,a\n", noise]))
  expect rows.first() == trial_row(2, 1, 1, "a")
  if bad is some(row) { expect row.line >= 3 }
}
