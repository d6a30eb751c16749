import system { FakeDisk }
import ./pairing

with Fs, Disk, FileInfo, FileControl = FakeDisk.new()

fn folder() -> io.Folder { io.Folder.open_or_create("s") }

fn saved_state() -> State { state.load(folder()) else panic("it was created") }

// Makes a sample with five commits, and returns what its folder held after each, from the first.
fn five_commits() -> List<Map<Text, List<u8>>> {
  ledger = Ledger { seed: 1, counts: pairing.Counts.new(3) }
  create(folder(), ledger)
  var backups: List<Map<Text, List<u8>>> = [Fs.files]
  for _ in 2..=5 {
    var opened = open(folder(), saved_state())
    opened.commit(ledger)
    backups.push(Fs.files)
  }

  backups
}

test "a file has to be from the state's commit, or from the one before if that's pending" {
  (name, stamp, is_pending) = (each(table_names), each(1..=5), each(false, true))
  backups = five_commits()
  for path, contents in backups[3] { Fs.write_file(path, contents) }
  Fs.write_file("s/{name}", backups[stamp - 1]["s/{name}"])
  saved = State { ..saved_state(), is_pending }
  state.save(folder(), saved)
  expect saved.commit == 4

  if stamp == 4 or (stamp == 3 and is_pending) {
    expect open(folder(), saved) succeeds
    expect Fs.files == backups[3]
  } else {
    // Nothing may be written, since a new stamp would let the file pass the next time.
    before = copy Fs.files
    problem = "it isn't from the same commit as the state file"
    expect open(folder(), saved) fails Damaged { file: "s/{name}", problem }
    expect Fs.files == before
  }
}

test "a torn stamp is only written again while a commit is pending" {
  (name, is_pending) = (each(table_names), each(false, true))
  latest = five_commits()[4]
  var torn = copy latest["s/{name}"]
  torn[0] ^= 1
  Fs.write_file("s/{name}", torn)

  saved = State { ..saved_state(), is_pending }
  if is_pending {
    expect open(folder(), saved) succeeds
    expect Fs.files == latest
  } else {
    expect open(folder(), saved) fails Damaged { .. }
  }
}
