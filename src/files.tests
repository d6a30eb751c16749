import system { FakeDisk }
import ./pairing

with Fs, Disk, FileInfo, FileControl = FakeDisk.new()

type Backup = Map<Text, List<u8>>

fn folder() -> io.Folder { io.Folder.open_or_create("s") }

fn saved_state() -> State { state.load(folder()) else panic("it was created") }

// Makes this many commits, and returns what the folder held after each.
fn more_commits(count: Int, ledger: Ledger) -> List<Backup> {
  var backups = List<Backup>()
  for _ in 0..count {
    var opened = open(folder(), saved_state())
    opened.commit(ledger, folder())
    backups.push(Fs.files)
  }

  backups
}

// Makes a sample with five commits, and returns what its folder held after each, from the first.
fn five_commits(seed: Int = 1) -> List<Backup> {
  ledger = Ledger { seed, counts: pairing.Counts.new(3) }
  create(folder(), ledger)
  first: List<Backup> = [Fs.files]
  first + more_commits(4, ledger)
}

fn restore(backup: Backup) {
  for path, contents in backup { Fs.write_file(path, contents) }
}

test "a file has to be from the state's commit, or from the one before if that's pending" {
  (name, stamp, is_pending) = (each(table_names), each(1..=5), each(false, true))
  backups = five_commits()
  restore(backups[3])
  Fs.write_file("s/{name}", backups[stamp - 1]["s/{name}"])
  saved = State { ..saved_state(), is_pending }
  state.save(folder(), saved)
  expect saved.commit == 4

  if stamp == 4 or (stamp == 3 and is_pending) {
    expect open(folder(), saved) succeeds
    expect Fs.files == backups[3]
  } else {
    // Nothing may be written, since a new stamp would let the file pass the next time.
    before = copy Fs.files
    problem = "it isn't from the same commit as the state file"
    expect open(folder(), saved) fails Damaged { file: "s/{name}", problem }
    expect Fs.files == before
  }
}

test "a torn stamp is only written again while a commit is pending" {
  (name, is_pending) = (each(table_names), each(false, true))
  latest = five_commits()[4]
  var torn = copy latest["s/{name}"]
  torn[0] ^= 1
  Fs.write_file("s/{name}", torn)

  saved = State { ..saved_state(), is_pending }
  if is_pending {
    expect open(folder(), saved) succeeds
    expect Fs.files == latest
  } else {
    expect open(folder(), saved) fails Damaged { .. }
  }
}

// Where a file that's put into the folder may have come from.
type FileOrigin = same_history | copy_of_commit_2 | other_sample

// Returns what such a folder held after each of five commits. Those of `ours` are the same history.
fn backups_from(origin: FileOrigin, ours: [Backup]) -> List<Backup> {
  match origin {
    :same_history => copy ours
    :other_sample => {
      io.remove_tree("s")
      five_commits(seed: 2)
    }
    :copy_of_commit_2 => {
      restore(ours[1])
      ours[..2] + more_commits(3, Ledger { ..saved_state().ledger, withdrawals: 1 })
    }
  }
}

test "a file is only used if it has every commit of this folder that the journal doesn't" {
  (name, origin, commit) = (each(table_names), each(FileOrigin.all), each(1..=5))
  (is_torn, is_pending, is_open) = (each(false, true), each(false, true), each(false, true))
  ours = five_commits()
  var stranger = copy backups_from(origin, ours)[commit - 1]["s/{name}"]
  if is_torn { stranger[0] ^= 1 }

  // Commit 4 is settled or pending, or else a command that has the files open is about to make it.
  restore(ours[if is_open { 2 } else { 3 }])
  saved = State { ..saved_state(), is_pending }
  is_used = {
    if not is_open { Fs.write_file("s/{name}", stranger) }
    var opened = open(folder(), saved)
    if is_open {
      io.open_to_write("s/{name}").write_at(0, stranger)
      opened.commit(Ledger { ..saved.ledger, withdrawals: 2 }, folder())
    }

    true
  } catch Damaged(_) {
    false
  }

  // A commit 4 that's made here isn't the backups' commit 4, but once torn, it looks the same.
  fits = origin is :same_history and match commit {
    3 => is_pending or is_open
    4 => if is_open { is_torn } else { is_pending or not is_torn }
    else => false
  }

  expect is_used == fits
  if not is_used { expect open(folder(), saved_state()) fails Damaged { .. } }
}
