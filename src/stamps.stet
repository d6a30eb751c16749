// How a table's file says which commit it's from.
//
// A number isn't enough, since other samples have the same ones, and so do copies of this one that
// have gone their own way. So each commit also has a random mark. A file has the marks of its last
// two commits, which take turns at two places. That way, a stamp that's torn still has one of them.
import crc

// A commit has a mark of 0 if it was made by a version that had no marks.
pub type Marks = [u32; 2]

pub data Stamp { commit: Size = 0, marks: Marks = [0, 0] }

pub fn Stamp.next(self) -> Stamp {
  claim result.commit == @commit + 1 and result.marks[@commit % 2] == @marks[@commit % 2]

  var marks = @marks
  marks[(@commit + 1) % 2] = u32(Random.below(1 << 32))
  Stamp { commit: @commit + 1, marks }
}

// What a file has for a stamp. `commit` is none if that doesn't match its checksum.
pub data Found { commit: Size? = none, marks: Marks = [0, 0] }

// A pending commit may have stamped a file or not, or have been cut short while it did.
pub fn Found.belongs_with(self, stamp: Stamp, is_pending: Bool) -> Bool {
  spec is_same = @commit == stamp.commit and @marks == stamp.marks
  claim if is_same { result }

  // A file never comes from a later commit, or lacks one that the journal can't write again.
  claim if result and @commit is some(commit) { is_same or commit == stamp.commit - 1 }
  claim if result and not is_pending { is_same }

  // Even if its stamp is torn, it has had this folder's commit before that one.
  claim if result {
    @marks[(stamp.commit + 1) % 2] == stamp.marks[(stamp.commit + 1) % 2]
  }

  if @commit == stamp.commit { return @marks == stamp.marks }

  earlier = (stamp.commit + 1) % 2
  is_pending
    and (@commit is none or @commit == stamp.commit - 1)
    and @marks[earlier] == stamp.marks[earlier]
}

// A stamp is its commit (8 bytes), its checksum (4) and its marks (8).
pub const stamp_bytes = 20

fn checksum(bytes: [u8]) -> u32 {
  of_commit = crc.crc32c(0, bytes[..8])
  marks = bytes[12..stamp_bytes]

  // A stamp from before there were marks has zeros in their place, which its checksum leaves out.
  if marks.all(byte => byte == 0) { of_commit } else { crc.crc32c(of_commit, marks) }
}

pub fn Stamp.write(self, edit bytes: [u8]) {
  bytes.store_le64(0, u64(@commit))
  for at, mark in @marks { bytes.store_le32(12 + 4 * at, mark) }
  bytes.store_le32(8, checksum(bytes))
}

pub fn Found.read(bytes: [u8]) -> Found {
  marks = [bytes.load_le32(12), bytes.load_le32(16)]
  if bytes.load_le32(8) != checksum(bytes) { return Found { marks } }
  Found { commit: Size.of(bytes.load_le64(0)), marks }
}

fn encoded(stamp: Stamp) -> [u8; stamp_bytes] {
  var bytes = [u8(0); stamp_bytes]
  stamp.write(edit bytes)
  bytes
}

test "a stamp reads back as it was written" (stamp: Stamp) {
  expect Found.read(encoded(stamp)) == Found { commit: stamp.commit, marks: stamp.marks }
}

test "a torn stamp passes, whatever becomes of the bytes that were changing" (
  commit: u32,
  marks: Marks,
  noise: [u8?; stamp_bytes],
) {
  before = Stamp { commit, marks }
  after = before.next()
  var torn = encoded(before)
  for at, byte in encoded(after) {
    if torn[at] != byte { torn[at] = noise[at] else byte }
  }

  expect Found.read(torn).belongs_with(after, is_pending: true)
}

test "a torn commit number and a torn mark don't cancel out in the checksum" {
  after = Stamp { commit: 12, marks: [12, 0] }
  var torn = encoded(after)
  (torn[0], torn[12]) = (0, 0)
  expect Found.read(torn).belongs_with(after, is_pending: true)
}
