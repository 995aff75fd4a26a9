// Helpers that the tests of several modules share.
import io
import ./pages { Header, Page }
import ./records { Code, Key, Record, Status, Unit }

// Seven entries with the longest code and unit fill a page, so a few dozen make the file overflow
// and split.
pub fn long_code(number: Int) -> Code { number.zero_pad(255) }
pub fn long_key(number: Int) -> Key { :code(long_code(number)) }
pub fn long_record(status: Status = :active) -> Record { Record { unit: long_unit, status } }
pub const long_unit: Unit = "u".repeat(255)

// Makes an empty yard as `pager.create` did before yards had ids.
pub fn create_old_yard(folder: Path, hash_key: [u8; 16]) {
  header = Header { hash_key, stamp: 0, buckets: 1, pages: 2, entry_bytes: 0 }
  io.make_folders(folder)
  io.save("{folder}/codes", header.encode() + Page.empty(0).encode(1, seed: 0))
}

// Garbles the header's first sector, as a power cut in its write can.
pub fn tear_header() {
  io.open_to_write("yard/codes").write_at(0, List.filled(512, u8(0xa5)))
}

// Makes a commit fail just after it has saved its journal, which is left in the folder. Returns a
// copy of that.
pub fn interrupt<E>(folder: Path, commit: fn() fails E | io.Error) -> List<u8> {
  Disk.resize.answer_next(:failed(:full))
  expect commit() fails io.Error { reason: :full, .. }
  io.read("{folder}/journal")
}
