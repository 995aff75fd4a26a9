// The journal holds one committed transaction, as the new contents of each page that it changes.
// Writing those pages again does no harm, so a recovery that's killed can simply start over.
must not panic

import bytes { Bytes }
import crc
import ./pages { Damage, Header, Page, PageNumber }

pub data Journal { before: Header, after: Header, changed: Map<PageNumber, Page> }

Journal is Bytes

pub fn Journal.encode(self) -> List<u8> {
  var saved = bytes.encode(self)
  saved.put_le32(crc.crc32c(0, saved))
  saved
}

// A journal only gets its name once all of it is on the disk. So a bad one wasn't cut short by a
// kill, and it can't be thrown away: some of its pages may already be in the hash file.
pub fn Journal.decode(saved: [u8]) -> Journal {
  if saved.size >= 4 {
    body = saved[..saved.size - 4]
    if saved.load_le32(body.size) == crc.crc32c(0, body)
        and bytes.try_decode<Journal>(body) is some(journal) {
      return journal
    }
  }

  fail Damage { problem: "the journal is unreadable" }
}

// Whether the journal may be replayed on a file with this header, which is none if it's torn. One
// that's left over from an earlier state, as after a careless restore from a backup, could bring
// back a revoked code.
pub fn Journal.belongs_to(self, header: Header?) -> Bool {
  header is none or header == @before or header == @after
}

test "a journal reads back as it was written, unless it's changed or cut" (
  journal: Journal,
  position: u16,
) {
  var saved = journal.encode()
  expect Journal.decode(saved) == journal

  at = position % saved.size
  expect Journal.decode(saved[..at]) fails Damage { .. }
  saved[at] ^= 1
  expect Journal.decode(saved) fails Damage { .. }
}
