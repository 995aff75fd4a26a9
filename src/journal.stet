// The journal holds one committed transaction, as the new contents of each page that it changes.
// Writing those pages again does no harm, so a recovery that's killed can simply start over.
must not panic

import bytes { Bytes }
import crc
import ./pages { Damage, Header, Page, PageNumber, Sheet, no_sheet }

pub data Journal { before: Header, after: Header, changed: Map<PageNumber, Page> }

Journal is Bytes { removed = ["replaced"] }

// The pages that a file with these has after the journal is replayed on it.
pub spec fn Journal.replayed_on(self, stored: [Sheet]) -> [Sheet] {
  range_list(0, @after.pages).map(number => {
    if @changed.get(number) is some(page) { return page.sheet() }
    if 0 < number < @before.pages { stored.get(number) else no_sheet() } else { no_sheet() }
  })
}

pub fn Journal.encode(self) -> List<u8> {
  var saved = bytes.encode(self)
  saved.put_le32(crc.crc32c(0, saved))
  saved
}

// A journal only gets its name once all of it is on the disk. So a bad one wasn't cut short by a
// kill, and it can't be thrown away: some of its pages may already be in the hash file.
pub fn Journal.decode(saved: [u8]) -> Journal {
  if saved.size >= 4 {
    body = saved[..saved.size - 4]
    if saved.load_le32(body.size) == crc.crc32c(0, body)
        and bytes.try_decode<Journal>(body) is some(journal) {
      return journal
    }
  }

  fail Damage { problem: "the journal is unreadable" }
}

pub proof fn a_journal_reads_back(journal: Journal) {
  claim Journal.decode(journal.encode()) == journal
}

test "a journal reads back as it was written, unless it's changed or cut" (
  journal: Journal,
  position: u16,
) {
  var saved = journal.encode()
  expect Journal.decode(saved) == journal

  at = position % saved.size
  expect Journal.decode(saved[..at]) fails Damage { .. }
  saved[at] ^= 1
  expect Journal.decode(saved) fails Damage { .. }
}
