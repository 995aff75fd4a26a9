// The journal holds one committed transaction, as the new contents of each page that it changes.
// Writing those pages again does no harm, so a recovery that's killed can simply start over.
// formats.stet says which yards get which of its two forms.
must not panic

import bytes { Bytes }
import crc
import ./addressing { BucketCount }
import ./pages { Damage, Header, Page, PageCount, PageNumber, Sheet, no_sheet }

pub data Journal { before: Header, after: Header, changed: Map<PageNumber, Page> }

// For a while, a journal also had a field `replaced`, with the checksums of the pages that it wrote
// over. That has nothing to do with the command `replace`. A field that isn't known is refused, so
// both forms list it as removed, and a journal that such a program left can still be finished.
Journal is Bytes { removed = ["replaced"] }

// A yard with no id may be shared with an older program, which refuses a field that it doesn't
// know. So such a yard's journals are saved in this form. Any other's checksum is inverted.
data OldJournal { before: OldHeader, after: OldHeader, changed: Map<PageNumber, Page> }

OldJournal is Bytes { removed = ["replaced"] }

data OldHeader {
  hash_key: [u8; 16],
  stamp: u64,
  buckets: BucketCount,
  pages: PageCount,
  entry_bytes: Size,
  has_unit_keys: Bool = false,
} where buckets < pages

// As in `Header`, the stamp is saved under the name that older programs know.
OldHeader is Bytes { stamp as "commits" }

fn OldHeader.of(header: Header) -> OldHeader {
  OldHeader {
    hash_key: header.hash_key,
    stamp: header.stamp,
    buckets: header.buckets,
    pages: header.pages,
    entry_bytes: header.entry_bytes,
    has_unit_keys: header.has_unit_keys,
  }
}

fn OldHeader.header(self) -> Header {
  Header {
    hash_key: @hash_key,
    stamp: @stamp,
    buckets: @buckets,
    pages: @pages,
    entry_bytes: @entry_bytes,
    has_unit_keys: @has_unit_keys,
  }
}

// The pages that a file with these has after the journal is replayed on it.
pub spec fn Journal.replayed_on(self, stored: [Sheet]) -> [Sheet] {
  range_list(0, @after.pages).map(number => {
    if @changed.get(number) is some(page) { return page.sheet() }
    if 0 < number < @before.pages { stored.get(number) else no_sheet() } else { no_sheet() }
  })
}

pub fn Journal.encode(self) -> List<u8> {
  has_id = @before.has_id or @after.has_id
  var saved = if has_id {
    bytes.encode(self)
  } else {
    bytes.encode(OldJournal {
      before: OldHeader.of(@before),
      after: OldHeader.of(@after),
      changed: @changed,
    })
  }

  checksum = crc.crc32c(0, saved)
  saved.put_le32(if has_id { ~checksum } else { checksum })
  saved
}

// A journal only gets its name once all of it is on the disk. So a bad one wasn't cut short by a
// kill, and it can't be thrown away: some of its pages may already be in the hash file.
pub fn Journal.decode(saved: [u8]) -> Journal {
  if saved.size >= 4 {
    body = saved[..saved.size - 4]
    (stored, checksum) = (saved.load_le32(body.size), crc.crc32c(0, body))
    if stored == ~checksum and bytes.try_decode<Journal>(body) is some(journal) { return journal }
    if stored == checksum
        and bytes.try_decode<OldJournal>(body) is some(OldJournal { before, after, changed }) {
      return Journal { before: before.header(), after: after.header(), changed }
    }
  }

  fail Damage { problem: "the journal is unreadable" }
}

pub proof fn a_journal_reads_back(journal: Journal) {
  claim Journal.decode(journal.encode()) == journal
}

test "a journal reads back as it was written, unless it's changed or cut" (
  journal: Journal,
  position: u16,
) {
  var saved = journal.encode()
  expect Journal.decode(saved) == journal

  at = position % saved.size
  expect Journal.decode(saved[..at]) fails Damage { .. }
  saved[at] ^= 1
  expect Journal.decode(saved) fails Damage { .. }
}
