// The only module that touches the disk. It reads the hash file's pages, and changes any number of
// them all at once or not at all.
//
// A transaction's pages stay in memory until `commit`, which
//   1. saves them as the journal, which appears whole or not at all. This is the moment of commit;
//   2. writes them into the hash file, and syncs it;
//   3. writes the new header, syncs that, and removes the journal.
// Whoever finds a journal finishes steps 2 and 3. A power cut can tear the header, and then nothing
// says whose the journal is. But step 2 is over by then, so such a journal never has to be trusted
// with a page.
//
// This file has the transactions, and the module's other jobs each have a part.
part opening, recovery, trust, turns

import codec
import file_details
import file_trees
import io
import siphash
import tasks
import ./journal { Journal }
import ./pages { Damage, Header, Page, PageNumber, Seed, Sheet, no_sheet, page_size }

// A view of the hash file that holds its lock until it's dropped.
pub type Pager {
  folder: Path,
  file: io.File,
  can_change: Bool,
  committed: Header,
  pub readonly header: Header,
  changed: Map<PageNumber, Page>,  // These are newer than the file's.

  // The pages on the disk, by number. Nothing works this out, and the default is a placeholder.
  // Each function's claims are proved for any value, with `reads_agree` as the condition that it's
  // right.
  pub readonly stored: ProofOnly<List<Sheet>> = proof_only([]),
}
  // The transaction holds every page that it has added, and none that it has dropped.
  claim every number in @committed.pages..@header.pages { @changed.has(number) }
  claim if @can_change {
    every number, _ in @changed { number < @header.pages }
  }

spec fn Pager.sheet_at(self, number: Int) -> Sheet {
  if @changed.get(number) is some(page) { return page.sheet() }
  if number > 0 { @stored.get(number) else no_sheet() } else { no_sheet() }
}

// The file's pages as this transaction sees them, by number.
pub spec fn Pager.sheets(self) -> [Sheet] {
  opaque

  claim result.size == @header.pages and result[0] == no_sheet()

  range_list(0, @header.pages).map(number => @sheet_at(number))
}

// Each page that has been read from the disk so far was the one in `stored`. That's so for some
// `stored` as long as the file doesn't change while it's locked.
pub spec fn reads_agree(stored: [Sheet]) -> Bool {
  every read_stored(_, number, _) returned page { stored.get(number) == page.sheet() }
}

fn codes_path(folder: Path) -> Path { "{folder}/codes" }
fn journal_path(folder: Path) -> Path { "{folder}/journal" }

pub fn Pager.read(self, number: PageNumber) -> Page {
  claim if succeeds { number < @header.pages }
  claim if succeeds and reads_agree(@stored) { result.sheet() == @sheets()[number] }

  if number >= @header.pages {
    fail Damage { problem: "page {number} is past the file's end" }
  }

  if @changed.get(number) is some(page) { return page }
  read_stored(@file, number, @header.seed())
}

fn read_stored(file: io.File, number: PageNumber, seed: Seed) -> Page {
  claim if succeeds {
    any io.File.read_exact(_, at, _) returned some(image) {
      at == number * page_size and Page.decode(image, number, seed) == result
    }
  }

  image = file.read_exact(number * page_size, page_size)
    else fail Damage { problem: "page {number} has been cut off" }
  Page.decode(image, number, seed) else fail Damage { problem: "page {number} is unreadable" }
}

pub fn Pager.write(edit self, number: PageNumber, take page: Page) {
  require @can_change, number < @header.pages
  claim @sheets() == (old @sheets()).with_item_at(number, page.sheet())

  @changed[number] = page
}

// Adds a page at the end of the file, and returns its number.
pub fn Pager.push(edit self, take page: Page) -> PageNumber {
  require @can_change
  claim result == old @header.pages and @sheets() == old @sheets() + [page.sheet()]

  number = @header.pages
  @header.pages += 1
  @changed[number] = page
  number
}

// Drops the file's last page.
pub fn Pager.pop(edit self) {
  require @can_change
  claim @header.pages == old @header.pages - 1 and @sheets() == (old @sheets())[..@header.pages]

  @header.pages -= 1
  _ = @changed.swap_remove(@header.pages)
}

// Counts the page after the last bucket's as a bucket too.
pub fn Pager.count_new_bucket(edit self) {
  require @can_change
  claim @header.buckets == old @header.buckets + 1 and @sheets() == old @sheets()

  @header.buckets += 1
}

// Adds to the size of all the entries, or takes away from it.
pub fn Pager.count_entry_bytes(edit self, added: Int) {
  require @can_change
  claim @sheets() == old @sheets()

  @header.entry_bytes += added
}

// Records in the header that some unit has a record of its own.
pub fn Pager.note_unit_key(edit self) {
  require @can_change
  claim @sheets() == old @sheets()

  @header.has_unit_keys = true
}

fn Pager.has_changes(self) -> Bool {
  // So a commit is skipped only if the file on the disk is already as the transaction sees it.
  claim if @can_change and not result {
    @header == @committed and every number in 1..@header.pages {
      @sheets()[number] == (@stored.get(number) else no_sheet())
    }
  }

  @can_change and (not @changed.is_empty() or @header != @committed)
}

// Replaying this journal leaves the file just as the transaction sees it.
spec fn Pager.is_held_by(self, transaction: Journal) -> Bool {
  transaction.replayed_on(@stored) == @sheets()
    and (every number, _ in transaction.changed { number < @header.pages })
    and transaction.before == @committed
    and (any Random.bytes(_) returned drawn { drawn.le64(0) == transaction.after.stamp })
    and Header { ..transaction.after, stamp: @header.stamp } == @header
}

// Once this returns, the changes are durable. If it fails, they may have been made, but never in
// part.
pub fn Pager.commit(take self) {
  // The hash file isn't touched until the journal is safe, and success means that both were saved.
  claim before io.File.resize(_, _) { io.save(durable: true) returned _ }
  claim before io.File.write_at(_, _, _) { io.save(durable: true) returned _ }
  claim if succeeds and old @has_changes() {
    io.save(durable: true) returned _ and io.File.sync returned _ and replay returned _
  }

  // The journal that's saved and replayed holds the whole transaction.
  claim before io.save(path, saved, _) {
    path == journal_path(@folder)
      and any Journal.encode(transaction) returned encoded {
        encoded == saved and @is_held_by(transaction)
      }
  }

  claim before replay(_, _, transaction) { @is_held_by(transaction) }
  claim never uses files except [io.save, replay]

  if not @has_changes() { return }
  after = Header { ..@header, stamp: Random.bytes(8).load_le64(0) }
  transaction = Journal { before: @committed, after, changed: take @changed }
  io.save(journal_path(@folder), transaction.encode())
  replay(@folder, @file, transaction)
}

fn replay(folder: Path, file: io.File, transaction: Journal) {
  // The header isn't touched until all the pages are durable, and nothing else is written.
  claim before write_pages(_, written) { written == transaction and write_header never called }
  claim before write_header(_, _, header) { header == transaction.after and write_pages returned _ }
  claim if succeeds { write_header returned _ }
  claim never uses files except [write_pages, write_header]

  write_pages(file, transaction)
  write_header(folder, file, transaction.after)
}

fn write_pages(file: io.File, transaction: Journal) {
  // The file is synced after the last of the writes, and the journal stays.
  claim if succeeds { io.File.sync returned _ and io.File.write_at never failed }
  claim before io.File.write_at(_, _, _) { io.File.sync never called }
  claim before io.File.resize(_, _) { io.File.sync never called }
  claim never uses files except [io.File.resize, io.File.write_at, io.File.sync]

  // It writes every one of the journal's pages, each in its place, and nothing else.
  claim before io.File.write_at(_, at, image) {
    any number, page in transaction.changed {
      at == number * page_size and image == page.encode(number, transaction.after.seed())
    }
  }

  claim before io.File.sync(_) {
    every number, _ in transaction.changed { io.File.write_at(at: number * page_size) returned _ }
  }

  // It first cuts the file to the pages that it has both before and after the transaction.
  claim before io.File.write_at(_, _, _) { io.File.resize returned _ }
  claim before io.File.resize(_, size) {
    io.File.write_at never called
      and size == min(transaction.before.pages, transaction.after.pages) * page_size
  }

  // This drops freed pages, and also the new pages of an earlier try. If that one's sync failed,
  // writing over its new blocks might not save them.
  file.resize(min(transaction.before.pages, transaction.after.pages) * page_size)
  for number, page in transaction.changed {
    file.write_at(number * page_size, page.encode(number, transaction.after.seed()))
  }

  file.sync()
}

// Ends a commit whose pages are durable.
fn write_header(folder: Path, file: io.File, header: Header) {
  // It writes the header and nothing else, and the journal stays until that has been synced.
  claim before io.File.write_at(_, at, image) {
    at == 0 and image == header.encode() and io.File.sync never called
  }

  claim before io.File.sync(_) { io.File.write_at returned _ }
  claim before io.remove(_, _) { io.File.sync returned _ and io.File.write_at never failed }
  claim if succeeds { io.File.sync returned _ }
  claim never uses files except [io.File.write_at, io.File.sync, io.remove]

  file.write_at(0, header.encode())
  file.sync()

  // If a power cut brings the journal back, this is just done again. The next commit replaces it
  // durably before it touches the hash file.
  io.remove(journal_path(folder), durable: false)
}
