// The only module that touches the disk. It reads the hash file's pages, and changes any number of
// them all at once or not at all.
//
// A transaction's pages stay in memory until `commit`, which
//   1. saves them as the journal, which appears whole or not at all. This is the moment of commit;
//   2. writes them into the hash file, and syncs it;
//   3. removes the journal.
// Whoever finds a journal does steps 2 and 3 again.
import io
import ./journal { Journal }
import ./pages { Damage, Header, Page, PageNumber, page_size }

// A view of the hash file that holds its lock until it's dropped.
pub type Pager {
  folder: Path,
  file: io.File,
  can_change: Bool,
  committed: Header,
  pub header: Header,
  changed: Map<PageNumber, Page>,  // These are newer than the file's.
}

fn codes_path(folder: Path) -> Path { "{folder}/codes" }
fn journal_path(folder: Path) -> Path { "{folder}/journal" }

// Makes a hash file with one empty bucket. Fails with `exists` if the folder already has one.
pub fn create(folder: Path, hash_key: [u8; 16]) {
  io.make_folders(folder)
  _lock = io.lock("{folder}/")

  // An earlier run may have made the file, and been killed before its name was durable.
  io.sync(folder)
  if io.exists(journal_path(folder)) { fail io.error(journal_path(folder), :exists) }
  header = Header { hash_key, commits: 0, buckets: 1, pages: 2, entry_bytes: 0 }
  io.save_new(codes_path(folder), header.encode() + Page.empty(0).encode(1))
}

// Waits until nobody else has the file open, and finishes any commit that was interrupted.
pub fn open_to_change(folder: Path) -> Pager {
  file = open_locked(folder, shared: false)
  if committed_journal(folder, file) is some(interrupted) { replay(folder, file, interrupted) }
  header = read_header(file) else fail unreadable_header()
  Pager { folder, file, can_change: true, committed: header, header, changed: Map() }
}

// Waits until nobody is changing the file. Other readers may have it open too.
pub fn open_to_read(folder: Path) -> Pager {
  view = open_shared(folder)
  if view.changed.is_empty() { return view }
  _ = take view

  // The gate has to keep working on a disk that's full or read-only. If the recovery can't be done,
  // the journal is still there, and its pages are read in place of the file's.
  recover(folder) catch io.Error(e) { Log.line("couldn't finish a recovery: {e}") }
  open_shared(folder)
}

fn recover(folder: Path) { _recovered = open_to_change(folder) }

fn open_shared(folder: Path) -> Pager {
  file = open_locked(folder, shared: true)
  if committed_journal(folder, file) is some(interrupted) {
    Journal { after, changed, .. } = take interrupted
    return Pager { folder, file, can_change: false, committed: after, header: after, changed }
  }

  header = read_header(file) else fail unreadable_header()
  Pager { folder, file, can_change: false, committed: header, header, changed: Map() }
}

// Whoever is waiting for the file's lock holds the folder's. So a batch can't take the file back
// between its commits while a check waits, and a stream of checks can't keep a revocation out.
fn open_locked(folder: Path, shared: Bool) -> io.File {
  _next_in_line = io.lock("{folder}/")
  path = codes_path(folder)
  file = if shared { io.open(path) } else { io.open_to_write(path, create: false) }
  file.lock(shared: shared)
  file
}

pub fn Pager.read(self, number: PageNumber) -> Page {
  if number >= @header.pages {
    fail Damage { problem: "page {number} is past the file's end" }
  }

  if @changed.get(number) is some(page) { return page }
  image = @file.read_exact(number * page_size, page_size)
    else fail Damage { problem: "page {number} has been cut off" }
  Page.decode(image, number) else fail Damage { problem: "page {number} is unreadable" }
}

pub fn Pager.write(edit self, number: PageNumber, take page: Page) {
  require @can_change, number < @header.pages

  @changed[number] = page
}

// Adds a page at the end of the file, and returns its number.
pub fn Pager.push(edit self, take page: Page) -> PageNumber {
  number = @header.pages
  @header.pages += 1
  @write(number, page)
  number
}

// Drops the file's last page.
pub fn Pager.pop(edit self) {
  @header.pages -= 1
  _ = @changed.swap_remove(@header.pages)
}

// Once this returns, the changes are durable. If it fails, they may have been made, but never in
// part.
pub fn Pager.commit(take self) {
  // The hash file isn't touched until the journal is safe, and success means that both were saved.
  claim before io.File.resize(_, _) { io.save(durable: true) returned _ }
  claim before io.File.write_at(_, _, _) { io.save(durable: true) returned _ }
  claim if succeeds and old @can_change and not (old @changed).is_empty() {
    io.save(durable: true) returned _ and io.File.sync returned _
  }

  if not @can_change or @changed.is_empty() { return }
  after = Header { ..@header, commits: @committed.commits + 1 }
  replaced = @replaced_checksums()
  transaction = Journal { before: @committed, after, changed: take @changed, replaced }
  io.save(journal_path(@folder), transaction.encode())
  replay(@folder, @file, transaction)
}

fn Pager.replaced_checksums(self) -> Map<PageNumber, u32> {
  var checksums = Map<PageNumber, u32>()
  for number, _ in @changed {
    if @file.read_exact(number * page_size, pages.checksum_size) is some(start)
        and pages.stored_checksum(start) is some(checksum) {
      checksums[number] = checksum
    }
  }

  checksums
}

fn read_header(file: io.File) -> Header? { Header.decode(try file.read_exact(0, page_size)) }

fn unreadable_header() -> Damage { Damage { problem: "the header is unreadable" } }

// Returns the transaction whose commit was interrupted, if there is one.
fn committed_journal(folder: Path, file: io.File) -> Journal? {
  saved = io.read(journal_path(folder)) catch io.Error { reason: :missing, .. } { return none }
  interrupted = Journal.decode(saved)
  if not may_replay(file, interrupted) {
    fail Damage {
      problem: "the journal belongs to another file, or to another version of this one",
    }
  }

  // Its writer may have been killed before the journal's name was durable.
  io.sync(folder)
  interrupted
}

fn may_replay(file: io.File, transaction: Journal) -> Bool {
  if read_header(file) is some(header) { return transaction.belongs_to(header) }

  // A power cut can tear the header as it's written. The other pages then have to show that it was
  // this transaction that was cut short. A later split would have put a new bucket after its last.
  (before, after) = (transaction.before.pages, transaction.after.pages)
  if not (min(before, after) * page_size <= file.size() <= max(before, after) * page_size) {
    return false
  }

  var witnesses = transaction.changed.keys()
  if transaction.after.buckets + 1 < after { witnesses.push(transaction.after.buckets + 1) }
  for number in witnesses {
    image = file.read_exact(number * page_size, page_size) else continue
    if not transaction.could_leave(number, image) { return false }
  }

  true
}

fn replay(folder: Path, file: io.File, transaction: Journal) {
  // The journal stays until the hash file has been synced, after the last of the writes.
  claim before io.remove(_, _) { io.File.sync returned _ and io.File.write_at never failed }
  claim before io.File.write_at(_, _, _) { io.File.sync never called }
  claim before io.File.resize(_, _) { io.File.sync never called }

  // This drops freed pages, and also the new pages of an earlier try. If that one's sync failed,
  // writing over its new blocks might not save them.
  file.resize(min(transaction.before.pages, transaction.after.pages) * page_size)
  for number, page in transaction.changed { file.write_at(number * page_size, page.encode(number)) }
  file.write_at(0, transaction.after.encode())
  file.sync()

  // If a power cut brings the journal back, it's just replayed again. The next commit replaces it
  // durably before it touches the hash file.
  io.remove(journal_path(folder), durable: false)
}
