// The only module that touches the disk. It reads the hash file's pages, and changes any number of
// them all at once or not at all.
//
// A transaction's pages stay in memory until `commit`, which
//   1. saves them as the journal, which appears whole or not at all. This is the moment of commit;
//   2. writes them into the hash file, and syncs it;
//   3. writes the new header, syncs that, and removes the journal.
// Whoever finds a journal finishes steps 2 and 3. A power cut can tear the header, and then nothing
// says whose the journal is. But step 2 is over by then, so such a journal never has to be trusted
// with a page.
part turns

import codec
import file_details
import file_trees
import io
import siphash
import tasks
import ./journal { Journal }
import ./pages { Damage, Header, Page, PageNumber, Seed, Sheet, no_sheet, page_size }

// A view of the hash file that holds its lock until it's dropped.
pub type Pager {
  folder: Path,
  file: io.File,
  can_change: Bool,
  committed: Header,
  pub readonly header: Header,
  changed: Map<PageNumber, Page>,  // These are newer than the file's.

  // The pages on the disk, by number. Nothing works this out, and the default is a placeholder.
  // Each function's claims are proved for any value, with `reads_agree` as the condition that it's
  // right.
  pub readonly stored: ProofOnly<List<Sheet>> = proof_only([]),
}
  // The transaction holds every page that it has added, and none that it has dropped.
  claim every number in @committed.pages..@header.pages { @changed.has(number) }
  claim if @can_change {
    every number, _ in @changed { number < @header.pages }
  }

spec fn Pager.sheet_at(self, number: Int) -> Sheet {
  if @changed.get(number) is some(page) { return page.sheet() }
  if number > 0 { @stored.get(number) else no_sheet() } else { no_sheet() }
}

// The file's pages as this transaction sees them, by number.
pub spec fn Pager.sheets(self) -> [Sheet] {
  opaque

  claim result.size == @header.pages and result[0] == no_sheet()

  range_list(0, @header.pages).map(number => @sheet_at(number))
}

// Each page that has been read from the disk so far was the one in `stored`. That's so for some
// `stored` as long as the file doesn't change while it's locked.
pub spec fn reads_agree(stored: [Sheet]) -> Bool {
  every read_stored(_, number, _) returned page { stored.get(number) == page.sheet() }
}

fn codes_path(folder: Path) -> Path { "{folder}/codes" }
fn journal_path(folder: Path) -> Path { "{folder}/journal" }

// Another yard's header and pages agree with each other, so only the folder can say that they don't
// belong. It has an empty file that's named for its yard, which a check needn't read.
const id_suffix = ".yard-id"

// The name doesn't give the hash key away.
fn id_path(folder: Path, header: Header) -> Path {
  name = codec.hex(siphash.siphash(header.hash_key, "").le_bytes()) + id_suffix
  "{folder}/{name}"
}

fn ids_in(folder: Path) -> List<Text> {
  io.list_names(folder).filter(name => name.ends_with(id_suffix))
}

// A folder from before yards had ids accepts any header.
fn refuse_foreign_header(folder: Path, header: Header) {
  if not io.exists(id_path(folder, header)) and not ids_in(folder).is_empty() {
    fail Damage { problem: "the header belongs to another yard" }
  }
}

// Makes a hash file with one empty bucket. Fails with `exists` if the folder already has one.
pub fn create(folder: Path, hash_key: [u8; 16]) {
  io.make_folders(folder)
  _lock = io.lock("{folder}/")

  // An earlier run may have made the file, and been killed before its name was durable.
  io.sync(folder)
  if io.exists(codes_path(folder)) {
    refuse_hard_links(folder, io.open(codes_path(folder)))
    fail io.error(codes_path(folder), :exists)
  }

  if io.exists(journal_path(folder)) { fail io.error(journal_path(folder), :exists) }
  header = Header { hash_key, stamp: 0, buckets: 1, pages: 2, entry_bytes: 0, has_id: true }

  // The id comes first, so that a kill never leaves the file without it, or with an earlier run's.
  for name in ids_in(folder) { io.remove("{folder}/{name}") }
  io.save(id_path(folder, header), "")
  io.save_new(codes_path(folder), header.encode() + Page.empty(0).encode(1, header.seed()))
}

// Waits until nobody else has the file open, and finishes any commit that was interrupted.
pub fn open_to_change(folder: Path) -> Pager {
  claim never uses io.File.write_at except [open_recovered]
  claim never uses io.File.resize except [open_recovered]

  // A commit cuts the file to the pages that its header counts, so those have to be all of it.
  claim if succeeds {
    last io.File.size(_) returned size and size <= result.header.pages * page_size
  }

  _turn = wait_for_turn(folder, is_change: true)
  file = open_recovered(folder)
  header = own_header(folder, file)
  view = Pager { folder, file, can_change: true, committed: header, header, changed: Map() }
  view.refuse_extra_bytes()
  view
}

// Fails if the file goes on past the pages that its header counts, as after the header has gone
// back to an older version. With pages still to be written, the file may be about to shrink.
pub fn Pager.refuse_extra_bytes(self) {
  if @changed.is_empty() and @file.size() > @committed.pages * page_size {
    fail Damage { problem: "the file is longer than its header says" }
  }
}

// Waits until nobody is changing the file. Other readers may have it open too.
pub fn open_to_read(folder: Path) -> Pager {
  // It keeps its turn through any recovery, so as not to wait in line again.
  _turn = wait_for_turn(folder, is_change: false)
  view = open_shared(folder)
  if view.changed.is_empty() { return view }
  _ = take view

  // The gate has to keep working on a disk that's full or read-only. If the recovery can't be done,
  // the journal is still there, and its pages are read in place of the file's.
  _ = open_recovered(folder) catch io.Error(e) { Log.line("couldn't finish a recovery: {e}") }
  open_shared(folder)
}

fn open_recovered(folder: Path) -> io.File {
  // A recovery changes no page unless the file's own header shows that the journal is its own.
  claim never uses io.File.write_at except [write_pages, write_header]
  claim never uses io.File.resize except [write_pages]
  claim before write_pages(_, transaction) {
    any read_header(_) returned some(header) {
      header == transaction.before or header == transaction.after
    }
  }

  file = open_locked(folder, shared: false)
  if committed_journal(folder, file) is some((interrupted, unwritten)) {
    match unwritten {
      :everything => replay(folder, file, interrupted)
      :header => write_header(folder, file, interrupted.after)
    }
  }

  file
}

fn open_shared(folder: Path) -> Pager {
  file = open_locked(folder, shared: true)
  if committed_journal(folder, file) is some((interrupted, _)) {
    Journal { after, changed, .. } = take interrupted
    return Pager { folder, file, can_change: false, committed: after, header: after, changed }
  }

  header = own_header(folder, file)
  Pager { folder, file, can_change: false, committed: header, header, changed: Map() }
}

// The caller holds a `Turn`. So a batch can't take the file back between its commits while a check
// waits, and a stream of checks can't keep a revocation out.
fn open_locked(folder: Path, shared: Bool) -> io.File {
  path = codes_path(folder)
  file = if shared { io.open(path) } else { io.open_to_write(path, create: false) }
  file.lock(shared: shared)
  refuse_hard_links(folder, file)
  file
}

// A command that used the file's other name wouldn't find this folder's journal.
pub data HardLinked {}

fn refuse_hard_links(folder: Path, file: io.File) {
  links = file_details.metadata_of(file).links
  if links <= 1 { return }

  // On some disks, as on NFS, `create` links a draft to its name. A kill can leave both.
  stat = file.stat()
  drafts = io.list(folder).count(entry => {
    file_trees.is_unfinished(entry.name) and entry.stat.is_same_file(stat)
  })

  if links > 1 + drafts { fail HardLinked {} }
}

pub fn Pager.read(self, number: PageNumber) -> Page {
  claim if succeeds { number < @header.pages }
  claim if succeeds and reads_agree(@stored) { result.sheet() == @sheets()[number] }

  if number >= @header.pages {
    fail Damage { problem: "page {number} is past the file's end" }
  }

  if @changed.get(number) is some(page) { return page }
  read_stored(@file, number, @header.seed())
}

fn read_stored(file: io.File, number: PageNumber, seed: Seed) -> Page {
  claim if succeeds {
    any io.File.read_exact(_, at, _) returned some(image) {
      at == number * page_size and Page.decode(image, number, seed) == result
    }
  }

  image = file.read_exact(number * page_size, page_size)
    else fail Damage { problem: "page {number} has been cut off" }
  Page.decode(image, number, seed) else fail Damage { problem: "page {number} is unreadable" }
}

pub fn Pager.write(edit self, number: PageNumber, take page: Page) {
  require @can_change, number < @header.pages
  claim @sheets() == (old @sheets()).with_item_at(number, page.sheet())

  @changed[number] = page
}

// Adds a page at the end of the file, and returns its number.
pub fn Pager.push(edit self, take page: Page) -> PageNumber {
  require @can_change
  claim result == old @header.pages and @sheets() == old @sheets() + [page.sheet()]

  number = @header.pages
  @header.pages += 1
  @changed[number] = page
  number
}

// Drops the file's last page.
pub fn Pager.pop(edit self) {
  require @can_change
  claim @header.pages == old @header.pages - 1 and @sheets() == (old @sheets())[..@header.pages]

  @header.pages -= 1
  _ = @changed.swap_remove(@header.pages)
}

// Counts the page after the last bucket's as a bucket too.
pub fn Pager.count_new_bucket(edit self) {
  require @can_change
  claim @header.buckets == old @header.buckets + 1 and @sheets() == old @sheets()

  @header.buckets += 1
}

// Adds to the size of all the entries, or takes away from it.
pub fn Pager.count_entry_bytes(edit self, added: Int) {
  require @can_change
  claim @sheets() == old @sheets()

  @header.entry_bytes += added
}

// Records in the header that some unit has a record of its own.
pub fn Pager.note_unit_key(edit self) {
  require @can_change
  claim @sheets() == old @sheets()

  @header.has_unit_keys = true
}

fn Pager.has_changes(self) -> Bool {
  // So a commit is skipped only if the file on the disk is already as the transaction sees it.
  claim if @can_change and not result {
    @header == @committed and every number in 1..@header.pages {
      @sheets()[number] == (@stored.get(number) else no_sheet())
    }
  }

  @can_change and (not @changed.is_empty() or @header != @committed)
}

// Replaying this journal leaves the file just as the transaction sees it.
spec fn Pager.is_held_by(self, transaction: Journal) -> Bool {
  transaction.replayed_on(@stored) == @sheets()
    and (every number, _ in transaction.changed { number < @header.pages })
    and transaction.before == @committed
    and (any Random.bytes(_) returned drawn { drawn.le64(0) == transaction.after.stamp })
    and Header { ..transaction.after, stamp: @header.stamp } == @header
}

// Once this returns, the changes are durable. If it fails, they may have been made, but never in
// part.
pub fn Pager.commit(take self) {
  // The hash file isn't touched until the journal is safe, and success means that both were saved.
  claim before io.File.resize(_, _) { io.save(durable: true) returned _ }
  claim before io.File.write_at(_, _, _) { io.save(durable: true) returned _ }
  claim if succeeds and old @has_changes() {
    io.save(durable: true) returned _ and io.File.sync returned _ and replay returned _
  }

  // The journal that's saved and replayed holds the whole transaction.
  claim before io.save(path, saved, _) {
    path == journal_path(@folder)
      and any Journal.encode(transaction) returned encoded {
        encoded == saved and @is_held_by(transaction)
      }
  }

  claim before replay(_, _, transaction) { @is_held_by(transaction) }
  claim never uses files except [io.save, replay]

  if not @has_changes() { return }
  after = Header { ..@header, stamp: Random.bytes(8).load_le64(0) }
  transaction = Journal { before: @committed, after, changed: take @changed }
  io.save(journal_path(@folder), transaction.encode())
  replay(@folder, @file, transaction)
}

fn read_header(file: io.File) -> Header? { Header.decode(try file.read_exact(0, page_size)) }

fn own_header(folder: Path, file: io.File) -> Header {
  header = read_header(file) else fail Damage { problem: "the header is unreadable" }
  refuse_foreign_header(folder, header)
  header
}

// What's left to do of a commit that was interrupted.
type Unwritten = everything | header

// Returns the transaction whose commit was interrupted, if there is one.
fn committed_journal(folder: Path, file: io.File) -> (Journal, Unwritten)? {
  // A journal that can't be read is never taken for none, since the file may be half changed.
  claim if succeeds and result is none { io.read failed io.Error { reason: :missing, .. } }

  saved = io.read(journal_path(folder)) catch io.Error { reason: :missing, .. } { return none }
  interrupted = Journal.decode(saved)
  unwritten = left_to_write(file, interrupted) else fail Damage {
    problem: "the journal belongs to another file, or to another version of this one",
  }

  refuse_foreign_header(folder, interrupted.after)

  // Its writer may have been killed before the journal's name was durable.
  io.sync(folder)
  (interrupted, unwritten)
}

// Returns none if the journal isn't this file's. One that's left over from an earlier state, as
// after a careless restore from a backup, could bring back a revoked code.
fn left_to_write(file: io.File, transaction: Journal) -> Unwritten? {
  match read_header(file) {
    some(header) if header == transaction.before => :everything

    // The header may not be on the disk yet, so the pages mustn't be put at risk again. Some can be
    // missing only after damage, or a commit by a version that synced them along with the header.
    some(header) if header == transaction.after => if has_pages_of(file, transaction) {
      :header
    } else {
      :everything
    }
    none if has_pages_of(file, transaction) and adds_up_to(file, transaction.after) => :header
    else => none
  }
}

// Whether the file already has the size and the pages that the transaction gives it.
fn has_pages_of(file: io.File, transaction: Journal) -> Bool {
  if file.size() != transaction.after.pages * page_size { return false }
  for number, page in transaction.changed {
    image = page.encode(number, transaction.after.seed())
    if file.read_exact(number * page_size, page_size) != image { return false }
  }

  true
}

// Whether the header has the right totals for the file's pages. This reads all of them.
fn adds_up_to(file: io.File, header: Header) -> Bool {
  var buckets = 0, entry_bytes = 0
  for number in 1..header.pages {
    page = read_stored(file, number, header.seed())
    if number == page.bucket + 1 { buckets += 1 }  // It's that bucket's first page.
    entry_bytes += page.entry_bytes()
  }

  buckets == header.buckets and entry_bytes == header.entry_bytes
}

fn replay(folder: Path, file: io.File, transaction: Journal) {
  // The header isn't touched until all the pages are durable, and nothing else is written.
  claim before write_pages(_, written) { written == transaction and write_header never called }
  claim before write_header(_, _, header) { header == transaction.after and write_pages returned _ }
  claim if succeeds { write_header returned _ }
  claim never uses files except [write_pages, write_header]

  write_pages(file, transaction)
  write_header(folder, file, transaction.after)
}

fn write_pages(file: io.File, transaction: Journal) {
  // The file is synced after the last of the writes, and the journal stays.
  claim if succeeds { io.File.sync returned _ and io.File.write_at never failed }
  claim before io.File.write_at(_, _, _) { io.File.sync never called }
  claim before io.File.resize(_, _) { io.File.sync never called }
  claim never uses files except [io.File.resize, io.File.write_at, io.File.sync]

  // It writes every one of the journal's pages, each in its place, and nothing else.
  claim before io.File.write_at(_, at, image) {
    any number, page in transaction.changed {
      at == number * page_size and image == page.encode(number, transaction.after.seed())
    }
  }

  claim before io.File.sync(_) {
    every number, _ in transaction.changed { io.File.write_at(at: number * page_size) returned _ }
  }

  // It first cuts the file to the pages that it has both before and after the transaction.
  claim before io.File.write_at(_, _, _) { io.File.resize returned _ }
  claim before io.File.resize(_, size) {
    io.File.write_at never called
      and size == min(transaction.before.pages, transaction.after.pages) * page_size
  }

  // This drops freed pages, and also the new pages of an earlier try. If that one's sync failed,
  // writing over its new blocks might not save them.
  file.resize(min(transaction.before.pages, transaction.after.pages) * page_size)
  for number, page in transaction.changed {
    file.write_at(number * page_size, page.encode(number, transaction.after.seed()))
  }

  file.sync()
}

// Ends a commit whose pages are durable.
fn write_header(folder: Path, file: io.File, header: Header) {
  // It writes the header and nothing else, and the journal stays until that has been synced.
  claim before io.File.write_at(_, at, image) {
    at == 0 and image == header.encode() and io.File.sync never called
  }

  claim before io.File.sync(_) { io.File.write_at returned _ }
  claim before io.remove(_, _) { io.File.sync returned _ and io.File.write_at never failed }
  claim if succeeds { io.File.sync returned _ }
  claim never uses files except [io.File.write_at, io.File.sync, io.remove]

  file.write_at(0, header.encode())
  file.sync()

  // If a power cut brings the journal back, this is just done again. The next commit replaces it
  // durably before it touches the hash file.
  io.remove(journal_path(folder), durable: false)
}
