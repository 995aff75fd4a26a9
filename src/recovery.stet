// Finds a commit that was interrupted, and finishes it.
part of pager

// What's left to do of a commit that was interrupted.
type Unwritten = everything | header

// A commit whose journal is still in the folder.
type Interrupted { journal: Journal, unwritten: Unwritten }

// Locks the file for a change, and finishes any commit that was interrupted.
fn lock_and_recover(folder: Path) -> (io.File, Header) {
  // A recovery changes no page unless the file's own header shows that the journal is its own.
  claim never uses io.File.write_at except [write_pages, write_header]
  claim never uses io.File.resize except [write_pages]
  claim before write_pages(_, transaction) {
    any read_header(_) returned some(header) {
      header == transaction.before or header == transaction.after
    }
  }

  Locked { file, header, interrupted } = lock_and_check(folder, shared: false)
  if interrupted is some(Interrupted { journal, unwritten }) {
    match unwritten {
      :everything => replay(folder, file, journal)
      :header => write_header(folder, file, journal.after)
    }
  }

  (file, header)
}

// Returns none if there's no journal, and fails if there's one that isn't this file's.
fn find_interrupted(folder: Path, file: io.File) -> Interrupted? {
  // A journal that can't be read is never taken for none, since the file may be half changed.
  claim if succeeds and result is none { io.read failed io.Error { reason: :missing, .. } }

  saved = io.read(journal_path(folder)) catch io.Error { reason: :missing, .. } { return none }
  journal = Journal.decode(saved)
  unwritten = left_to_write(file, journal) else fail Damage {
    problem: "the journal belongs to another file, or to another version of this one",
  }

  Interrupted { journal, unwritten }
}

// Returns none if the journal isn't this file's. One that's left over from an earlier state, as
// after a careless restore from a backup, could bring back a revoked code.
fn left_to_write(file: io.File, transaction: Journal) -> Unwritten? {
  match read_header(file) {
    some(header) if header == transaction.before => :everything

    // The header may not be on the disk yet, so the pages mustn't be put at risk again. Some can be
    // missing only after damage, or a commit by a version that synced them along with the header.
    some(header) if header == transaction.after => if has_pages_of(file, transaction) {
      :header
    } else {
      :everything
    }
    none if has_pages_of(file, transaction) and adds_up_to(file, transaction.after) => :header
    else => none
  }
}

// Whether the file already has the size and the pages that the transaction gives it.
fn has_pages_of(file: io.File, transaction: Journal) -> Bool {
  if file.size() != transaction.after.pages * page_size { return false }
  for number, page in transaction.changed {
    image = page.encode(number, transaction.after.seed())
    if file.read_exact(number * page_size, page_size) != image { return false }
  }

  true
}

// Whether the header has the right totals for the file's pages. This reads all of them.
fn adds_up_to(file: io.File, header: Header) -> Bool {
  var buckets = 0, entry_bytes = 0
  for number in 1..header.pages {
    page = read_stored(file, number, header.seed())
    if number == page.bucket + 1 { buckets += 1 }  // It's that bucket's first page.
    entry_bytes += page.entry_bytes()
  }

  buckets == header.buckets and entry_bytes == header.entry_bytes
}
