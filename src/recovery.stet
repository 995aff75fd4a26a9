// Finds a commit that was interrupted, and works out how much of it is left to do.
part of pager

// What's left to do of a commit that was interrupted.
type Unwritten = everything | header

// Returns the transaction whose commit was interrupted, if there is one.
fn committed_journal(folder: Path, file: io.File) -> (Journal, Unwritten)? {
  // A journal that can't be read is never taken for none, since the file may be half changed.
  claim if succeeds and result is none { io.read failed io.Error { reason: :missing, .. } }

  saved = io.read(journal_path(folder)) catch io.Error { reason: :missing, .. } { return none }
  interrupted = Journal.decode(saved)
  unwritten = left_to_write(file, interrupted) else fail Damage {
    problem: "the journal belongs to another file, or to another version of this one",
  }

  refuse_foreign_header(folder, interrupted.after)

  // Its writer may have been killed before the journal's name was durable.
  io.sync(folder)
  (interrupted, unwritten)
}

// Returns none if the journal isn't this file's. One that's left over from an earlier state, as
// after a careless restore from a backup, could bring back a revoked code.
fn left_to_write(file: io.File, transaction: Journal) -> Unwritten? {
  match read_header(file) {
    some(header) if header == transaction.before => :everything

    // The header may not be on the disk yet, so the pages mustn't be put at risk again. Some can be
    // missing only after damage, or a commit by a version that synced them along with the header.
    some(header) if header == transaction.after => if has_pages_of(file, transaction) {
      :header
    } else {
      :everything
    }
    none if has_pages_of(file, transaction) and adds_up_to(file, transaction.after) => :header
    else => none
  }
}

// Whether the file already has the size and the pages that the transaction gives it.
fn has_pages_of(file: io.File, transaction: Journal) -> Bool {
  if file.size() != transaction.after.pages * page_size { return false }
  for number, page in transaction.changed {
    image = page.encode(number, transaction.after.seed())
    if file.read_exact(number * page_size, page_size) != image { return false }
  }

  true
}

// Whether the header has the right totals for the file's pages. This reads all of them.
fn adds_up_to(file: io.File, header: Header) -> Bool {
  var buckets = 0, entry_bytes = 0
  for number in 1..header.pages {
    page = read_stored(file, number, header.seed())
    if number == page.bucket + 1 { buckets += 1 }  // It's that bucket's first page.
    entry_bytes += page.entry_bytes()
  }

  buckets == header.buckets and entry_bytes == header.entry_bytes
}
