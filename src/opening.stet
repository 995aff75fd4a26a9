// Makes the hash file, and opens it for a command.
part of pager

// Makes a hash file with one empty bucket. Fails with `exists` if the folder already has one.
pub fn create(folder: Path, hash_key: [u8; 16]) {
  io.make_folders(folder)
  _lock = io.lock("{folder}/")

  // An earlier run may have made the file, and been killed before its name was durable.
  io.sync(folder)
  if io.exists(codes_path(folder)) {
    refuse_hard_links(folder, io.open(codes_path(folder)))
    fail io.error(codes_path(folder), :exists)
  }

  if io.exists(journal_path(folder)) { fail io.error(journal_path(folder), :exists) }
  header = Header { hash_key, stamp: 0, buckets: 1, pages: 2, entry_bytes: 0, has_id: true }

  // The id comes first, so that a kill never leaves the file without it, or with an earlier run's.
  for name in ids_in(folder) { io.remove("{folder}/{name}") }
  io.save(id_path(folder, header), "")
  io.save_new(codes_path(folder), header.encode() + Page.empty(0).encode(1, header.seed()))
}

// Waits until nobody else has the file open, and finishes any commit that was interrupted.
pub fn open_to_change(folder: Path) -> Pager {
  claim never uses io.File.write_at except [open_recovered]
  claim never uses io.File.resize except [open_recovered]

  // A commit cuts the file to the pages that its header counts, so those have to be all of it.
  claim if succeeds {
    last io.File.size(_) returned size and size <= result.header.pages * page_size
  }

  _turn = wait_for_turn(folder, is_change: true)
  file = open_recovered(folder)
  header = own_header(folder, file)
  view = Pager { folder, file, can_change: true, committed: header, header, changed: Map() }
  view.refuse_extra_bytes()
  view
}

// Waits until nobody is changing the file. Other readers may have it open too.
pub fn open_to_read(folder: Path) -> Pager {
  // It keeps its turn through any recovery, so as not to wait in line again.
  _turn = wait_for_turn(folder, is_change: false)
  view = open_shared(folder)
  if view.changed.is_empty() { return view }
  _ = take view

  // The gate has to keep working on a disk that's full or read-only. If the recovery can't be done,
  // the journal is still there, and its pages are read in place of the file's.
  _ = open_recovered(folder) catch io.Error(e) { Log.line("couldn't finish a recovery: {e}") }
  open_shared(folder)
}

fn open_recovered(folder: Path) -> io.File {
  // A recovery changes no page unless the file's own header shows that the journal is its own.
  claim never uses io.File.write_at except [write_pages, write_header]
  claim never uses io.File.resize except [write_pages]
  claim before write_pages(_, transaction) {
    any read_header(_) returned some(header) {
      header == transaction.before or header == transaction.after
    }
  }

  file = open_locked(folder, shared: false)
  if committed_journal(folder, file) is some((interrupted, unwritten)) {
    match unwritten {
      :everything => replay(folder, file, interrupted)
      :header => write_header(folder, file, interrupted.after)
    }
  }

  file
}

fn open_shared(folder: Path) -> Pager {
  file = open_locked(folder, shared: true)
  if committed_journal(folder, file) is some((interrupted, _)) {
    Journal { after, changed, .. } = take interrupted
    return Pager { folder, file, can_change: false, committed: after, header: after, changed }
  }

  header = own_header(folder, file)
  Pager { folder, file, can_change: false, committed: header, header, changed: Map() }
}

// The caller holds a `Turn`. So a batch can't take the file back between its commits while a check
// waits, and a stream of checks can't keep a revocation out.
fn open_locked(folder: Path, shared: Bool) -> io.File {
  path = codes_path(folder)
  file = if shared { io.open(path) } else { io.open_to_write(path, create: false) }
  file.lock(shared: shared)
  refuse_hard_links(folder, file)
  file
}

fn read_header(file: io.File) -> Header? { Header.decode(try file.read_exact(0, page_size)) }

fn own_header(folder: Path, file: io.File) -> Header {
  header = read_header(file) else fail Damage { problem: "the header is unreadable" }
  refuse_foreign_header(folder, header)
  header
}
