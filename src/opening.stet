// Makes the hash file, and opens it for a command. All of the checks in trust.stet are made here:
//   - `refuse_hard_links` and `refuse_foreign_header` for every command that opens the file, in
//     `lock_and_check`. If `create` finds a file already there, it makes the first of those too;
//   - `refuse_extra_bytes` only in `open_to_change` and `open_to_verify`.
part of pager

// Makes a hash file with one empty bucket. Fails with `exists` if the folder already has one.
pub fn create(folder: Path, hash_key: [u8; 16]) {
  io.make_folders(folder)
  _lock = io.lock("{folder}/")

  // An earlier run may have made the file, and been killed before its name was durable.
  io.sync(folder)
  if io.exists(codes_path(folder)) {
    refuse_hard_links(folder, io.open(codes_path(folder)))
    fail io.error(codes_path(folder), :exists)
  }

  if io.exists(journal_path(folder)) { fail io.error(journal_path(folder), :exists) }
  header = Header { hash_key, stamp: 0, buckets: 1, pages: 2, entry_bytes: 0, has_id: true }

  // The id comes first, so that a kill never leaves the file without it, or with an earlier run's.
  for name in ids_in(folder) { io.remove("{folder}/{name}") }
  io.save(id_path(folder, header), "")
  io.save_new(codes_path(folder), header.encode() + Page.empty(0).encode(1, header.seed()))
}

// The hash file, locked and found fit to use. `header` is that of the latest commit, even if that
// commit was interrupted.
type Locked { file: io.File, header: Header, interrupted: Interrupted? }

// The caller holds a `Turn`. So a batch can't take the file back between its commits while a check
// waits, and a stream of checks can't keep a revocation out.
fn lock_and_check(folder: Path, shared: Bool) -> Locked {
  path = codes_path(folder)
  file = if shared { io.open(path) } else { io.open_to_write(path, create: false) }
  file.lock(shared: shared)
  refuse_hard_links(folder, file)

  interrupted = find_interrupted(folder, file)
  header = if interrupted is some(commit) {
    commit.journal.after
  } else {
    read_header(file) else fail Damage { problem: "the header is unreadable" }
  }

  refuse_foreign_header(folder, header)

  // The journal's writer may have been killed before its name was durable.
  if interrupted is not none { io.sync(folder) }
  Locked { file, header, interrupted }
}

fn read_header(file: io.File) -> Header? { Header.decode(try file.read_exact(0, page_size)) }

// Waits until nobody else has the file open, and finishes any commit that was interrupted.
pub fn open_to_change(folder: Path) -> Pager {
  claim never uses io.File.write_at except [lock_and_recover]
  claim never uses io.File.resize except [lock_and_recover]

  // A commit cuts the file to the pages that its header counts, so those have to be all of it.
  claim if succeeds {
    last io.File.size(_) returned size and size <= result.header.pages * page_size
  }

  _turn = wait_for_turn(folder, is_change: true)
  (file, header) = lock_and_recover(folder)
  refuse_extra_bytes(file, header)
  Pager { folder, file, can_change: true, committed: header, header, changed: Map() }
}

// Waits until nobody is changing the file. Other readers may have it open too.
pub fn open_to_read(folder: Path) -> Pager { read_only_view(folder, lock_to_read(folder)) }

// Opens the file to read, but refuses it wherever a change would.
pub fn open_to_verify(folder: Path) -> Pager {
  locked = lock_to_read(folder)

  // A commit that couldn't be finished may be about to shrink the file.
  if locked.interrupted is none { refuse_extra_bytes(locked.file, locked.header) }
  read_only_view(folder, locked)
}

fn lock_to_read(folder: Path) -> Locked {
  // It keeps its turn through any recovery, so as not to wait in line again.
  _turn = wait_for_turn(folder, is_change: false)
  locked = lock_and_check(folder, shared: true)
  if locked.interrupted is none { return locked }
  _ = take locked

  // The gate has to keep working on a disk that's full or read-only, so this may fail.
  _ = lock_and_recover(folder) catch io.Error(e) { Log.line("couldn't finish a recovery: {e}") }
  lock_and_check(folder, shared: true)
}

// If a commit is still unfinished, its journal's pages are read in place of the file's.
fn read_only_view(folder: Path, take locked: Locked) -> Pager {
  Locked { file, header, interrupted } = take locked
  changed: Map<PageNumber, Page> = match take interrupted {
    some(Interrupted { journal, .. }) => take journal.changed
    none => Map()
  }

  Pager { folder, file, can_change: false, committed: header, header, changed }
}
