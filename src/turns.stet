// Commands get the file in the order that they asked for it.
//
// Those who wait for a lock aren't served in order, so they form a line first. A command holds its
// place by locking that byte of the folder. So the line needs no file and no right to write one,
// and a command that's killed leaves it. It only sets the order: the file's lock keeps them apart.
part of pager

// A change also locks the byte that's this far past its place, since checks wait only for changes.
// Places start from 0 again whenever the line is empty.
const places = 1 << 48

// While this is held, nobody else asks for the file's lock. Older programs don't join the line, but
// they take the folder's lock too, and so does `create`.
type Turn { line: io.Folder, folder_lock: io.Lock }

fn wait_for_turn(folder: Path, is_change: Bool) -> Turn {
  line = io.Folder.open_to_edit("{folder}/")

  // The gate still has to work on a disk that has no such locks.
  wait_in_line(line, is_change) catch io.Error { reason: :unsupported, .. } {}
  Turn { line, folder_lock: io.lock("{folder}/") }
}

const poll_interval = 2ms
const probe_interval = 100ms
const stall_time = 1s

fn wait_in_line(line: io.Folder, is_change: Bool) {
  place = end_of(line)
  hold(line, place)
  if is_change { hold(line, places + place) }

  // Whoever is first in line takes the folder's lock. If that stays free, those ahead have been
  // suspended, and mustn't hold up the gate.
  first = if is_change { 0 } else { places }
  var probed_at = Clock.monotonic(), busy_at = probed_at
  while is_any_held(line, first, first + place) and probed_at - busy_at < stall_time {
    if tasks.sleep(poll_interval) != :woke { fail line.error("", :canceled) }
    if Clock.monotonic() - probed_at >= probe_interval {
      probed_at = Clock.monotonic()
      if is_busy(line) { busy_at = probed_at }
    }
  }
}

// Returns a place that's behind everyone who was in line throughout the call.
fn end_of(line: io.Folder) -> Int {
  if not is_any_held(line, 0, places) { return 0 }
  var held = 0, free = places - 1
  while free - held > 1 {
    middle = (held + free) / 2
    if is_any_held(line, middle, places) { held = middle } else { free = middle }
  }

  free
}

fn hold(line: io.Folder, byte: Int) {
  if Disk.lock(line.handle, byte, 1, :shared) is :failed(reason) { fail line.error("", reason) }
}

// Whether another command holds a byte from `start` up to `end`.
fn is_any_held(line: io.Folder, start: Int, end: Int) -> Bool {
  start < end and match Disk.is_locked(line.handle, start, end - start) {
    :locked => true
    :unlocked => false
    :failed(reason) => fail line.error("", reason)
  }
}

fn is_busy(line: io.Folder) -> Bool {
  _probe = line.lock(0s, shared: true) catch io.Error { reason: :busy, .. } { return true }
  false
}
