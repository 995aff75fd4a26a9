// Commands get the file in the order that they asked for it.
//
// Those who wait for a lock aren't served in order, so they form a line first. A command holds its
// place by locking that byte of the folder. So the line needs no file and no right to write one,
// and a command that's killed leaves it. It only sets the order: the file's lock keeps them apart.
part of pager

// Places start from 0 again whenever the line is empty, so they never run out.
const place_count = 1 << 48

// The folder's bytes form two rows, each with a byte for every place. Every command holds its byte
// in the first row. A change also holds its byte in the second, since checks wait only for changes.
const commands_row = 0
const changes_row = commands_row + place_count

// While this is held, nobody else asks for the file's lock. Older programs don't join the line, but
// they take the folder's lock too, and so does `create`.
type Turn { line: io.Folder, folder_lock: io.Lock }

fn wait_for_turn(folder: Path, is_change: Bool) -> Turn {
  line = io.Folder.open_to_edit("{folder}/")

  // The gate still has to work on a disk that has no such locks.
  wait_in_line(line, is_change) catch io.Error { reason: :unsupported, .. } {}
  Turn { line, folder_lock: io.lock("{folder}/") }
}

const poll_interval = 2ms

fn wait_in_line(line: io.Folder, is_change: Bool) {
  place = end_of(line)
  hold(line, commands_row + place)
  if is_change { hold(line, changes_row + place) }

  awaited_row = if is_change { commands_row } else { changes_row }
  var watch = StallWatch()
  while is_any_held(line, awaited_row, 0, place) and not watch.has_stalled() {
    if tasks.sleep(poll_interval) != :woke { fail line.error("", :canceled) }
    watch.probe_if_due(line)
  }
}

// Returns a place that's behind everyone who was in line throughout the call.
fn end_of(line: io.Folder) -> Int {
  if not is_any_held(line, commands_row, 0, place_count) { return 0 }
  var held = 0, free = place_count - 1
  while free - held > 1 {
    middle = (held + free) / 2
    if is_any_held(line, commands_row, middle, place_count) { held = middle } else { free = middle }
  }

  free
}

fn hold(line: io.Folder, byte: Int) {
  if Disk.lock(line.handle, byte, 1, :shared) is :failed(reason) { fail line.error("", reason) }
}

// Whether another command holds the row's byte for a place from `start` up to `end`.
fn is_any_held(line: io.Folder, row: Int, start: Int, end: Int) -> Bool {
  start < end and match Disk.is_locked(line.handle, row + start, end - start) {
    :locked => true
    :unlocked => false
    :failed(reason) => fail line.error("", reason)
  }
}

const probe_interval = 100ms
const stall_time = 1s

// Whoever is first in line takes the folder's lock. If that stays free, those ahead have been
// suspended, and mustn't hold up the gate.
type StallWatch { probed_at: MonotonicTime, busy_at: MonotonicTime }

fn StallWatch.new() -> StallWatch {
  now = Clock.monotonic()
  StallWatch { probed_at: now, busy_at: now }
}

fn StallWatch.has_stalled(self) -> Bool { @probed_at - @busy_at >= stall_time }

fn StallWatch.probe_if_due(edit self, line: io.Folder) {
  if Clock.monotonic() - @probed_at < probe_interval { return }
  @probed_at = Clock.monotonic()
  if is_busy(line) { @busy_at = @probed_at }
}

fn is_busy(line: io.Folder) -> Bool {
  _probe = line.lock(0s, shared: true) catch io.Error { reason: :busy, .. } { return true }
  false
}
