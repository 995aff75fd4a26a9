// Commands that want the file at the same time, and the order in which they get it.
import system { FakeDisk }
import tasks

with Fs, Disk, FileInfo, FileControl = FakeDisk.new()

// The proofs rely on this, or else a check could miss a record that a split is moving.
test "the file doesn't change under a reader" {
  create("yard", key)
  (seen, _) = tasks.all(
    () => {
      view = open_to_read("yard")
      _ = tasks.sleep(2s)
      marks(view)
    },
    () => {
      _ = tasks.sleep(1s)
      commit_mark(5)
    },
  )
  expect seen == [0] and saved_marks() == [5, 5]
}

test "a reader waits for a writer, and sees its commit" {
  create("yard", key)
  (_, seen) = tasks.all(
    () => {
      var pager = open_to_change("yard")
      pager.write(1, marked(5))
      _ = tasks.sleep(2s)
      pager.commit()
    },
    () => {
      _ = tasks.sleep(1s)
      saved_marks()
    },
  )
  expect seen == [5]
}

test "a writer that keeps coming back doesn't shut out the gate" {
  create("yard", key)
  (_, waited) = tasks.all(
    () => for _ in 0..30 {
      _held = open_to_change("yard")
      _ = tasks.sleep(2s)
    },
    () => {
      _ = tasks.sleep(1s)
      start = Clock.monotonic()
      _view = open_to_read("yard")
      Clock.monotonic() - start
    },
  )
  expect waited < 2s
}

// Returns how long `open` took, when it began this late beside batches that each hold the file for
// this long at a time. Also returns which batch had each turn.
fn wait_beside(commits: [Duration], late: Duration, open: fn()) -> (Duration, List<Int>) {
  (turns, waited) = tasks.all(
    () => tasks.map(List.filled_by(commits.size, batch => batch), batch => {
      List.filled_by(6, _ => {
        _held = open_to_change("yard")
        _ = tasks.sleep(commits[batch])
        (Clock.monotonic(), batch)
      })
    }),
    () => {
      _ = tasks.sleep(late)
      start = Clock.monotonic()
      open()
      Clock.monotonic() - start
    },
  )
  (waited, turns.flat_map(own => own).sorted().map(((_, batch)) => batch))
}

test "two writers that keep coming back don't shut out the gate" {
  create("yard", key)
  (waited, _) = wait_beside([2s, 2s], 1s, () => { _view = open_to_read("yard") })
  expect waited < 4s
}

test "beside any batches, a command waits one commit for each, and they take turns too" {
  set_time_limit(120s)
  (shortest, late, is_change) = (each(50ms, 600ms), each(20ms, 250ms), each(false, true))
  commits = List.filled_by(each(1, 2, 3, 5), batch => shortest + 30ms * batch)
  create("yard", key)
  (waited, turns) = wait_beside(commits, late, () => {
    _view = if is_change { open_to_change("yard") } else { open_to_read("yard") }
  })

  // A lock that has been freed can take 64 ms to be noticed.
  expect waited.ms() <= commits.sum(commit => commit.ms() + 70)
  expect turns.chunks(commits.size).all(round => Set.of(round).size == commits.size)
}

test "checks that keep overlapping don't shut out a change" {
  create("yard", key)
  (_, waited) = tasks.all(
    () => tasks.map([0ms, 100ms, 200ms], late => {
      _ = tasks.sleep(late)
      for _ in 0..10 {
        _view = open_to_read("yard")
        _ = tasks.sleep(300ms)
      }
    }),
    () => {
      _ = tasks.sleep(450ms)
      start = Clock.monotonic()
      commit_mark(5)
      Clock.monotonic() - start
    },
  )
  expect waited < 300ms
}

test "a check that has to finish a commit keeps its turn" {
  create("yard", key)
  (_, (waited, _)) = tasks.all(
    () => {
      var pager = open_to_change("yard")
      pager.write(1, marked(5))
      _ = tasks.sleep(500ms)
      Disk.resize.answer_next(:failed(:full))
      expect pager.commit() fails io.Error { reason: :full, .. }
    },
    () => tasks.all(
      () => {
        _ = tasks.sleep(100ms)
        start = Clock.monotonic()
        expect saved_marks() == [5]
        Clock.monotonic() - start
      },
      () => {
        _ = tasks.sleep(200ms)
        _held = open_to_change("yard")
        _ = tasks.sleep(2s)
      },
    ),
  )
  expect waited < 500ms
}

test "a command that's suspended while it waits in line is passed after a second" {
  create("yard", key)
  suspended = io.Folder.open_to_edit("yard/")
  wait_in_line(suspended, is_change: true)
  start = Clock.monotonic()
  _view = if each(false, true) { open_to_change("yard") } else { open_to_read("yard") }
  expect 1s <= Clock.monotonic() - start < 1.2s
  _ = take suspended
}

test "a disk that can't hold the line still works" {
  create("yard", key)
  Disk.lock.answer_next(:failed(:unsupported))
  expect saved_marks() == [0]
}
