import system { FakeDisk }
import tasks

with Fs, Disk, FileInfo, FileControl = FakeDisk.new()

const key = [u8(7); 16]

// These tests tell pages apart by their `bucket`.
fn marks(pager: Pager) -> List<Int> {
  List.filled_by(pager.header.pages - 1, i => pager.read(i + 1).bucket)
}

fn saved_marks() -> List<Int> { marks(open_to_read("yard")) }

// Changes the first page to `mark`, and adds another.
fn commit_mark(mark: Int) {
  var pager = open_to_change("yard")
  pager.write(1, Page.empty(mark))
  _ = pager.push(Page.empty(mark))
  pager.commit()
}

// Leaves a journal whose pages haven't all reached the hash file.
fn interrupt_commit(mark: Int) {
  Disk.resize.answer_next(:failed(:full))
  expect commit_mark(mark) fails io.Error { reason: :full, .. }
  expect Fs.files.has("yard/journal")
}

test "changes are seen only once they're committed" {
  create("yard", key)
  var dropped = open_to_change("yard")
  _ = dropped.push(Page.empty(9))
  expect marks(dropped) == [0, 9]
  _ = take dropped
  expect saved_marks() == [0]

  commit_mark(5)
  expect saved_marks() == [5, 5] and Fs.files.keys() == ["yard/codes"]
}

test "an existing file is never replaced" {
  create("yard", key)
  commit_mark(5)
  expect create("yard", key) fails io.Error { reason: :exists, .. }
  expect saved_marks() == [5, 5]
}

test "a reader finishes an interrupted commit" {
  create("yard", key)
  interrupt_commit(5)
  expect saved_marks() == [5, 5] and not Fs.files.has("yard/journal")
}

test "a reader that can't finish an interrupted commit still sees it" {
  create("yard", key)
  interrupt_commit(5)
  Fs.free_bytes = 0
  expect saved_marks() == [5, 5] and Fs.files.has("yard/journal")
}

test "a journal that's left over from an earlier commit is refused" {
  create("yard", key)
  interrupt_commit(5)
  leftover = io.read("yard/journal")
  commit_mark(6)
  io.save("yard/journal", leftover)
  expect saved_marks() fails Damage { .. }

  io.remove("yard/journal")
  expect saved_marks() == [6, 5, 6]
}

test "a recovery saves the new pages that a failed sync lost" {
  create("yard", key)
  Disk.syncs_before_failure = 2  // Saving the journal takes two, so the hash file's is the next.
  expect commit_mark(5) fails io.Error { .. }
  Disk.syncs_before_failure = none
  expect Fs.files.has("yard/journal") and Fs.files.get("yard/codes")?.size == 3 * page_size

  // The new page still reads back, but only from the cache, and writing over it won't save it.
  expect Disk.has_lost_writes()
  commit_mark(6)
  Disk.restart(each(0..4))
  expect saved_marks() == [6, 5, 6]
}

test "a power cut in a commit, and another in its recovery, leave all of it or none" {
  create("yard", key)
  Disk.garbles_torn_writes = true
  Disk.power_loss_after = each(0..16)
  was_acknowledged = {
    commit_mark(5)
    true
  } catch _ {
    false
  }

  Disk.restart(each(0..6))

  Disk.power_loss_after = each(0..8)
  recover("yard") catch _ {}
  Disk.restart(each(0..4))

  expect saved_marks() == [5, 5] or (saved_marks() == [0] and not was_acknowledged)
}

test "a writer that keeps coming back doesn't shut out the gate" {
  create("yard", key)
  (_, waited) = tasks.all(
    () => for _ in 0..30 {
      _held = open_to_change("yard")
      _ = tasks.sleep(2s)
    },
    () => {
      _ = tasks.sleep(1s)
      start = Clock.monotonic()
      _view = open_to_read("yard")
      Clock.monotonic() - start
    },
  )
  expect waited < 2s
}
