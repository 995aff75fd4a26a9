// Making a file, and committing to it. recovery.tests and turns.tests use these helpers too.
import system { FakeDisk }
import ./helpers { interrupt }

with Fs, Disk, FileInfo, FileControl = FakeDisk.new()

const key = [u8(7); 16]

// These tests tell pages apart by their `next`.
fn marked(mark: Int) -> Page {
  var page = Page.empty(0)
  page.next = mark
  page
}

fn marks(pager: Pager) -> List<Int> {
  List.filled_by(pager.header.pages - 1, i => pager.read(i + 1).next else 0)
}

fn saved_marks() -> List<Int> { marks(open_to_read("yard")) }

fn files_but_the_id() -> List<Text> {
  Fs.files.keys().filter(name => not name.ends_with(id_suffix))
}

fn commit_change(folder: Path, change: fn(edit Pager)) {
  var pager = open_to_change(folder)
  change(edit pager)
  pager.commit()
}

// Changes the first page to `mark`, and adds another.
fn commit_mark(mark: Int) {
  commit_change("yard", (edit pager) => {
    pager.write(1, marked(mark))
    _ = pager.push(marked(mark))
  })
}

// Leaves a journal whose pages haven't all reached the hash file.
fn interrupt_commit(mark: Int) { _ = interrupt("yard", () => commit_mark(mark)) }

test "changes are seen only once they're committed" {
  create("yard", key)
  var dropped = open_to_change("yard")
  _ = dropped.push(marked(9))
  expect marks(dropped) == [0, 9]
  _ = take dropped
  expect saved_marks() == [0]

  commit_mark(5)
  expect saved_marks() == [5, 5] and files_but_the_id() == ["yard/codes"]
}

test "a transaction that only drops a page is committed too" {
  create("yard", key)
  commit_mark(5)
  var pager = open_to_change("yard")
  pager.pop()
  pager.commit()
  expect saved_marks() == [5] and Fs.files.get("yard/codes")?.size == 2 * page_size
}

test "an existing file is never replaced" {
  create("yard", key)
  commit_mark(5)
  expect create("yard", key) fails io.Error { reason: :exists, .. }
  expect saved_marks() == [5, 5]
}

test "no new file is made beside a journal whose own file has gone" {
  create("yard", key)
  interrupt_commit(5)
  io.remove("yard/codes")
  expect create("yard", key) fails io.Error { reason: :exists, .. }
  expect files_but_the_id() == ["yard/journal"]
}

test "a yard that's made again in the same folder refuses the earlier one's file" {
  create("yard", key)
  io.rename("yard/codes", "earlier")
  create("yard", [u8(8); 16])
  expect saved_marks() == [0]
  io.rename("earlier", "yard/codes")
  expect saved_marks() fails Damage { .. }
}
