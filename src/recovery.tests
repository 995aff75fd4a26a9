// Commits that were interrupted, and which journals may finish them.
import codec
import system { FakeDisk }
import ./helpers { create_old_yard, interrupt, tear_header }
import ./records

with Fs, Disk, FileInfo, FileControl = FakeDisk.new()

fn recover(folder: Path) { _recovered = open_to_change(folder) }

test "a reader finishes an interrupted commit" {
  create("yard", key)
  interrupt_commit(5)
  expect saved_marks() == [5, 5] and not Fs.files.has("yard/journal")
}

test "a reader finishes an interrupted commit even if it has no pages to write" {
  create("yard", key)
  commit_mark(5)
  _ = interrupt("yard", () => commit_change("yard", (edit pager) => pager.pop()))
  expect marks(open_to_verify("yard")) == [5] and not Fs.files.has("yard/journal")
}

test "a reader that can't finish an interrupted commit still sees it" {
  create("yard", key)
  interrupt_commit(5)
  Fs.free_bytes = 0
  expect saved_marks() == [5, 5] and Fs.files.has("yard/journal")
}

test "a file isn't too long while its journal has yet to shrink it" {
  create("yard", key)
  commit_mark(4)
  var pager = open_to_change("yard")
  pager.write(1, marked(5))
  pager.pop()
  Disk.resize.answer_next(:failed(:full))
  expect pager.commit() fails io.Error { reason: :full, .. }

  Disk.resize.answer_next(:failed(:full))
  expect open_to_verify("yard") succeeds
  expect Fs.files.get("yard/codes")?.size == 3 * page_size
}

test "a journal that can't be read stops a reader and a writer" {
  create("yard", key)
  interrupt_commit(5)
  Fs.denied = ["yard/journal"]
  expect saved_marks() fails io.Error { reason: :denied, .. }
  expect recover("yard") fails io.Error { reason: :denied, .. }
}

test "a journal that's left over from an earlier commit is refused" {
  create("yard", key)
  interrupt_commit(5)
  leftover = io.read("yard/journal")
  commit_mark(6)
  io.save("yard/journal", leftover)
  expect saved_marks() fails Damage { .. }

  io.remove("yard/journal")
  expect saved_marks() == [6, 5, 6]
}

// Returns the journal of a commit that has since been finished.
fn journal_of(folder: Path, change: fn(edit Pager)) -> List<u8> {
  saved = interrupt(folder, () => commit_change(folder, change))
  recover(folder)
  saved
}

// Neither a reader nor a writer accepts the journal, or changes anything.
fn expect_refused(journal: [u8]) {
  io.save("yard/journal", journal)
  files = copy Fs.files
  expect saved_marks() fails Damage { .. }
  expect recover("yard") fails Damage { .. }
  expect Fs.files == files
}

test "another yard's journal is refused, even after as many commits" {
  create("yard", key)
  create("other", [u8(8); 16])
  journal = journal_of("other", (edit pager) => pager.write(1, marked(5)))

  // The yard has now had as many commits as the other before that journal, or after it.
  if each(false, true) {
    _ = journal_of("yard", (edit pager) => pager.write(1, marked(6)))
  }

  expect_refused(journal)
}

test "another yard's journal is refused, even if its header came with it" {
  create("yard", key)
  commit_mark(6)
  create("other", [u8(8); 16])
  io.open_to_write("yard/codes").write_at(0, io.read("other/codes")[..page_size])
  expect_refused(journal_of("other", (edit pager) => pager.write(1, marked(5))))
}

test "a journal from a copy of the yard that has grown differently is refused" {
  create("yard", key)
  create("copy", key)
  journal = journal_of("copy", (edit pager) => pager.write(1, marked(5)))
  commit_mark(6)
  expect_refused(journal)
}

type PageState = unwritten | written | torn

// Leaves the pages of an interrupted commit in every state, and returns whether all were written.
fn write_some_pages(mark: Int) -> Bool {
  seed = Journal.decode(io.read("yard/journal")).after.seed()
  states = [each(PageState.all), each(PageState.all)]
  for i, state in states {
    image = match state {
      :unwritten => continue
      :written => marked(mark).encode(i + 1, seed)
      :torn => List.filled(page_size, u8(0xa5))
    }

    io.open_to_write("yard/codes").write_at((i + 1) * page_size, image)
  }

  states.all(state => state == :written)
}

test "a torn header is mended by the journal, but only if all its pages were written" {
  create("yard", key)
  interrupt_commit(5)
  is_complete = write_some_pages(5)
  tear_header()
  if is_complete {
    expect saved_marks() == [5, 5] and not Fs.files.has("yard/journal")
  } else {
    expect_refused(io.read("yard/journal"))
  }
}

test "with the old header or the new one, a commit is finished whichever of its pages were written" {
  create("yard", key)
  interrupt_commit(5)
  _ = write_some_pages(5)
  journal = Journal.decode(io.read("yard/journal"))
  io.open_to_write("yard/codes").write_at(0, each(journal.before, journal.after).encode())
  expect saved_marks() == [5, 5] and not Fs.files.has("yard/journal")
}

test "a torn header doesn't let in another yard's journal" {
  create("yard", key)
  create("other", [u8(8); 16])
  _ = journal_of("yard", (edit pager) => pager.write(1, marked(6)))
  journal = journal_of("other", (edit pager) => pager.write(1, marked(5)))
  if each(false, true) { tear_header() } else { io.save("yard/codes", "") }
  expect_refused(journal)
}

type LaterChange = rewrite | grow | shrink | split | add_elsewhere

test "a torn header doesn't let in a journal that would undo a later commit" {
  create("yard", key)
  commit_mark(4)
  journal = journal_of("yard", (edit pager) => pager.write(1, marked(5)))
  later = each(LaterChange.all)
  _ = journal_of("yard", (edit pager) => match later {
    :rewrite => pager.write(1, marked(6))
    :grow => { _ = pager.push(marked(6)) }
    :shrink => pager.pop()
    :split => {
      pager.write(2, Page.empty(1))
      pager.count_new_bucket()
    }
    :add_elsewhere => {
      var page = marked(6)
      expect page.add(:code("1"), records.Record { unit: "A1", status: :active })
      pager.write(2, page)
      pager.count_entry_bytes(page.entry_bytes())
    }
  })

  tear_header()
  expect_refused(journal)
}

test "a torn header doesn't let in a journal that would cut off a later commit's page" {
  create("yard", key)
  commit_mark(4)
  journal = journal_of("yard", (edit pager) => pager.pop())
  _ = journal_of("yard", (edit pager) => { _ = pager.push(marked(6)) })
  tear_header()
  expect_refused(journal)
}

test "a journal from the first version of the program is still replayed" {
  create_old_yard("yard", key)
  saved = codec.from_hex(
    "83a766b2ae7bc785c502441e2f3e175d2f960101030050070707070707070707070707070707076401834f7c5e"
      + "d1abed05e04002834f7c5ed1abed05e04085c502441e2f3e175d2f960100020050070707070707070707070707070707070e9d232d"
  )
  io.save("yard/journal", saved else panic("it's hex"))
  expect open_to_read("yard").read(2) == Page.empty(5)
}

// journal.stet says what the field was for.
test "a journal with a field that has since been removed is still replayed" {
  create_old_yard("yard", key)
  saved = codec.from_hex(
    "84a7661da0b2ae7bc785c502441e2f3e175d2f9601010206500707070707070707070707070707070762011b"
      + "8fa6dac16201834f7c5ed1abed00e04601020031413185c502441e2f3e175d2f960100020050070707070707"
      + "070707070707070707070280b683"
  )
  io.save("yard/journal", saved else panic("it's hex"))
  expect open_to_read("yard").read(1).get(:code("1"))?.unit == "A1"
}

test "a journal from before yards had ids is still replayed" {
  create_old_yard("yard", key)
  saved = codec.from_hex(
    "83a766b2ae7bc786c502441e2f3e175d01662f96011f398d6e2c8e533365020d015007070707070707070707"
      + "0707070707076201834f7c5ed1abed00e04d0102033141310202834131413186c502441e2f3e175d01662f96"
      + "01000200005007070707070707070707070707070707cf5e5d9f"
  )
  io.save("yard/journal", saved else panic("it's hex"))
  expect open_to_read("yard").read(1).get(:code("1"))?.status == :overlocked
  expect Fs.files.keys() == ["yard/codes"]

  // Such a yard's journals are still written that way, so an older program can finish them.
  expect saved is some(journal) and Journal.decode(journal).encode() == journal
}

test "a recovery saves the new pages that a failed sync lost" {
  create("yard", key)
  Disk.syncs_before_failure = 2  // Saving the journal takes two, so the hash file's is the next.
  expect commit_mark(5) fails io.Error { .. }
  Disk.syncs_before_failure = none
  expect Fs.files.has("yard/journal") and Fs.files.get("yard/codes")?.size == 3 * page_size

  // The new page still reads back, but only from the cache, and writing over it won't save it.
  expect Disk.has_lost_writes()
  commit_mark(6)
  Disk.restart(each(0..4))
  expect saved_marks() == [6, 5, 6]
}

test "a commit survives a failed sync of its header, and then a power cut in its recovery" {
  create("yard", key)
  Disk.garbles_torn_writes = true
  Disk.syncs_before_failure = 3  // Saving the journal takes two, and the pages one.
  expect commit_mark(5) fails io.Error { .. }
  Disk.syncs_before_failure = none

  Disk.power_loss_after = each(0..8)
  recover("yard") catch _ {}
  Disk.restart(each(0..12))
  expect saved_marks() == [5, 5]
}

test "a power cut in a commit, and another in its recovery, leave all of it or none" {
  create("yard", key)
  Disk.garbles_torn_writes = true
  Disk.power_loss_after = each(0..16)
  was_acknowledged = {
    commit_mark(5)
    true
  } catch _ {
    false
  }

  Disk.restart(each(0..6))

  Disk.power_loss_after = each(0..8)
  recover("yard") catch _ {}
  Disk.restart(each(0..4))

  expect saved_marks() == [5, 5] or (saved_marks() == [0] and not was_acknowledged)
}
