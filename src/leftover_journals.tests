// A journal that's put back after its commit, or that comes from a copy, changes no record.
import io
import system { FakeDisk }
import ./helpers { interrupt, long_code, tear_header }
import ./pager
import ./pages { Damage }
import ./records { Code, Record }
import ./reports
import ./yard { Request, answer, grant }

with Fs, Disk, FileInfo, FileControl = FakeDisk.new()

// Makes the changes, of which one has to have an effect, and returns a copy of their journal.
fn commit_and_keep_journal(folder: Path, requests: [Request]) -> List<u8> {
  saved = interrupt(folder, () => { _ = answer(folder, requests) })
  _ = reports.verify(folder)
  saved
}

fn copy_yard() {
  io.make_folders("copy")
  io.copy_file("yard/codes", "copy/codes")
}

test "a journal from a copy of the yard doesn't undo a revocation" {
  pager.create("yard", [u8(7); 16])
  _ = answer("yard", [grant(1), grant(2)])
  copy_yard()
  _ = answer("yard", [:change(long_code(1), :revoke)])

  io.save("yard/journal", commit_and_keep_journal("copy", [:change(long_code(2), :lock_out)]))
  expect answer("yard", [:check(long_code(1))]) fails Damage { .. }
}

type Few = Int where 0 <= it < 6
type Edit = grant_six | revoke_or_grant(Few)
type Edits = List<Edit> where it.size <= 5

// Commits each edit, and returns their journals.
fn journals_of(folder: Path, edits: [Edit]) -> List<List<u8>> {
  edits.map(next => {
    found = reports.list(folder)
    commit_and_keep_journal(folder, match next {
      :grant_six => List.filled_by(6, i => grant(found.size + i))
      :revoke_or_grant(number) => if found[number].1.status == :active {
        [:change(long_code(number), :revoke)]
      } else {
        [grant(number)]
      }
    })
  })
}

// The journal is either refused, with nothing changed, or leaves every record as it was.
fn is_accepted_harmlessly(journal: [u8], is_torn: Bool) -> Bool {
  (expected, codes) = (reports.list("yard"), io.read("yard/codes"))
  if is_torn { tear_header() }
  io.save("yard/journal", journal)
  files = copy Fs.files
  found: List<(Code, Record)>? = reports.list("yard") catch Damage(_) { none }
  expect found == expected or (found is none and Fs.files == files)

  io.remove("yard/journal")
  io.save("yard/codes", codes)
  found is not none
}

test "no leftover journal, of the yard's or of a copy's, changes any record" (
  shared_past: Edits,
  others: Edits,
  own: Edits,
) {
  set_time_limit(120s)
  pager.create("yard", [u8(7); 16])
  var leftovers = journals_of("yard", [:grant_six]) + journals_of("yard", shared_past)
  copy_yard()
  leftovers.append(journals_of("copy", others))
  for next in own {
    latest = journals_of("yard", [next])[0]
    for is_torn in [false, true] {
      for journal in leftovers { _ = is_accepted_harmlessly(journal, is_torn) }

      // A power cut can leave the latest journal, so that one has to be accepted.
      expect is_accepted_harmlessly(latest, is_torn)
    }

    leftovers.push(latest)
  }
}

test "a torn header doesn't let an old grant's journal undo a revocation" {
  pager.create("yard", [u8(7); 16])
  revoke = Request.change(long_code(1), :revoke)
  _ = answer("yard", [grant(1), revoke])
  leftover = commit_and_keep_journal("yard", [grant(1)])
  _ = answer("yard", [revoke])

  tear_header()
  io.save("yard/journal", leftover)
  expect answer("yard", [:check(long_code(1))]) fails Damage { .. }
}
