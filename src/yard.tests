// Kills a change at each of its writes, syncs and renames, and then its recovery at each of those.
import file_details
import io
import system { FakeDisk }
import ./helpers { interrupt, long_code, tear_header }
import ./pages { Damage, page_size }
import ./records { Status }
import ./reports

with Fs, Disk, FileInfo, FileControl = FakeDisk.new()

// Each code has a long unit of its own, so about every sixth grant splits a bucket.
fn unit_of(number: Int) -> Unit { "{number}".pad_end(255, 'u') }
fn grant(number: Int) -> Request { :change(long_code(number), :grant(unit_of(number))) }

fn copy_of(disk: FakeDisk) -> FakeDisk { disk.at_snapshot() }

fn after_power_cut(start: FakeDisk, seed: Int) -> FakeDisk {
  var disk = copy_of(start)
  disk.garbles_torn_writes = true
  disk.restart(seed)
  disk
}

fn with_torn_header(start: FakeDisk) -> FakeDisk {
  var disk = copy_of(start)
  with Fs, Disk, FileInfo, FileControl = edit disk { tear_header() }
  disk
}

// Returns all of the hash file but its header.
fn pages_on(disk: FakeDisk) -> [u8] {
  (disk.files.get("yard/codes") else panic("it was created"))[page_size..]
}

// Returns the disk as a kill would leave it after `steps` changes, or none if `work` makes fewer.
fn killed_after(start: FakeDisk, steps: Int, requests: [Request]) -> FakeDisk? {
  var disk = copy_of(start)
  disk.snapshot_at = steps
  with Fs, Disk, FileInfo, FileControl = edit disk { _ = answer("yard", requests) }
  if disk.has_snapshot() { disk.at_snapshot() } else { none }
}

// Kills the requests at each of their steps, and then each recovery at each of its steps, with and
// without a power cut. `state_of` always has to give `before` or `after`. `inspect` gets the disk
// after each of the first kills. Returns how many kills there were.
fn expect_all_or_nothing<State: Equal, E>(
  start: FakeDisk,
  requests: [Request],
  before: State,
  after: State,
  state_of: fn(FakeDisk) -> State fails E,
  first_seed: Int = 0,
  inspect: fn(FakeDisk) fails E,
) -> Int {
  // Each comparison has a name, since the compiler crashes on an `expect` of generic values.
  var steps = 0, kills = 0, times_done = 0
  while killed_after(start, steps, requests) is some(killed) {
    outcome = state_of(killed)
    is_whole = outcome == before or outcome == after
    expect is_whole
    if outcome == after { times_done += 1 }
    inspect(killed)

    var recovery_steps = 0
    while killed_after(killed, recovery_steps, [:check("0")]) is some(killed_again) {
      is_unchanged = state_of(killed_again) == outcome
      expect is_unchanged

      survivor = state_of(after_power_cut(killed_again, first_seed + kills + recovery_steps))
      is_still_whole = survivor == before or survivor == after
      expect is_still_whole
      recovery_steps += 1
    }

    kills += 1 + recovery_steps
    steps += 1
  }

  expect 0 < times_done < steps
  kills
}

// Also verifies the file, and that the gate agrees with the list.
fn statuses(start: FakeDisk) -> List<Status> {
  var disk = copy_of(start)
  with Fs, Disk, FileInfo, FileControl = edit disk {
    found = reports.list("yard")
    replies = answer("yard", found.map(((code, _)) => Request.check(code)))
    for number, (code, record) in found {
      expect code == long_code(number) and record.unit == unit_of(number)
      expect (replies[number] is :admitted(_)) == (record.status == :active)
    }

    found.map(((_, record)) => record.status)
  }
}

test "a kill anywhere in a split, and anywhere in its recovery, loses and revives nothing" {
  set_time_limit(120s)
  var disk = FakeDisk.new(), before = List<Status>(), kills = 0, splits_past_overflow = 0
  with Fs, Disk, FileInfo, FileControl = edit disk { pager.create("yard", [u8(each(1, 2)); 16]) }

  // Each transaction grants six codes, so it splits a bucket. That's three whole rounds of splits.
  for split in 0..8 {
    first = 6 * split
    var requests = List.filled_by(6, i => grant(first + i))
    var after = before + List.filled(6, Status.active)
    requests.push(:change(long_code(first), :lock_out))
    after[first] = :locked_out
    requests.push(:change(long_code(split), :revoke))
    after[split] = :revoked

    var finished = copy_of(disk)
    with Fs, Disk, FileInfo, FileControl = edit finished { _ = answer("yard", requests) }

    kills += expect_all_or_nothing(disk, requests, before, after, statuses, kills, killed => {
      // The header is written, and so can be torn, only after all the pages.
      if killed.files.has("yard/journal") and pages_on(killed) == pages_on(finished) {
        expect statuses(with_torn_header(killed)) == after
      } else {
        expect statuses(with_torn_header(killed)) fails Damage { .. }
      }
    })

    with Fs, Disk, FileInfo, FileControl = edit disk {
      if reports.verify("yard").overflow_pages > 0 { splits_past_overflow += 1 }
      _ = answer("yard", requests)
      expect reports.verify("yard").buckets == split + 2
    }

    expect statuses(disk) == after and statuses(after_power_cut(disk, split)) == after
    before = after
  }

  // The test reached the cases that it's meant for.
  expect kills > 500 and splits_past_overflow > 0
}

// Returns the yard's records, and whether A1 refuses a grant. If so, none of its codes gets in.
fn state_of_a1(start: FakeDisk) -> (List<(Code, Record)>, Bool) {
  var disk = copy_of(start)
  with Fs, Disk, FileInfo, FileControl = edit disk {
    found = reports.list("yard")
    is_refused = answer("yard", [:change("new", :grant("A1"))]) == [:refused(:overlocked)]
    replies = answer("yard", found.map(((code, _)) => Request.check(code)))
    expect not (is_refused and replies.has(:admitted("A1")))
    (found, is_refused)
  }
}

test "a kill anywhere in a unit's change, or in its recovery, reaches all its codes or none" {
  set_time_limit(120s)
  change = each(UnitChange.all)
  var disk = FakeDisk.new()
  with Fs, Disk, FileInfo, FileControl = edit disk {
    pager.create("yard", [u8(7); 16])
    _ = answer("yard", List.filled_by(60, number => {
      Request.change(long_code(number), :grant(if number % 2 == 0 { "A1" } else { "B2" }))
    }))

    _ = answer("yard", [:change(long_code(0), :revoke), :change(long_code(2), :lock_out)])
    if change != :overlock { _ = answer("yard", [:change_unit("A1", :overlock)]) }
    expect reports.verify("yard").buckets > 4
  }

  before = state_of_a1(disk)
  records_after = before.0.map(((code, record)) => {
    if record.unit == "B2" or (code <= long_code(2) and change != :vacate) { return (code, record) }
    status: Status = match change {
      :overlock => :overlocked
      :release => :active
      :vacate => :revoked
    }

    (code, Record { unit: "A1", status })
  })

  after = (records_after, change == :overlock)
  _ = expect_all_or_nothing(disk, [:change_unit("A1", change)], before, after, state_of_a1, _ => {})
}

fn records_on(start: FakeDisk) -> List<(Code, Record)> {
  var disk = copy_of(start)
  with Fs, Disk, FileInfo, FileControl = edit disk { reports.list("yard") }
}

test "a kill anywhere in a replacement, or in its recovery, leaves just one of the two codes" {
  set_time_limit(120s)
  status = each(Status.active, Status.locked_out)
  (old_code, new_code) = (long_code(0), long_code(17))
  replacement = Request.replace(old_code, new_code)
  var disk = FakeDisk.new()
  with Fs, Disk, FileInfo, FileControl = edit disk {
    pager.create("yard", [u8(7); 16])
    _ = answer("yard", List.filled_by(17, number => grant(number)))
    if status == :locked_out { _ = answer("yard", [:change(old_code, :lock_out)]) }
    expect reports.verify("yard").buckets == 3
  }

  before = records_on(disk)
  after = [(old_code, Record { unit: unit_of(0), status: :revoked })]
    + before[1..]
    + [(new_code, Record { unit: unit_of(0), status })]
  _ = expect_all_or_nothing(disk, [replacement], before, after, records_on, killed => {
    // The clerk missed the reply, and sends the command again.
    var retried = copy_of(killed)
    with Fs, Disk, FileInfo, FileControl = edit retried {
      expect answer("yard", [replacement]) == [:replaced(unit_of(0))]
      expect reports.list("yard") == after and reports.verify("yard").buckets == 4
    }
  })
}

// The folder either admits each of the first `count` codes, or fails and changes nothing.
fn admits_all_or_refuses(folder: Path, count: Size) -> Bool {
  files = copy Fs.files
  checks = List.filled_by(count, number => Request.check(long_code(number)))
  replies = answer(folder, checks) catch _ { return Fs.files == files }
  replies.all(reply => reply is :admitted(_))
}

test "wherever a split is killed, no name for the file loses a code" {
  set_time_limit(120s)
  count = each(5, 11, 17, 23)  // The next grant splits a bucket.
  var disk = FakeDisk.new()
  with Fs, Disk, FileInfo, FileControl = edit disk {
    pager.create("yard", [u8(7); 16])
    _ = answer("yard", List.filled_by(count, number => grant(number)))
  }

  var steps = 0
  while killed_after(disk, steps, [grant(count)]) is some(killed) {
    expected = records_on(killed)
    var linked = copy_of(killed)
    with Fs, Disk, FileInfo, FileControl = edit linked {
      io.make_folders("gate")
      file_details.make_hard_link("yard/codes", "gate/codes")
      expect admits_all_or_refuses("gate", count) and admits_all_or_refuses("yard", count)
      io.remove("gate/codes")
      expect reports.list("yard") == expected
    }

    steps += 1
  }

  expect steps > 5
}

// Where a rename can't refuse to replace, as on NFS, a new file gets its name by a hard link.
test "wherever an init is killed, the yard works once it's run again, but not through a link" {
  var steps = 0
  loop {
    var disk = FakeDisk.new()
    disk.supports_new_renames = false
    disk.snapshot_at = steps
    with Fs, Disk, FileInfo, FileControl = edit disk { pager.create("yard", [u8(7); 16]) }
    if not disk.has_snapshot() { break }

    var killed = disk.at_snapshot()
    with Fs, Disk, FileInfo, FileControl = edit killed {
      if not io.exists("yard/codes") { pager.create("yard", [u8(8); 16]) }
      _ = answer("yard", [grant(0)])
      expect reports.verify("yard").records == 1

      io.make_folders("gate")
      file_details.make_hard_link("yard/codes", "gate/codes")
      expect reports.verify("yard") fails _
      expect reports.verify("gate") fails _
    }

    steps += 1
  }

  expect steps > 5
}

// Makes the changes, of which one has to have an effect, and returns a copy of their journal.
fn commit_and_keep_journal(folder: Path, requests: [Request]) -> List<u8> {
  saved = interrupt(folder, () => { _ = answer(folder, requests) })
  _ = reports.verify(folder)
  saved
}

fn copy_yard() {
  io.make_folders("copy")
  io.copy_file("yard/codes", "copy/codes")
}

test "a journal from a copy of the yard doesn't undo a revocation" {
  pager.create("yard", [u8(7); 16])
  _ = answer("yard", [grant(1), grant(2)])
  copy_yard()
  _ = answer("yard", [:change(long_code(1), :revoke)])

  io.save("yard/journal", commit_and_keep_journal("copy", [:change(long_code(2), :lock_out)]))
  expect answer("yard", [:check(long_code(1))]) fails Damage { .. }
}

type Few = Int where 0 <= it < 6
type Edit = grant_six | revoke_or_grant(Few)
type Edits = List<Edit> where it.size <= 5

// Commits each edit, and returns their journals.
fn journals_of(folder: Path, edits: [Edit]) -> List<List<u8>> {
  edits.map(next => {
    found = reports.list(folder)
    commit_and_keep_journal(folder, match next {
      :grant_six => List.filled_by(6, i => grant(found.size + i))
      :revoke_or_grant(number) => if found[number].1.status == :active {
        [:change(long_code(number), :revoke)]
      } else {
        [grant(number)]
      }
    })
  })
}

// The journal is either refused, with nothing changed, or leaves every record as it was.
fn is_accepted_harmlessly(journal: [u8], is_torn: Bool) -> Bool {
  (expected, codes) = (reports.list("yard"), io.read("yard/codes"))
  if is_torn { tear_header() }
  io.save("yard/journal", journal)
  files = copy Fs.files
  found: List<(Code, Record)>? = reports.list("yard") catch Damage(_) { none }
  expect found == expected or (found is none and Fs.files == files)

  io.remove("yard/journal")
  io.save("yard/codes", codes)
  found is not none
}

test "no leftover journal, of the yard's or of a copy's, changes any record" (
  shared_past: Edits,
  others: Edits,
  own: Edits,
) {
  set_time_limit(120s)
  pager.create("yard", [u8(7); 16])
  var leftovers = journals_of("yard", [:grant_six]) + journals_of("yard", shared_past)
  copy_yard()
  leftovers.append(journals_of("copy", others))
  for next in own {
    latest = journals_of("yard", [next])[0]
    for is_torn in [false, true] {
      for journal in leftovers { _ = is_accepted_harmlessly(journal, is_torn) }

      // A power cut can leave the latest journal, so that one has to be accepted.
      expect is_accepted_harmlessly(latest, is_torn)
    }

    leftovers.push(latest)
  }
}

test "a torn header doesn't let an old grant's journal undo a revocation" {
  pager.create("yard", [u8(7); 16])
  revoke = Request.change(long_code(1), :revoke)
  _ = answer("yard", [grant(1), revoke])
  leftover = commit_and_keep_journal("yard", [grant(1)])
  _ = answer("yard", [revoke])

  tear_header()
  io.save("yard/journal", leftover)
  expect answer("yard", [:check(long_code(1))]) fails Damage { .. }
}

test "a unit's change reaches the codes that it has by then, in the same transaction" {
  pager.create("yard", [u8(7); 16])
  _ = answer("yard", [:change("1", :grant("A1")), :change("2", :grant("A1"))])
  replies = answer("yard", [
    :change("2", :revoke),
    :change("2", :grant("B2")),
    :change("3", :grant("A1")),
    :change_unit("A1", :overlock),
    :change("4", :grant("A1")),
    :change_unit("C3", :vacate),
    :change("5", :grant("C3")),
  ])

  expect replies[3..] == [
    :changed_unit(:overlock, "A1"),
    :refused(:overlocked),
    :refused(:unknown_unit),
    :changed(:grant("C3"), "C3"),
  ]
  expect reports.list("yard").map(((code, record)) => "{code} {record.status.text} {record.unit}")
    == ["1 overlocked A1", "2 active B2", "3 overlocked A1", "5 active C3"]
  expect reports.verify("yard").records == 4
}

test "a unit's change reaches the codes that replacements gave it, in the same transaction" {
  (change, status) = each((UnitChange.overlock, "overlocked"), (UnitChange.vacate, "revoked"))
  pager.create("yard", [u8(7); 16])
  _ = answer("yard", [
    :change("1", :grant("A1")),
    :change("2", :grant("B2")),
    :change("2", :revoke),
  ])
  replies = answer("yard", [
    :replace("1", "3"),
    :replace("3", "2"),
    :change_unit("A1", change),
    :change_unit("B2", :overlock),
  ])

  expect replies
    == [:replaced("A1"), :replaced("A1"), :changed_unit(change, "A1"), :refused(:unknown_unit)]
  expect reports.list("yard").map(((code, record)) => "{code} {record.status.text} {record.unit}")
    == ["1 revoked A1", "2 {status} A1", "3 revoked A1"]
}

// Returns how many pages the requests read.
fn reads_for(requests: [Request]) -> Int {
  earlier = Disk.read_at.calls.size
  _ = answer("yard", requests)
  Disk.read_at.calls.size - earlier
}

test "a grant or a replacement reads a few pages of a large file, and units share one pass" {
  pager.create("yard", [u8(7); 16])
  _ = answer("yard", List.filled_by(600, number => grant(number)))
  summary = reports.verify("yard")
  page_count = summary.buckets + summary.overflow_pages
  expect page_count > 100
  expect reads_for([grant(600)]) < 12
  expect reads_for([:replace(long_code(600), long_code(601))]) < 2 * 12  // It writes two records.
  expect reads_for(List.filled_by(10, number => Request.change_unit(unit_of(number), :overlock)))
    < 2 * page_count
}

type Between = nothing | check | grant | replace | lock_out | move_away | other_unit(UnitChange)
type Betweens = List<Between> where it.size <= 8

test "whatever comes between, a repeat of a unit's change doesn't look up all its codes again" (
  change: UnitChange,
  betweens: Betweens,
) {
  set_time_limit(120s)
  repeat = Request.change_unit("V", change)
  pager.create("yard", [u8(7); 16])
  grants = List.filled_by(200, number => Request.change(long_code(number), :grant("V")))
  _ = answer("yard", grants + [:change("a", :grant("A1")), repeat])

  var requests: List<Request> = [repeat]
  for number, between in betweens {
    (own, new_code) = (long_code(number), long_code(200 + number))
    requests.append(match between {
      :nothing => []
      :check => [:check(own)]
      :grant => [:change(new_code, :grant("V"))]
      :replace => [:replace(own, new_code)]
      :lock_out => [:change(own, :lock_out)]
      :move_away => [:change(own, :revoke), :change(own, :grant("B2"))]
      :other_unit(other) => [:change_unit("A1", other)]
    })

    requests.push(repeat)
  }

  // Few pages are changed, so nearly every lookup reads the disk.
  once = reads_for([repeat])
  expect reads_for(requests) <= once + 12 * requests.size
}
