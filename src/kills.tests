// Kills a change at each of its writes, syncs and renames, and then its recovery at each of those.
// The last two tests also give the file a hard link after a kill.
import file_details
import io
import system { FakeDisk }
import ./helpers { long_code, tear_header }
import ./pager
import ./pages { Damage, page_size }
import ./records { Code, Record, Status, UnitChange }
import ./reports
import ./yard { Request, answer, grant, unit_of }

with Fs, Disk, FileInfo, FileControl = FakeDisk.new()

fn copy_of(disk: FakeDisk) -> FakeDisk { disk.at_snapshot() }

fn after_power_cut(start: FakeDisk, seed: Int) -> FakeDisk {
  var disk = copy_of(start)
  disk.garbles_torn_writes = true
  disk.restart(seed)
  disk
}

fn with_torn_header(start: FakeDisk) -> FakeDisk {
  var disk = copy_of(start)
  with Fs, Disk, FileInfo, FileControl = edit disk { tear_header() }
  disk
}

// Returns all of the hash file but its header.
fn pages_on(disk: FakeDisk) -> [u8] {
  (disk.files.get("yard/codes") else panic("it was created"))[page_size..]
}

// Returns the disk as a kill would leave it after `steps` changes, or none if `work` makes fewer.
fn killed_after(start: FakeDisk, steps: Int, requests: [Request]) -> FakeDisk? {
  var disk = copy_of(start)
  disk.snapshot_at = steps
  with Fs, Disk, FileInfo, FileControl = edit disk { _ = answer("yard", requests) }
  if disk.has_snapshot() { disk.at_snapshot() } else { none }
}

// Kills the requests at each of their steps, and then each recovery at each of its steps, with and
// without a power cut. `state_of` always has to give `before` or `after`. `inspect` gets the disk
// after each of the first kills. Returns how many kills there were.
fn expect_all_or_nothing<State: Equal, E>(
  start: FakeDisk,
  requests: [Request],
  before: State,
  after: State,
  state_of: fn(FakeDisk) -> State fails E,
  first_seed: Int = 0,
  inspect: fn(FakeDisk) fails E,
) -> Int {
  // Each comparison has a name, since the compiler crashes on an `expect` of generic values.
  var steps = 0, kills = 0, times_done = 0
  while killed_after(start, steps, requests) is some(killed) {
    outcome = state_of(killed)
    is_whole = outcome == before or outcome == after
    expect is_whole
    if outcome == after { times_done += 1 }
    inspect(killed)

    var recovery_steps = 0
    while killed_after(killed, recovery_steps, [:check("0")]) is some(killed_again) {
      is_unchanged = state_of(killed_again) == outcome
      expect is_unchanged

      survivor = state_of(after_power_cut(killed_again, first_seed + kills + recovery_steps))
      is_still_whole = survivor == before or survivor == after
      expect is_still_whole
      recovery_steps += 1
    }

    kills += 1 + recovery_steps
    steps += 1
  }

  expect 0 < times_done < steps
  kills
}

// Also verifies the file, and that the gate agrees with the list.
fn statuses(start: FakeDisk) -> List<Status> {
  var disk = copy_of(start)
  with Fs, Disk, FileInfo, FileControl = edit disk {
    found = reports.list("yard")
    replies = answer("yard", found.map(((code, _)) => Request.check(code)))
    for number, (code, record) in found {
      expect code == long_code(number) and record.unit == unit_of(number)
      expect (replies[number] is :admitted(_)) == (record.status == :active)
    }

    found.map(((_, record)) => record.status)
  }
}

test "a kill anywhere in a split, and anywhere in its recovery, loses and revives nothing" {
  set_time_limit(120s)
  var disk = FakeDisk.new(), before = List<Status>(), kills = 0, splits_past_overflow = 0
  with Fs, Disk, FileInfo, FileControl = edit disk { pager.create("yard", [u8(each(1, 2)); 16]) }

  // Each transaction grants six codes, so it splits a bucket. That's three whole rounds of splits.
  for split in 0..8 {
    first = 6 * split
    var requests = List.filled_by(6, i => grant(first + i))
    var after = before + List.filled(6, Status.active)
    requests.push(:change(long_code(first), :lock_out))
    after[first] = :locked_out
    requests.push(:change(long_code(split), :revoke))
    after[split] = :revoked

    var finished = copy_of(disk)
    with Fs, Disk, FileInfo, FileControl = edit finished { _ = answer("yard", requests) }

    kills += expect_all_or_nothing(disk, requests, before, after, statuses, kills, killed => {
      // The header is written, and so can be torn, only after all the pages.
      if killed.files.has("yard/journal") and pages_on(killed) == pages_on(finished) {
        expect statuses(with_torn_header(killed)) == after
      } else {
        expect statuses(with_torn_header(killed)) fails Damage { .. }
      }
    })

    with Fs, Disk, FileInfo, FileControl = edit disk {
      if reports.verify("yard").overflow_pages > 0 { splits_past_overflow += 1 }
      _ = answer("yard", requests)
      expect reports.verify("yard").buckets == split + 2
    }

    expect statuses(disk) == after and statuses(after_power_cut(disk, split)) == after
    before = after
  }

  // The test reached the cases that it's meant for.
  expect kills > 500 and splits_past_overflow > 0
}

// Returns the yard's records, and whether A1 refuses a grant. If so, none of its codes gets in.
fn state_of_a1(start: FakeDisk) -> (List<(Code, Record)>, Bool) {
  var disk = copy_of(start)
  with Fs, Disk, FileInfo, FileControl = edit disk {
    found = reports.list("yard")
    is_refused = answer("yard", [:change("new", :grant("A1"))]) == [:refused(:overlocked)]
    replies = answer("yard", found.map(((code, _)) => Request.check(code)))
    expect not (is_refused and replies.has(:admitted("A1")))
    (found, is_refused)
  }
}

test "a kill anywhere in a unit's change, or in its recovery, reaches all its codes or none" {
  set_time_limit(120s)
  change = each(UnitChange.all)
  var disk = FakeDisk.new()
  with Fs, Disk, FileInfo, FileControl = edit disk {
    pager.create("yard", [u8(7); 16])
    _ = answer("yard", List.filled_by(60, number => {
      Request.change(long_code(number), :grant(if number % 2 == 0 { "A1" } else { "B2" }))
    }))

    _ = answer("yard", [:change(long_code(0), :revoke), :change(long_code(2), :lock_out)])
    if change != :overlock { _ = answer("yard", [:change_unit("A1", :overlock)]) }
    expect reports.verify("yard").buckets > 4
  }

  before = state_of_a1(disk)
  records_after = before.0.map(((code, record)) => {
    if record.unit == "B2" or (code <= long_code(2) and change != :vacate) { return (code, record) }
    status: Status = match change {
      :overlock => :overlocked
      :release => :active
      :vacate => :revoked
    }

    (code, Record { unit: "A1", status })
  })

  after = (records_after, change == :overlock)
  _ = expect_all_or_nothing(disk, [:change_unit("A1", change)], before, after, state_of_a1, _ => {})
}

fn records_on(start: FakeDisk) -> List<(Code, Record)> {
  var disk = copy_of(start)
  with Fs, Disk, FileInfo, FileControl = edit disk { reports.list("yard") }
}

test "a kill anywhere in a replacement, or in its recovery, leaves just one of the two codes" {
  set_time_limit(120s)
  status = each(Status.active, Status.locked_out)
  (old_code, new_code) = (long_code(0), long_code(17))
  replacement = Request.replace(old_code, new_code)
  var disk = FakeDisk.new()
  with Fs, Disk, FileInfo, FileControl = edit disk {
    pager.create("yard", [u8(7); 16])
    _ = answer("yard", List.filled_by(17, number => grant(number)))
    if status == :locked_out { _ = answer("yard", [:change(old_code, :lock_out)]) }
    expect reports.verify("yard").buckets == 3
  }

  before = records_on(disk)
  after = [(old_code, Record { unit: unit_of(0), status: :revoked })]
    + before[1..]
    + [(new_code, Record { unit: unit_of(0), status })]
  _ = expect_all_or_nothing(disk, [replacement], before, after, records_on, killed => {
    // The clerk missed the reply, and sends the command again.
    var retried = copy_of(killed)
    with Fs, Disk, FileInfo, FileControl = edit retried {
      expect answer("yard", [replacement]) == [:replaced(unit_of(0))]
      expect reports.list("yard") == after and reports.verify("yard").buckets == 4
    }
  })
}

// The folder either admits each of the first `count` codes, or fails and changes nothing.
fn admits_all_or_refuses(folder: Path, count: Size) -> Bool {
  files = copy Fs.files
  checks = List.filled_by(count, number => Request.check(long_code(number)))
  replies = answer(folder, checks) catch _ { return Fs.files == files }
  replies.all(reply => reply is :admitted(_))
}

test "wherever a split is killed, no name for the file loses a code" {
  set_time_limit(120s)
  count = each(5, 11, 17, 23)  // The next grant splits a bucket.
  var disk = FakeDisk.new()
  with Fs, Disk, FileInfo, FileControl = edit disk {
    pager.create("yard", [u8(7); 16])
    _ = answer("yard", List.filled_by(count, number => grant(number)))
  }

  var steps = 0
  while killed_after(disk, steps, [grant(count)]) is some(killed) {
    expected = records_on(killed)
    var linked = copy_of(killed)
    with Fs, Disk, FileInfo, FileControl = edit linked {
      io.make_folders("gate")
      file_details.make_hard_link("yard/codes", "gate/codes")
      expect admits_all_or_refuses("gate", count) and admits_all_or_refuses("yard", count)
      io.remove("gate/codes")
      expect reports.list("yard") == expected
    }

    steps += 1
  }

  expect steps > 5
}

// Where a rename can't refuse to replace, as on NFS, a new file gets its name by a hard link.
test "wherever an init is killed, the yard works once it's run again, but not through a link" {
  var steps = 0
  loop {
    var disk = FakeDisk.new()
    disk.supports_new_renames = false
    disk.snapshot_at = steps
    with Fs, Disk, FileInfo, FileControl = edit disk { pager.create("yard", [u8(7); 16]) }
    if not disk.has_snapshot() { break }

    var killed = disk.at_snapshot()
    with Fs, Disk, FileInfo, FileControl = edit killed {
      if not io.exists("yard/codes") { pager.create("yard", [u8(8); 16]) }
      _ = answer("yard", [grant(0)])
      expect reports.verify("yard").records == 1

      io.make_folders("gate")
      file_details.make_hard_link("yard/codes", "gate/codes")
      expect reports.verify("yard") fails _
      expect reports.verify("gate") fails _
    }

    steps += 1
  }

  expect steps > 5
}
