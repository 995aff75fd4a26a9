// Which codes a unit's change reaches within one transaction, and how many pages requests read. The
// engine's other tests are in kills.tests and leftover_journals.tests.
import system { FakeDisk }
import ./helpers { long_code }
import ./reports

with Fs, Disk, FileInfo, FileControl = FakeDisk.new()

// Each code has a long unit of its own, so about every sixth grant splits a bucket.
pub fn unit_of(number: Int) -> Unit { "{number}".pad_end(255, 'u') }
pub fn grant(number: Int) -> Request { :change(long_code(number), :grant(unit_of(number))) }

test "a unit's change reaches the codes that it has by then, in the same transaction" {
  pager.create("yard", [u8(7); 16])
  _ = answer("yard", [:change("1", :grant("A1")), :change("2", :grant("A1"))])
  replies = answer("yard", [
    :change("2", :revoke),
    :change("2", :grant("B2")),
    :change("3", :grant("A1")),
    :change_unit("A1", :overlock),
    :change("4", :grant("A1")),
    :change_unit("C3", :vacate),
    :change("5", :grant("C3")),
  ])

  expect replies[3..] == [
    :changed_unit(:overlock, "A1"),
    :refused(:overlocked),
    :refused(:unknown_unit),
    :changed(:grant("C3"), "C3"),
  ]
  expect reports.list("yard").map(((code, record)) => "{code} {record.status.text} {record.unit}")
    == ["1 overlocked A1", "2 active B2", "3 overlocked A1", "5 active C3"]
  expect reports.verify("yard").records == 4
}

test "a unit's change reaches the codes that replacements gave it, in the same transaction" {
  (change, status) = each((UnitChange.overlock, "overlocked"), (UnitChange.vacate, "revoked"))
  pager.create("yard", [u8(7); 16])
  _ = answer("yard", [
    :change("1", :grant("A1")),
    :change("2", :grant("B2")),
    :change("2", :revoke),
  ])
  replies = answer("yard", [
    :replace("1", "3"),
    :replace("3", "2"),
    :change_unit("A1", change),
    :change_unit("B2", :overlock),
  ])

  expect replies
    == [:replaced("A1"), :replaced("A1"), :changed_unit(change, "A1"), :refused(:unknown_unit)]
  expect reports.list("yard").map(((code, record)) => "{code} {record.status.text} {record.unit}")
    == ["1 revoked A1", "2 {status} A1", "3 revoked A1"]
}

// Returns how many pages the requests read.
fn reads_for(requests: [Request]) -> Int {
  earlier = Disk.read_at.calls.size
  _ = answer("yard", requests)
  Disk.read_at.calls.size - earlier
}

test "a grant or a replacement reads a few pages of a large file, and units share one pass" {
  pager.create("yard", [u8(7); 16])
  _ = answer("yard", List.filled_by(600, number => grant(number)))
  summary = reports.verify("yard")
  page_count = summary.buckets + summary.overflow_pages
  expect page_count > 100
  expect reads_for([grant(600)]) < 12
  expect reads_for([:replace(long_code(600), long_code(601))]) < 2 * 12  // It writes two records.
  expect reads_for(List.filled_by(10, number => Request.change_unit(unit_of(number), :overlock)))
    < 2 * page_count
}

type Between = nothing | check | grant | replace | lock_out | move_away | other_unit(UnitChange)
type Betweens = List<Between> where it.size <= 8

test "whatever comes between, a repeat of a unit's change doesn't look up all its codes again" (
  change: UnitChange,
  betweens: Betweens,
) {
  set_time_limit(120s)
  repeat = Request.change_unit("V", change)
  pager.create("yard", [u8(7); 16])
  grants = List.filled_by(200, number => Request.change(long_code(number), :grant("V")))
  _ = answer("yard", grants + [:change("a", :grant("A1")), repeat])

  var requests: List<Request> = [repeat]
  for number, between in betweens {
    (own, new_code) = (long_code(number), long_code(200 + number))
    requests.append(match between {
      :nothing => []
      :check => [:check(own)]
      :grant => [:change(new_code, :grant("V"))]
      :replace => [:replace(own, new_code)]
      :lock_out => [:change(own, :lock_out)]
      :move_away => [:change(own, :revoke), :change(own, :grant("B2"))]
      :other_unit(other) => [:change_unit("A1", other)]
    })

    requests.push(repeat)
  }

  // Few pages are changed, so nearly every lookup reads the disk.
  once = reads_for([repeat])
  expect reads_for(requests) <= once + 12 * requests.size
}
