// The engine's interface: answers requests about the codes that are kept in a folder.
import ./hash_file
import ./pager { Pager }
import ./records { Change, Code, Record, Refusal, Unit }

pub type Request = check(Code) | change(Code, Change)

pub type Reply = admitted(Unit) | denied(Refusal) | changed(Change, Unit) | refused(Refusal)

// Answers the requests in order, as one transaction. Once this returns, their changes are durable.
// If it fails, either all of them have been made or none has.
pub fn answer(folder: Path, requests: [Request]) -> List<Reply> {
  claim if succeeds { result.size == requests.size and Pager.commit returned _ }
  claim if succeeds {
    every i, reply in result {
      (reply is :admitted(_) | :denied(_)) == (requests[i] is :check(_))
    }
  }

  claim before hash_file.put(_, _, _) { Pager.commit never called }

  // A change that failed halfway, as in a split, is never committed.
  claim before Pager.commit(_) { hash_file.put never failed }

  // Each request looks up one bucket, and only a change reads any other page after the header.
  claim if succeeds { hash_file.get.calls.size == requests.size }
  claim never uses Pager.read except [hash_file.get, hash_file.put]
  claim never uses files except [pager.open_to_read, pager.open_to_change, Pager.read, Pager.commit]

  only_checks = requests.all(request => request is :check(_))
  var file = if only_checks { pager.open_to_read(folder) } else { pager.open_to_change(folder) }
  var replies = List<Reply>()
  for request in requests {
    replies.push(match request {
      :check(code) => check_code(file, code)
      :change(code, change) => change_code(edit file, code, change)
    })
  }

  file.commit()
  replies
}

fn check_code(file: Pager, code: Code) -> Reply {
  // The gate opens exactly when the record that was found is active, and for that record's unit.
  claim if succeeds {
    last hash_file.get(_, asked) returned found and asked == code and match result {
      :admitted(unit) => found == Record { unit, status: :active }
      :denied(_) => found?.status != :active
      else => false
    }
  }

  record = hash_file.get(file, code)
  unit = records.admit(record) catch refusal { return :denied(refusal) }
  :admitted(unit)
}

fn change_code(edit file: Pager, code: Code, change: Change) -> Reply {
  // A request touches no other code's record, and one that's refused touches none.
  claim before hash_file.put(_, written, _) { written == code }
  claim if succeeds and result is :refused(_) { hash_file.put never called }

  before = hash_file.get(file, code)
  after = records.apply(change, before) catch refusal { return :refused(refusal) }
  if after != before { hash_file.put(edit file, code, after) }
  :changed(change, after.unit)
}

// Returns every record, revoked ones too, in the order of their codes.
pub fn list(folder: Path) -> List<(Code, Record)> {
  var found = List<(Code, Record)>()
  hash_file.scan(pager.open_to_read(folder), (code, record) => found.push((code, record)))
  found.sort_by(((code, _)) => code[..])
  found
}

pub data Summary { records: Int, buckets: Int, overflow_pages: Int }

// Reads the whole file, and fails if any of it is damaged.
pub fn verify(folder: Path) -> Summary {
  file = pager.open_to_read(folder)
  var count = 0
  hash_file.scan(file, (_, _) => { count += 1 })
  buckets = file.header.buckets
  Summary { records: count, buckets, overflow_pages: file.header.pages - 1 - buckets }
}
