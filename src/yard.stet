// The engine's interface: answers requests about the codes that are kept in a folder.
part proofs/yard

import ./hash_file { has_record, holds, is_sound }
import ./pager { Pager, reads_agree }
import ./records { Change, Code, Record, Refusal, Unit }

pub type Request = check(Code) | change(Code, Change)

pub type Reply = admitted(Unit) | denied(Refusal) | changed(Change, Unit) | refused(Refusal)

// Answers the requests in order, as one transaction. Once this returns, their changes are durable.
// If it fails, either all of them have been made or none has.
pub fn answer(folder: Path, requests: [Request]) -> List<Reply> {
  claim if succeeds { result.size == requests.size and Pager.commit returned _ }
  claim if succeeds {
    every i, reply in result {
      (reply is :admitted(_) | :denied(_)) == (requests[i] is :check(_))
    }
  }

  claim before hash_file.put(_, _, _) { Pager.commit never called }

  // A change that failed halfway, as in a split, is never committed.
  claim before Pager.commit(_) { hash_file.put never failed }

  // Each request looks up one bucket, and only a change reads any other page after the header.
  claim if succeeds { hash_file.get.calls.size == requests.size }
  claim never uses Pager.read except [hash_file.get, hash_file.put]
  claim never uses files except [pager.open_to_read, pager.open_to_change, Pager.read, Pager.commit]

  // What's committed is the file as the requests left it, and the replies are those that they got.
  claim answer_all.calls.size <= 1
  claim before Pager.commit(committed) {
    last answer_all(changed, _) returned _ and identical(committed, changed)
  }

  claim if succeeds {
    any answer_all(_, asked) returned replies { asked == requests and replies == result }
  }

  only_checks = requests.all(request => request is :check(_))
  var file = if only_checks { pager.open_to_read(folder) } else { pager.open_to_change(folder) }
  replies = answer_all(edit file, requests)
  file.commit()
  replies
}

// The record that a code has after these requests, by the rules in records.stet.
spec fn latest(code: Code, first: Record?, requests: [Request]) -> Record? {
  last = requests.last() else return first
  before = latest(code, first, requests[..requests.size - 1])
  if last is :change(changed, change) and changed == code {
    applied(change, before) else before
  } else {
    before
  }
}

// Returns none if the change is refused.
fn applied(change: Change, record: Record?) -> Record? {
  records.apply(change, record, is_overlocked: false) catch _ { none }
}

// The reply that a request is owed, if its code has this record.
spec fn is_owed(reply: Reply, request: Request, record: Record?) -> Bool {
  match (request, reply) {
    (:check(_), :admitted(unit)) => record == Record { unit, status: :active }
    (:check(_), :denied(_)) => record?.status != :active
    (:change(_, change), :changed(made, unit)) =>
      made == change and applied(change, record)?.unit == unit
    (:change(_, change), :refused(_)) => applied(change, record) is none
    else => false
  }
}

spec fn Request.code(self) -> Code {
  match self {
    :check(code) | :change(code, _) => code
  }
}

// Each code has its latest record, and each reply was the right one for the record at the time.
spec fn has_followed(before: Pager, after: Pager, requests: [Request], replies: [Reply]) -> Bool {
  replies.size == requests.size and every code: Code, first: Record? {
    if has_record(before, :code(code), first) {
      has_record(after, :code(code), latest(code, first, requests))
        and every at, request in requests {
          request.code() != code
            or is_owed(replies[at], request, latest(code, first, requests[..at]))
        }
    }
  }
}

fn answer_all(edit file: Pager, requests: [Request]) -> List<Reply> {
  claim if succeeds {
    result.size == requests.size and every i, reply in result {
      (reply is :admitted(_) | :denied(_)) == (requests[i] is :check(_))
    }
  }

  spec before = old file
  claim if succeeds and is_sound(before) and reads_agree(before.stored) {
    is_sound(file) and has_followed(before, file, requests, result)
  }

  // A paying tenant's code stays, for the same unit, unless it's that code that is revoked or
  // locked out.
  claim if succeeds and is_sound(before) and reads_agree(before.stored) {
    every code: Code, record: Record {
      if holds(before, :code(code), record)
          and record.status == :active
          and not suspends(requests, code) {
        holds(file, :code(code), record)
      }
    }
  }

  // A revoked code stays revoked and opens no gate, unless it's that code that is granted again.
  claim if succeeds and is_sound(before) and reads_agree(before.stored) {
    every code: Code, record: Record {
      if holds(before, :code(code), record)
          and record.status == :revoked
          and not grants(requests, code) {
        holds(file, :code(code), record)
          and every at, request in requests { request != :check(code) or result[at] is :denied(_) }
      }
    }
  }

  var replies = List<Reply>()
  for done, request in requests {
    // Each request so far has a reply of its own kind.
    invariant replies.size == done and every i, reply in replies {
      (reply is :admitted(_) | :denied(_)) == (requests[i] is :check(_))
    }

    invariant if is_sound(before) and reads_agree(before.stored) {
      is_sound(file) and has_followed(before, file, requests[..done], replies)
    }

    replies.push(match request {
      :check(code) => check_code(file, code)
      :change(code, change) => change_code(edit file, code, change)
    })
  }

  proof only_its_own_changes_move_a_code(requests)
  replies
}

spec fn suspends(requests: [Request], code: Code) -> Bool {
  any request in requests {
    request is :change(changed, :revoke | :lock_out) and changed == code
  }
}

spec fn grants(requests: [Request], code: Code) -> Bool {
  any request in requests { request is :change(changed, :grant(_)) and changed == code }
}

fn check_code(file: Pager, code: Code) -> Reply {
  // The gate opens exactly when the record that was found is active, and for that record's unit.
  claim if succeeds {
    last hash_file.get(_, asked) returned found and asked == :code(code) and match result {
      :admitted(unit) => found == Record { unit, status: :active }
      :denied(_) => found?.status != :active
      else => false
    }
  }

  claim if succeeds and is_sound(file) and reads_agree(file.stored) {
    every record: Record? {
      if has_record(file, :code(code), record) { is_owed(result, :check(code), record) }
    }
  }

  record = hash_file.get(file, :code(code))
  unit = records.admit(record) catch refusal { return :denied(refusal) }
  :admitted(unit)
}

fn change_code(edit file: Pager, code: Code, change: Change) -> Reply {
  // A request touches no other code's record, and one that's refused touches none.
  claim before hash_file.put(_, written, _) { written == :code(code) }
  claim if succeeds and result is :refused(_) { hash_file.put never called }
  claim if succeeds and is_sound(old file) and reads_agree(old file.stored) {
    is_sound(file) and every other: Code, record: Record? {
      if has_record(old file, :code(other), record) {
        if other == code {
          has_record(file, :code(code), applied(change, record) else record)
            and is_owed(result, :change(code, change), record)
        } else {
          has_record(file, :code(other), record)
        }
      }
    }
  }

  before = hash_file.get(file, :code(code))
  after = records.apply(change, before, is_overlocked: false) catch refusal {
    return :refused(refusal)
  }

  if after != before { hash_file.put(edit file, :code(code), after) }
  :changed(change, after.unit)
}

// Returns every record, revoked ones too, in the order of their codes.
pub fn list(folder: Path) -> List<(Code, Record)> {
  var found = List<(Code, Record)>()
  hash_file.scan(pager.open_to_read(folder), (key, record) => {
    if key is :code(code) { found.push((code, record)) }
  })

  found.sort_by(((code, _)) => code[..])
  found
}

pub data Summary { records: Int, buckets: Int, overflow_pages: Int }

// Reads the whole file, and fails if any of it is damaged.
pub fn verify(folder: Path) -> Summary {
  file = pager.open_to_read(folder)
  var count = 0
  hash_file.scan(file, (key, _) => {
    if key is :code(_) { count += 1 }
  })

  buckets = file.header.buckets
  Summary { records: count, buckets, overflow_pages: file.header.pages - 1 - buckets }
}
