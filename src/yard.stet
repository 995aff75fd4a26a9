// The engine's interface: answers requests about the codes that are kept in a folder. The terms
// that its claims use are defined in yard_spec.stet.
part yard_spec, proofs/yard

import ./hash_file { has_record, holds, is_sound }
import ./pager { Pager, reads_agree }
import ./records { Change, Code, Key, Record, Refusal, Unit, UnitChange }
import ./units { Roster, Rosters, has_every_code, is_covered, is_known, is_shut, overlocks_agree }

pub type Request =
  | check(Code)
  | change(Code, Change)
  | replace(old_code: Code, new_code: Code)
  | change_unit(Unit, UnitChange)

pub type Reply =
  | admitted(Unit)
  | denied(Refusal)
  | changed(Change, Unit)
  | replaced(Unit)
  | changed_unit(UnitChange, Unit)
  | refused(Refusal)

// Answers the requests in order, as one transaction. Once this returns, their changes are durable.
// If it fails, either all of them have been made or none has.
pub fn answer(folder: Path, requests: [Request]) -> List<Reply> {
  claim if succeeds { result.size == requests.size and Pager.commit returned _ }
  claim if succeeds {
    every i, reply in result { reply.suits(requests[i]) }
  }

  claim before hash_file.put(_, _, _) { Pager.commit never called }

  // A change that failed halfway, as in a split, is never committed.
  claim before Pager.commit(_) { hash_file.put never failed }

  // A check looks up one bucket, and a change to a code or a replacement at most two. Only a change
  // to a unit makes a pass over the file, and all of those share one.
  claim if succeeds and changes_no_unit(requests) {
    requests.size
      <= hash_file.get.calls.size
      <= requests.size + requests.count(request => request is not :check(_))
  }

  claim if changes_no_unit(requests) { units.find_codes never called }
  claim units.find_codes.calls.size <= 1
  claim never uses Pager.read except [hash_file.get, hash_file.put, units.find_codes]
  claim never uses files except [pager.open_to_read, pager.open_to_change, Pager.read, Pager.commit]

  // What's committed is the file as the requests left it, and the replies are those that they got.
  claim answer_all.calls.size <= 1
  claim before Pager.commit(committed) {
    last answer_all(changed, _) returned _ and identical(committed, changed)
  }

  claim if succeeds {
    any answer_all(_, asked) returned replies { asked == requests and replies == result }
  }

  only_checks = requests.all(request => request is :check(_))
  var file = if only_checks { pager.open_to_read(folder) } else { pager.open_to_change(folder) }
  replies = answer_all(edit file, requests)
  file.commit()
  replies
}

fn answer_all(edit file: Pager, requests: [Request]) -> List<Reply> {
  claim if succeeds {
    result.size == requests.size and every i, reply in result { reply.suits(requests[i]) }
  }

  claim if succeeds and changes_no_unit(requests) {
    requests.size
      <= hash_file.get.calls.size
      <= requests.size + requests.count(request => request is not :check(_))
  }

  claim if succeeds { hash_file.put never failed }

  spec before = old file
  claim if succeeds and is_sound(before) and reads_agree(before.stored) {
    is_sound(file) and has_followed(before, file, requests, result)
  }

  // A paying tenant's code stays, for the same unit, unless it's that code that is revoked, locked
  // out or replaced, or its unit that is overlocked or vacated.
  claim if succeeds and is_sound(before) and reads_agree(before.stored) {
    every code: Code, record: Record {
      if holds(before, :code(code), record)
          and record.status == :active
          and (every request in requests { not request.suspends(code, record.unit) }) {
        holds(file, :code(code), record)
      }
    }
  }

  // A revoked code stays revoked and opens no gate, unless it's that code that is granted again.
  claim if succeeds and is_sound(before) and reads_agree(before.stored) {
    every code: Code, record: Record {
      if holds(before, :code(code), record)
          and record.status == :revoked
          and (every request in requests { not request.grants(code) }) {
        holds(file, :code(code), record)
          and every at, request in requests { request != :check(code) or result[at] is :denied(_) }
      }
    }
  }

  // Nobody is admitted to a unit from when it's overlocked until it's released or vacated.
  claim if succeeds
      and is_sound(before)
      and reads_agree(before.stored)
      and overlocks_agree(before) {
    overlocks_agree(file) and every unit: Unit {
      is_shut(file, unit) == is_left_shut(before, unit, result, result.size)
        and every at, reply in result {
          reply != :admitted(unit) or not is_left_shut(before, unit, result, at)
        }
    }
  }

  // A code with its own lockout opens no gate, unless it's that code that is restored or granted.
  claim if succeeds and is_sound(before) and reads_agree(before.stored) {
    every code: Code, record: Record {
      if holds(before, :code(code), record)
          and record.status == :locked_out
          and (every request in requests { not request.lets_in(code) }) {
        is_barred(file, code, record.unit)
          and every at, request in requests { request != :check(code) or result[at] is :denied(_) }
      }
    }
  }

  // A code's record is left alone, unless a change names that very code or its unit.
  claim if succeeds and is_sound(before) and reads_agree(before.stored) {
    every code: Code, record: Record {
      if holds(before, :code(code), record)
          and (every request in requests { not request.touches(code, record.unit) }) {
        holds(file, :code(code), record)
      }
    }
  }

  var rosters = rosters_for(file, requests)
  spec var history = History { files: [file] }
  var replies = List<Reply>()
  for done, request in requests {
    // Each request so far has a reply of its own kind.
    invariant replies.size == done and every i, reply in replies { reply.suits(requests[i]) }
    invariant if changes_no_unit(requests) {
      done
        <= hash_file.get.calls.size
        <= done + requests[..done].count(earlier => earlier is not :check(_))
    }

    invariant if is_sound(before) and reads_agree(before.stored) {
      is_sound(file)
        and history.follows(requests[..done], replies)
        and history.leads(before, file)
        and has_every_code(rosters, file)
    }

    spec middle = file
    reply = answer_one(edit file, request, edit rosters)

    // Without this step, the claim about the replies takes a long search.
    prove reply.suits(requests[done])

    // The history gains this step.
    proof extending_a_history(history, middle, file, requests, replies, reply)
    spec history = History { files: history.files + [file] }
    replies.push(reply)
  }

  proof tenants_stay(history, requests, replies, requests.size)
  proof revoked_codes_stay(history, requests, replies, requests.size)
  proof shut_units_admit_nobody(history, requests, replies, requests.size)
  proof lockouts_stay(history, requests, replies, requests.size)
  proof other_codes_stay(history, requests, replies, requests.size)
  replies
}

fn answer_one(edit file: Pager, request: Request, edit rosters: Rosters) -> Reply {
  claim if succeeds { result.suits(request) and hash_file.put never failed }
  claim if succeeds and request is :check(_) { hash_file.get.calls.size == 1 }
  claim if succeeds and request is :change(_, _) | :replace(_, _) {
    1 <= hash_file.get.calls.size <= 2
  }

  claim if succeeds
      and is_sound(old file)
      and reads_agree(old file.stored)
      and has_every_code(old rosters, old file) {
    is_sound(file) and is_step(old file, file, request, result) and has_every_code(rosters, file)
  }

  reply = match request {
    :check(code) => check_code(file, code)
    :change(code, change) => change_code(edit file, code, change)
    :replace(old_code, new_code) => replace_code(edit file, old_code, new_code)
    :change_unit(unit, change) => return change_unit(edit file, unit, change, edit rosters)
  }

  // A later change to the code's unit has to reach it.
  if changed_code(request, reply) is some((code, unit)) {
    units.note_code(edit rosters, unit, code)
  }

  proof rosters_stay_complete(old file, file, request, reply, old rosters, rosters)
  reply
}

// Returns a roster for each unit that the requests change, with the codes that it has now.
fn rosters_for(file: Pager, requests: [Request]) -> Rosters {
  claim if succeeds and is_sound(file) and reads_agree(file.stored) { has_every_code(result, file) }
  claim if succeeds {
    every request in requests { request is not :change_unit(unit, _) or result.has(unit) }
  }

  var rosters = Map<Unit, Roster>()
  for request in requests {
    if request is :change_unit(unit, _) { rosters[unit] = Roster() }
  }

  if not rosters.is_empty() { units.find_codes(file, edit rosters) }
  rosters
}

// This leaves out a replacement's old code, since no change to a unit affects a revoked one.
fn changed_code(request: Request, reply: Reply) -> (Code, Unit)? {
  match (request, reply) {
    (:change(code, _), :changed(_, unit)) => (code, unit)
    (:replace(_, code), :replaced(unit)) => (code, unit)
    else => none
  }
}

fn check_code(file: Pager, code: Code) -> Reply {
  // The gate opens exactly when the record that was found is active, and for that record's unit.
  claim if succeeds {
    last hash_file.get(_, asked) returned found and asked == :code(code) and match result {
      :admitted(unit) => found == Record { unit, status: :active }
      :denied(_) => found?.status != :active
      else => false
    }
  }

  claim if succeeds and is_sound(file) and reads_agree(file.stored) {
    is_step(file, file, :check(code), result)
  }

  record = hash_file.get(file, :code(code))
  unit = records.admit(record) catch refusal { return :denied(refusal) }
  :admitted(unit)
}

fn change_code(edit file: Pager, code: Code, change: Change) -> Reply {
  // A request touches no other code's record, and one that's refused touches none.
  claim before hash_file.put(_, written, _) { written == :code(code) }
  claim if succeeds and result is :refused(_) { hash_file.put never called }
  claim if succeeds and is_sound(old file) and reads_agree(old file.stored) {
    is_sound(file) and is_step(old file, file, :change(code, change), result)
  }

  key = Key.code(code)
  before = hash_file.get(file, key)
  is_overlocked =
    records.unit_to_enter(change, before) is some(unit) and units.is_overlocked(file, unit)

  // The unit that was looked up is the only one whose overlock matters.
  prove if is_sound(file) and reads_agree(file.stored) {
    applied(file, change, before) == (records.apply(change, before, is_overlocked) catch _ { none })
  }

  after = records.apply(change, before, is_overlocked) catch refusal { return :refused(refusal) }

  if after != before { hash_file.put(edit file, key, after) }
  :changed(change, after.unit)
}

// The old code's record already shows any overlock, so this needn't look up the unit's.
fn replace_code(edit file: Pager, old_code: Code, new_code: Code) -> Reply {
  claim if succeeds and result is :refused(_) { hash_file.put never called }
  claim if succeeds and is_sound(old file) and reads_agree(old file.stored) {
    is_sound(file) and is_step(old file, file, :replace(old_code, new_code), result)
  }

  // No tenant's code comes to stand for another unit, and nobody's lockout is lifted.
  claim if succeeds and is_sound(old file) and reads_agree(old file.stored) {
    every code: Code, had: Record, has: Record {
      if holds(old file, :code(code), had) and holds(file, :code(code), has) {
        had.status == :revoked
          or (has.unit == had.unit
            and (had.status != :locked_out or has.status is :locked_out | :revoked))
      }
    }
  }

  // Replacing a locked-out code makes no code active, and its successor is locked out.
  claim if succeeds and is_sound(old file) and reads_agree(old file.stored) {
    every unit: Unit {
      barred = Record { unit, status: :locked_out }
      if holds(old file, :code(old_code), barred) {
        (result is :refused(_) or has_record(file, :code(new_code), barred))
          and every code: Code, record: Record {
            if holds(file, :code(code), record) and record.status == :active {
              holds(old file, :code(code), record)
            }
          }
      }
    }
  }

  replaced = hash_file.get(file, :code(old_code))
  reused = hash_file.get(file, :code(new_code))
  successor = records.replacement(replaced, reused, old_code == new_code) catch refusal {
    return :refused(refusal)
  }

  revoked = Record { unit: successor.unit, status: :revoked }
  if revoked != replaced { hash_file.put(edit file, :code(old_code), revoked) }
  if successor != reused { hash_file.put(edit file, :code(new_code), successor) }
  :replaced(successor.unit)
}

fn change_unit(edit file: Pager, unit: Unit, change: UnitChange, edit rosters: Rosters) -> Reply {
  spec before = old file
  spec is_ready = is_sound(before) and has_every_code(old rosters, before)
  claim if succeeds {
    result is :changed_unit(_, _) | :refused(_) and hash_file.put never failed
  }

  claim if succeeds and is_ready and reads_agree(before.stored) {
    is_sound(file)
      and is_step(before, file, :change_unit(unit, change), result)
      and has_every_code(rosters, file)
  }

  prove if is_ready and rosters.get(unit) is some(roster) { roster.covers_unit(before, unit) }
  was_known = units.apply(edit file, unit, change, edit rosters[unit])
  prove every code: Code, record: Record {
    if is_ready and reads_agree(before.stored) and holds(file, :code(code), record) {
      record.unit == unit or holds(before, :code(code), record)
    }
  } by {
    hash_file.a_key_has_one_record_or_none(before, :code(code))
  }

  if was_known { :changed_unit(change, unit) } else { :refused(:unknown_unit) }
}
