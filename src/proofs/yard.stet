// Lemmas about a series of requests.
part of yard

// The code had this record before, or has only been revoked since.
spec fn is_kept_or_revoked(before: Pager, code: Code, record: Record) -> Bool {
  holds(before, :code(code), record)
    or (record.status == :revoked and any earlier: Record {
      holds(before, :code(code), earlier) and earlier.unit == record.unit
    })
}

// What one request can do to a code's record. Without this, the proofs about a whole history take a
// long search.
proof fn a_step_keeps_a_code(before: Pager, after: Pager, request: Request, reply: Reply) {
  require is_step(before, after, request, reply)

  claim every code: Code, record: Record {
    if has_record(before, :code(code), record)
        and record.status == :active
        and not request.suspends(code, record.unit) {
      has_record(after, :code(code), record)
    }
  }

  claim every code: Code, record: Record {
    if has_record(before, :code(code), record)
        and record.status == :revoked
        and not request.grants(code) {
      has_record(after, :code(code), record) and (request != :check(code) or reply is :denied(_))
    }
  }

  claim every code: Code, unit: Unit {
    if is_barred(before, code, unit) and not request.lets_in(code) {
      is_barred(after, code, unit) and (request != :check(code) or reply is :denied(_))
    }
  }

  claim every code: Code, record: Record {
    if has_record(before, :code(code), record) and not request.touches(code, record.unit) {
      has_record(after, :code(code), record)
    }
  }
}

proof fn a_step_changes_only_what_it_names(
  before: Pager,
  after: Pager,
  request: Request,
  reply: Reply,
  code: Code,
  record: Record,
) {
  require is_sound(before),
    is_step(before, after, request, reply),
    holds(after, :code(code), record)

  claim changed_code(request, reply) == (code, record.unit)
    or request is :change_unit(_, _)
    or is_kept_or_revoked(before, code, record)
}

proof fn rosters_stay_complete(
  before: Pager,
  after: Pager,
  request: Request,
  reply: Reply,
  known: Rosters,
  rosters: Rosters,
) {
  require request is not :change_unit(_, _)
  require every code: Code, record: Record {
    if is_covered(known, code, record) or changed_code(request, reply) == (code, record.unit) {
      is_covered(rosters, code, record)
    }
  }

  claim if is_sound(before)
      and has_every_code(known, before)
      and is_step(before, after, request, reply) {
    has_every_code(rosters, after)
  } by {
    prove every code: Code, record: Record {
      if holds(after, :code(code), record) { is_covered(rosters, code, record) }
    } by {
      a_step_changes_only_what_it_names(before, after, request, reply, code, record)
    }
  }
}

// Without this, answer_all's proof takes a long search.
proof fn extending_a_history(
  history: History,
  middle: Pager,
  after: Pager,
  requests: [Request],
  replies: [Reply],
  reply: Reply,
) {
  require replies.size < requests.size

  spec done = replies.size
  claim if history.follows(requests[..done], replies)
      and identical(history.files[done], middle)
      and is_sound(after)
      and is_step(middle, after, requests[done], reply) {
    History { files: history.files + [after] }.follows(requests[..done + 1], replies + [reply])
  }
}

proof fn tenants_stay(history: History, requests: [Request], replies: [Reply], done: Int) {
  require 0 <= done <= requests.size
  decreases done

  claim if history.follows(requests, replies) {
    every code: Code, record: Record {
      if holds(history.files[0], :code(code), record)
          and record.status == :active
          and (every request in requests { not request.suspends(code, record.unit) }) {
        has_record(history.files[done], :code(code), record)
      }
    }
  }

  if done > 0 and history.follows(requests, replies) {
    tenants_stay(history, requests, replies, done - 1)
    a_step_keeps_a_code(
      history.files[done - 1],
      history.files[done],
      requests[done - 1],
      replies[done - 1],
    )
  }
}

proof fn revoked_codes_stay(history: History, requests: [Request], replies: [Reply], done: Int) {
  require 0 <= done <= requests.size
  decreases done

  claim if history.follows(requests, replies) {
    every code: Code, record: Record {
      if holds(history.files[0], :code(code), record)
          and record.status == :revoked
          and (every request in requests { not request.grants(code) }) {
        has_record(history.files[done], :code(code), record)
          and every at in 0..done { requests[at] != :check(code) or replies[at] is :denied(_) }
      }
    }
  }

  if done > 0 and history.follows(requests, replies) {
    revoked_codes_stay(history, requests, replies, done - 1)
    a_step_keeps_a_code(
      history.files[done - 1],
      history.files[done],
      requests[done - 1],
      replies[done - 1],
    )
  }
}

proof fn lockouts_stay(history: History, requests: [Request], replies: [Reply], done: Int) {
  require 0 <= done <= requests.size
  decreases done

  claim if history.follows(requests, replies) {
    every code: Code, record: Record {
      if holds(history.files[0], :code(code), record)
          and record.status == :locked_out
          and (every request in requests { not request.lets_in(code) }) {
        is_barred(history.files[done], code, record.unit)
          and every at in 0..done { requests[at] != :check(code) or replies[at] is :denied(_) }
      }
    }
  }

  if done > 0 and history.follows(requests, replies) {
    lockouts_stay(history, requests, replies, done - 1)
    a_step_keeps_a_code(
      history.files[done - 1],
      history.files[done],
      requests[done - 1],
      replies[done - 1],
    )
  }
}

proof fn other_codes_stay(history: History, requests: [Request], replies: [Reply], done: Int) {
  require 0 <= done <= requests.size
  decreases done

  claim if history.follows(requests, replies) {
    every code: Code, record: Record {
      if holds(history.files[0], :code(code), record)
          and (every request in requests { not request.touches(code, record.unit) }) {
        has_record(history.files[done], :code(code), record)
      }
    }
  }

  if done > 0 and history.follows(requests, replies) {
    other_codes_stay(history, requests, replies, done - 1)
    a_step_keeps_a_code(
      history.files[done - 1],
      history.files[done],
      requests[done - 1],
      replies[done - 1],
    )
  }
}

proof fn only_its_own_change_moves_a_unit(
  before: Pager,
  after: Pager,
  request: Request,
  reply: Reply,
  unit: Unit,
) {
  require is_sound(before), is_step(before, after, request, reply)

  claim is_shut(after, unit)
    == if reply is :changed_unit(change, named) and named == unit {
      change == :overlock
    } else {
      is_shut(before, unit)
    }

  hash_file.a_key_has_one_record_or_none(before, :unit(unit))
}

proof fn a_step_keeps_overlocks(before: Pager, after: Pager, request: Request, reply: Reply) {
  require is_sound(before), is_step(before, after, request, reply), overlocks_agree(before)

  claim overlocks_agree(after)
  claim if reply is :admitted(unit) { not is_shut(before, unit) }

  prove every code: Code, record: Record {
    if holds(after, :code(code), record) {
      if is_shut(after, record.unit) {
        record.status != :active
      } else {
        record.status != :overlocked
      }
    }
  } by {
    hash_file.a_key_has_one_record_or_none(before, :code(code))
    only_its_own_change_moves_a_unit(before, after, request, reply, record.unit)
  }
}

proof fn shut_units_admit_nobody(
  history: History,
  requests: [Request],
  replies: [Reply],
  done: Int,
) {
  require 0 <= done <= requests.size
  decreases done

  claim if history.follows(requests, replies) and overlocks_agree(history.files[0]) {
    overlocks_agree(history.files[done]) and every unit: Unit {
      is_shut(history.files[done], unit) == is_left_shut(history.files[0], unit, replies, done)
        and every at in 0..done {
          replies[at] != :admitted(unit) or not is_left_shut(history.files[0], unit, replies, at)
        }
    }
  }

  if done > 0 and history.follows(requests, replies) and overlocks_agree(history.files[0]) {
    shut_units_admit_nobody(history, requests, replies, done - 1)
    (before, after) = (history.files[done - 1], history.files[done])
    a_step_keeps_overlocks(before, after, requests[done - 1], replies[done - 1])
    prove every unit: Unit {
      is_shut(after, unit) == is_left_shut(history.files[0], unit, replies, done)
    } by {
      only_its_own_change_moves_a_unit(before, after, requests[done - 1], replies[done - 1], unit)
    }
  }
}
