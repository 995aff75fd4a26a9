// What each request has to do to the file, and to reply. Only claims use this, and it's written
// apart from the code in yard.stet, so that one slip can't change both.
part of yard

// The reply is of a kind that this request can get.
pub spec fn Reply.suits(self, request: Request) -> Bool {
  match request {
    :check(_) => self is :admitted(_) | :denied(_)
    :change(_, _) => self is :changed(_, _) | :refused(_)
    :replace(_, _) => self is :replaced(_) | :refused(_)
    :change_unit(_, _) => self is :changed_unit(_, _) | :refused(_)
  }
}

spec fn changes_no_unit(requests: [Request]) -> Bool {
  every request in requests { request is not :change_unit(_, _) }
}

// The record that a code has after the change, by the rules in records.stet, or none if it's
// refused.
spec fn applied(file: Pager, change: Change, record: Record?) -> Record? {
  unit = if change is :grant(granted) { granted } else { try record?.unit }
  records.apply(change, record, is_shut(file, unit)) catch _ { none }
}

// No record changed, and the code was admitted exactly if it's active.
spec fn is_check(before: Pager, after: Pager, code: Code, reply: Reply) -> Bool {
  any had: Record? {
    has_record(before, :code(code), had)
      and (match reply {
        :admitted(unit) => had == Record { unit, status: :active }
        :denied(_) => had?.status != :active
        else => false
      })
      and every key: Key, record: Record { holds(after, key, record) == holds(before, key, record) }
  }
}

// By the rules in records.stet, either the code got its new record, or the change was refused. No
// other record changed, and the reply says which it was.
spec fn is_code_change(
  before: Pager,
  after: Pager,
  code: Code,
  change: Change,
  reply: Reply,
) -> Bool {
  any had: Record? {
    made = applied(before, change, had)
    has_record(before, :code(code), had)
      and (if made is some(record) {
        reply == :changed(change, record.unit)
      } else {
        reply is :refused(_)
      })
      and every key: Key, record: Record {
        holds(after, key, record)
          == if made is some(changed) and key == :code(code) {
            record == changed
          } else {
            holds(before, key, record)
          }
      }
  }
}

// By the rule in records.stet, either the old code was revoked and the new one got its record, or
// neither changed. No other record did, and the reply says which it was.
spec fn is_replacement(
  before: Pager,
  after: Pager,
  old_code: Code,
  new_code: Code,
  reply: Reply,
) -> Bool {
  any replaced: Record?, reused: Record? {
    made: Record? = records.replacement(replaced, reused, old_code == new_code) catch _ { none }
    has_record(before, :code(old_code), replaced)
      and has_record(before, :code(new_code), reused)
      and (if made is some(record) {
        reply == :replaced(record.unit)
      } else {
        reply is :refused(_)
      })
      and every key: Key, record: Record {
        holds(after, key, record)
          == if made is some(successor) and key == :code(new_code) {
            record == successor
          } else if made is some(successor) and key == :code(old_code) {
            record == Record { unit: successor.unit, status: :revoked }
          } else {
            holds(before, key, record)
          }
      }
  }
}

// A known unit's change reached its own record and all its codes', and no other. An unknown unit's
// was refused, and changed nothing.
spec fn is_unit_change(
  before: Pager,
  after: Pager,
  unit: Unit,
  change: UnitChange,
  reply: Reply,
) -> Bool {
  is_made = is_known(before, unit)
  reply == (if is_made { Reply.changed_unit(change, unit) } else { Reply.refused(:unknown_unit) })
    and every key: Key, record: Record? {
      if has_record(before, key, record) {
        has_record(
          after,
          key,
          if is_made { units.record_after(unit, change, key, record) } else { record },
        )
      }
    }
}

// The request had just its effect on every record, and got the right reply.
spec fn is_step(before: Pager, after: Pager, request: Request, reply: Reply) -> Bool {
  opaque

  match request {
    :check(code) => is_check(before, after, code, reply)
    :change(code, change) => is_code_change(before, after, code, change, reply)
    :replace(old_code, new_code) => is_replacement(before, after, old_code, new_code, reply)
    :change_unit(unit, change) => is_unit_change(before, after, unit, change, reply)
  }
}

// The file before each request, and after the last.
spec data History { files: [Pager] }

spec fn History.follows(self, requests: [Request], replies: [Reply]) -> Bool {
  replies.size == requests.size
    and @files.size == requests.size + 1
    and (every file in @files { is_sound(file) })
    and every at in 0..requests.size {
      is_step(@files[at], @files[at + 1], requests[at], replies[at])
    }
}

spec fn History.leads(self, from: Pager, to: Pager) -> Bool {
  @files.size > 0 and identical(@files[0], from) and identical(@files[@files.size - 1], to)
}

// The requests lead from `before` to `after`, one step at a time. So each key has its latest
// record, and each reply was the right one for the records at the time.
spec fn has_followed(before: Pager, after: Pager, requests: [Request], replies: [Reply]) -> Bool {
  any history: History {
    history.follows(requests, replies) and history.leads(before, after)
  }
}

spec fn Request.suspends(self, code: Code, unit: Unit) -> Bool {
  (self is :change(changed, :revoke | :lock_out) and changed == code)
    or (self is :replace(old_code, _) and old_code == code)
    or (self is :change_unit(shut, :overlock | :vacate) and shut == unit)
}

// Being picked as the new code in a replacement counts as a grant.
spec fn Request.grants(self, code: Code) -> Bool {
  self is :change(changed, :grant(_)) | :replace(_, changed) and changed == code
}

spec fn Request.lets_in(self, code: Code) -> Bool {
  self is :change(changed, :grant(_) | :restore) | :replace(_, changed) and changed == code
}

spec fn Request.touches(self, code: Code, unit: Unit) -> Bool {
  (self is :change(changed, _) and changed == code)
    or (self is :replace(old_code, new_code) and (old_code == code or new_code == code))
    or (self is :change_unit(named, _) and named == unit)
}

spec fn is_barred(file: Pager, code: Code, unit: Unit) -> Bool {
  has_record(file, :code(code), Record { unit, status: :locked_out })
    or has_record(file, :code(code), Record { unit, status: :revoked })
}

// Whether a clerk who has seen the first `seen` replies would take the unit to be overlocked.
spec fn is_left_shut(start: Pager, unit: Unit, replies: [Reply], seen: Int) -> Bool {
  decreases seen

  if seen <= 0 { return is_shut(start, unit) }
  if replies.get(seen - 1) is some(:changed_unit(change, named)) and named == unit {
    return change == :overlock
  }

  is_left_shut(start, unit, replies, seen - 1)
}
